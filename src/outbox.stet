// What a client has yet to be sent. Nothing here can see the game.
import ./news { News }
import ./players { Player }
import ./wording

const max_size = 64 << 10  // A client that falls further behind than this is disconnected.

// If `is_last` is set, the connection ends once the text has been sent.
pub data Outbox { text: Text = "", is_last: Bool = false }

pub fn Outbox.add_line(edit self, line: Str) {
  if @is_last { return }
  @is_last = @text.size + line.size >= max_size
  @text.add(if @is_last { "! You fell too far behind.\n" } else { "{line}\n" })
}

pub fn Outbox.add_news(edit self, news: [News], reader: Player) {
  claim if news.is_empty() { self == old self }

  for item in news { @add_line(wording.report(item, reader)) }
}

pub fn Outbox.close(edit self, last_words: Str) {
  @add_line(last_words)
  @is_last = true
}

// A claim can't call a method that edits, so these give each one's result.
pub fn Outbox.with_line(self, line: Str) -> Outbox {
  var next = copy self
  next.add_line(line)
  next
}

pub fn Outbox.with_news(self, news: [News], reader: Player) -> Outbox {
  var next = copy self
  next.add_news(news, reader)
  next
}

pub fn Outbox.closed(self, last_words: Str) -> Outbox {
  var next = copy self
  next.close(last_words)
  next
}
