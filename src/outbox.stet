// What a client has yet to be sent. Nothing here can see the game.
import ./news { News }
import ./players { Player }
import ./wording

const max_size = 64 << 10  // A client that falls further behind than this is disconnected.

// If `is_last` is set, the connection ends once the text has been sent.
pub data Outbox { text: Text = "", is_last: Bool = false }

pub fn Outbox.add_line(edit self, line: Str) {
  claim @queued() == (old self).queued().with_line(line)

  if @is_last { return }
  @is_last = @text.size + line.size >= max_size
  @text.add(if @is_last { "! You fell too far behind.\n" } else { "{line}\n" })
}

pub fn Outbox.add_news(edit self, news: [News], reader: Player) {
  claim @queued() == (old self).queued().with_news(news, reader)

  for done, item in news {
    invariant @queued() == (old self).queued().with_news(news[..done], reader)

    @add_line(wording.report(item, reader))
  }
}

pub fn Outbox.close(edit self, last_words: Str) {
  claim @queued() == (old self).queued().closed(last_words)

  @add_line(last_words)
  @is_last = true
}

// An outbox as claims see it, with no limit on its size.
pub spec data Queued { text: List<u8>, is_last: Bool }

pub spec fn Outbox.queued(self) -> Queued { Queued { text: @text.bytes, is_last: @is_last } }

pub spec fn Queued.with_line(self, line: [u8]) -> Queued {
  opaque
  if @is_last { return self }
  if @text.size + line.size < 65_536 {
    Queued { text: @text + line + "\n".bytes, is_last: false }
  } else {
    Queued { text: @text + "! You fell too far behind.\n".bytes, is_last: true }
  }
}

pub spec fn Queued.with_news(self, news: [News], reader: Player) -> Queued {
  latest = news.last() else return self
  @with_news(news[..news.size - 1], reader).with_line(worded(latest, reader) else "")
}

pub spec fn Queued.closed(self, last_words: [u8]) -> Queued {
  if @is_last { self } else { Queued { text: @with_line(last_words).text, is_last: true } }
}

// To a proof, this is none if `report` doesn't return, so `with_news` needn't suppose that it does.
fn worded(news: News, reader: Player) -> Text? { wording.report(news, reader) }
