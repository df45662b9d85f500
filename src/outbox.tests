test "an outbox holds 64 KB, and ends its connection at the line that wouldn't fit" {
  (line, added, is_last) = each(("y", "y\n", false), ("yy", "! You fell too far behind.\n", true))
  backlog = "x".repeat(65_534)
  var outbox = Outbox { text: backlog }
  outbox.add_line(line)
  expect outbox == Outbox { text: backlog + added, is_last }
}

test "nothing follows the last words" {
  var outbox = Outbox {}
  outbox.add_news([:left(:ada), :returned(:ada)], :bram)
  outbox.close("Goodbye.")
  outbox.add_line("more")
  outbox.add_news([:tied], :bram)
  outbox.close("Again.")
  expect outbox == Outbox { text: "Ada has left.\nAda is back.\nGoodbye.\n", is_last: true }
}
