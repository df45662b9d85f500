test "an outbox holds 64 KB, and ends its connection at the line that wouldn't fit" {
  nearly_full = Outbox {}.with_line("x".repeat(65_533))
  expect nearly_full.with_line("y") == Outbox { text: "{nearly_full.text}y\n" }
  expect nearly_full.with_line("yy")
    == Outbox { text: "{nearly_full.text}! You fell too far behind.\n", is_last: true }
}

test "nothing follows the last words" {
  closed = Outbox {}.with_news([:left(:ada), :returned(:ada)], :bram).closed("Goodbye.")
  expect closed == Outbox { text: "Ada has left.\nAda is back.\nGoodbye.\n", is_last: true }
  expect closed.with_line("more").with_news([:tied], :bram).closed("Again.") == closed
}
