fn text_of(bytes: [u8]) -> Text? { last_line(bytes)?.text }

expect text_of("start\nexported 40 rows\n") == "exported 40 rows"
expect text_of("warning: slow\n\n  \n") == "warning: slow"
expect text_of("10%\r20%\r30%") == "30%"
expect text_of("a\r\nb\r\n") == "b"
expect text_of("\u{0}\u{0}  a\tb  c \n\u{a0}\u{c}\n\u{0}") == "a b  c"
expect text_of([0xff]) == "\u{fffd}"
expect text_of(each("", "\n", " \r\t\n", "\u{0}")) is none

type Piece = letter | accent | space | tab | newline | carriage_return

test "matches a model that reads one piece at a time" (pieces: List<Piece>) {
  var log = "", current = "", ended = 0, expected: Line? = none
  for piece in pieces {
    (written, shown) = match piece {
      :letter => ("a", "a")
      :accent => ("é", "é")
      :space => (" ", " ")
      :tab => ("\t", " ")
      :newline => ("\n", "")
      :carriage_return => ("\r", "")
    }

    log.add(written)
    current.add(shown)
    if piece is :letter | :accent {
      expected = Line { text: current.trim_start(), is_first: ended == 0 }
    } else if piece is :newline | :carriage_return {
      current.clear()
      ended += 1
    }
  }

  expect last_line(log) == expected
}
