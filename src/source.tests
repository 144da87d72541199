fn land(lines: [Text], line: LineNumber, text: Str) -> Landing { Source(lines).land(line, text) }

// Its own line comes first, even if others have the text.
expect land(["a", "a", "a"], 2, "a") == :found(2)
expect land(["b", "c", "a"], each(1, 2, 4, Int.max_value()), "a") == :found(3)
expect land(["a", "b", "a"], each(2, 4), "a") == :text_ambiguous
expect land(["A", "ab", "a b", ""], 1, "a") == :text_gone
expect land([], 1, "a") == :text_gone

// Only spaces, tabs and carriage returns are dropped, and only from the ends.
expect land(["", " \t\ra b\r\t "], 1, "\r a b\t") == :found(2)
expect land([each("a\n", "\u{c}a", "a\u{a0}")], 1, "a") == :text_gone
expect land(["a  b"], 1, "a b") == :text_gone

// There are few texts, so that they're often repeated. Some begin with others.
table Words | text: Str {
  blank     | ""
  a         | "a"
  ab        | "ab"
  b         | "b"
  capital   | "A"
  accent    | "é"
}

data Line { words: Words, is_padded: Bool }
type NearLine = Int where 1 <= it <= 12

fn Line.text(self) -> Text {
  if @is_padded { " \t{@words.text}\r" } else { @words.text }
}

test "a breakpoint lands as it would by a plain search" (
  lines: List<Line>,
  own: NearLine,
  wanted: Line,
) {
  var matches = List<Int>()
  for index, line in lines {
    if line.words == wanted.words { matches.push(index + 1) }
  }

  expected: Landing = match matches {
    _ if matches.has(own) => :found(own)
    [only] => :found(only)
    [] => :text_gone
    else => :text_ambiguous
  }

  expect land(lines.map(line => line.text()), own, wanted.text()) == expected
}
