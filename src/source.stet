// One of the game's scripts, and where a breakpoint with a text lands in it.
import ./messages { LineNumber, Place, trim_line }

// `as_set` is for a breakpoint that has no text, or whose file has no source.
pub type Landing = as_set | found(now: LineNumber) | text_gone | text_ambiguous

// Where the game should stop for a breakpoint that was set with `at`.
pub fn Landing.place(self, at: Place) -> Place? {
  match self {
    :as_set => at
    :found(line) => Place { ..at, line }
    :text_gone | :text_ambiguous => none
  }
}

const spacing = ascii_set(" \t\r")

pub spec fn words(line: Str) -> [u8] { line.trim_chars(spacing) }

pub spec fn has_text(lines: [Text], line: Int, text: Str) -> Bool {
  1 <= line <= lines.size and words(lines[line - 1]) == words(text)
}

// Whether a breakpoint that was set at `line` lands like this, as PROTOCOL.md has it.
pub spec fn is_landing(lines: [Text], line: Int, text: Str, landing: Landing) -> Bool {
  opaque

  match landing {
    :as_set => false
    :found(now) => has_text(lines, now, text)
      and (now == line
        or every other in 1..=lines.size { other == now or not has_text(lines, other, text) })
    :text_gone => every other in 1..=lines.size { not has_text(lines, other, text) }
    :text_ambiguous => not has_text(lines, line, text) and any one in 1..=lines.size {
      any other in 1..=lines.size {
        one != other and has_text(lines, one, text) and has_text(lines, other, text)
      }
    }
  }
}

// The lines share one buffer. With a Text for each, a script of short lines would take about ten
// times the memory of its message.
pub type Source {
  bytes: List<u8>,
  spans: List<Span>,   // Where each line is in `bytes`, without its padding.
  by_text: List<u32>,  // The lines' indexes, in order of their texts.
  pub readonly lines: ProofOnly<List<Text>>,
}
  claim @spans.size == @lines.size
  claim every span in @spans { span.start <= span.end <= @bytes.size }
  claim every index, span in @spans { span.of(@bytes) == words(@lines[index]) }
  claim every index in @by_text { index < @spans.size }
  claim every index in 0..@spans.size {
    any listed in @by_text { listed == index }
  }
  claim every later in 0..@by_text.size {
    every rank in 0..later {
      @by_text[rank] != @by_text[later]
        and not (@spans[@by_text[later]].of(@bytes) < @spans[@by_text[rank]].of(@bytes))
    }
  }

data Span { start: u32, end: u32 }

pub fn Source.new(lines: [Text]) -> Source {
  claim result.lines == lines

  var bytes = List<u8>(), spans = List<Span>()
  for count, line in lines {
    invariant spans.size == count

    start = u32(bytes.size)
    bytes.extend(trim_line(line))
    spans.push(Span { start, end: u32(bytes.size) })
  }

  var by_text = List.filled_by(spans.size, index => u32(index))
  by_text.sort_with((a, b) => spans[a].of(bytes) < spans[b].of(bytes))
  Source { bytes, spans, by_text, lines: proof_only(lines) }
}

fn Span.of(self, bytes: [u8]) -> [u8] { bytes[@start..@end] }

fn Source.text_at(self, index: Int) -> [u8] { @spans[index].of(@bytes) }

// Finds the line for a breakpoint that was set at `line`.
pub fn Source.land(self, line: LineNumber, text: Str) -> Landing {
  claim is_landing(@lines, line, text, result)

  wanted = trim_line(text).bytes
  if line <= @spans.size and @text_at(line - 1) == wanted { return :found(line) }

  first = @by_text.partition_point(index => @text_at(index) < wanted)

  // The lines that have the text are together in `by_text`, from `first` on.
  prove every index in 0..@spans.size {
    if @text_at(index) == wanted {
      @has_at_rank(first, wanted) and (index == @by_text[first] or @has_at_rank(first + 1, wanted))
    }
  }

  if not @has_at_rank(first, wanted) { return :text_gone }
  if @has_at_rank(first + 1, wanted) { return :text_ambiguous }
  :found(Int(@by_text[first]) + 1)
}

fn Source.has_at_rank(self, rank: Int, wanted: [u8]) -> Bool {
  @by_text.get(rank) is some(index) and @text_at(index) == wanted
}
