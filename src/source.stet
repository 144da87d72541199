// One of the game's scripts, and where a breakpoint with a text lands in it.
import ./messages { LineNumber, Place, trim_line }

// `as_set` is for a breakpoint that has no text, or whose file has no source.
pub type Landing = as_set | found(now: LineNumber) | text_gone | text_ambiguous

// Where the game should stop for a breakpoint that was set with `at`.
pub fn Landing.place(self, at: Place) -> Place? {
  match self {
    :as_set => at
    :found(line) => Place { ..at, line }
    :text_gone | :text_ambiguous => none
  }
}

// The lines share one buffer. With a Text for each, a script of short lines would take over ten
// times the memory of its message.
pub type Source {
  bytes: List<u8>,
  spans: List<Span>,   // Where each line is in `bytes`, without its padding.
  by_text: List<u32>,  // The lines' indexes, in order of their texts.
}

data Span { start: u32, end: u32 }

pub fn Source.new(lines: [Text]) -> Source {
  var bytes = List<u8>(), spans = List<Span>()
  for line in lines {
    start = u32(bytes.size)
    bytes.extend(trim_line(line))
    spans.push(Span { start, end: u32(bytes.size) })
  }

  var by_text = List.filled_by(spans.size, index => u32(index))
  by_text.sort_with((a, b) => spans[a].of(bytes) < spans[b].of(bytes))
  Source { bytes, spans, by_text }
}

fn Span.of(self, bytes: [u8]) -> [u8] { bytes[@start..@end] }

fn Source.text_at(self, index: Int) -> [u8] { @spans[index].of(@bytes) }

// Finds the line for a breakpoint that was set at `line`.
pub fn Source.land(self, line: LineNumber, text: Str) -> Landing {
  wanted = trim_line(text).bytes
  if line <= @spans.size and @text_at(line - 1) == wanted { return :found(line) }

  first = @by_text.partition_point(index => @text_at(index) < wanted)
  if not @has_at_rank(first, wanted) { return :text_gone }
  if @has_at_rank(first + 1, wanted) { return :text_ambiguous }
  :found(Int(@by_text[first]) + 1)
}

fn Source.has_at_rank(self, rank: Int, wanted: [u8]) -> Bool {
  @by_text.get(rank) is some(index) and @text_at(index) == wanted
}
