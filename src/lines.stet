// Splits a solver's output, which arrives in chunks that may end anywhere, into lines.

// `is_cut` says that the line's end is lost, so that its last word may be only part of a number.
pub data Line { bytes: List<u8> = [], is_cut: Bool = false }

pub type Splitter { unfinished: Line }

pub fn Splitter.new() -> Splitter { Splitter { unfinished: Line {} } }

// Only this much of a line is kept, so that binary output can't use up the solver's memory.
const max_line_bytes = 1 << 20

// A progress display ends its lines with only a carriage return.
const line_ends = ascii_set("\r\n")

// Returns the lines that the chunk completes, apart from empty ones.
pub fn Splitter.split(edit self, chunk: [u8]) -> List<Line> {
  var lines = List<Line>(), rest = chunk
  while rest.find_in(line_ends) is some(end) {
    @keep(rest[..end])
    if not @unfinished.bytes.is_empty() { lines.push(replace(edit @unfinished, Line {})) }
    rest = rest[end + 1..]
  }

  @keep(rest)
  lines
}

// Returns what follows the last line ending, once the output has ended.
pub fn Splitter.finish(edit self) -> Line {
  Line { bytes: replace(edit @unfinished, Line {}).bytes, is_cut: true }
}

fn Splitter.keep(edit self, part: [u8]) {
  @unfinished.bytes.extend(part)
  if @unfinished.bytes.size > max_line_bytes {
    @unfinished.bytes.truncate(max_line_bytes)
    @unfinished.is_cut = true
  }
}
