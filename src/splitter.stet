// Cuts a feed's bytes into lines as they arrive. A line ends at LF, CR or CR LF.

const byte_order_mark = "\u{feff}"

// A line is cut off if it has no ending, and nothing shows that its writer had finished it.
pub data Line { text: List<u8>, is_cut_off: Bool = false }

pub type Splitter {
  unfinished: List<u8> = [],
  is_first_line: Bool = true,

  // CR ends a line without waiting to see what follows, so an LF that does follow is skipped.
  is_after_cr: Bool = false,
}

pub fn Splitter.new() -> Splitter { Splitter {} }

// Returns the lines that end in this chunk.
pub fn Splitter.add(edit self, chunk: [u8]) -> List<Line> {
  var lines = List<Line>()
  for byte in chunk {
    match byte {
      '\n' if @is_after_cr => {}
      '\n' | '\r' => lines.push(@take_line())
      else => @unfinished.push(byte)
    }

    @is_after_cr = byte == '\r'
  }

  lines
}

// Returns the line that the writers have left unfinished, if there is one. Another writer may
// follow, and begin with a byte order mark or the LF of a CR LF.
pub fn Splitter.finish(edit self) -> List<Line> {
  lines: List<Line> = if @unfinished.is_empty() { [] } else { [@take_line()] }
  @is_first_line = true
  lines
}

// As `finish`, for when that line may not be all that its writer meant to say.
pub fn Splitter.cut_off(edit self) -> List<Line> {
  @finish().map(line => Line { ..line, is_cut_off: true })
}

fn Splitter.take_line(edit self) -> Line {
  var text = replace(edit @unfinished, [])
  if replace(edit @is_first_line, false) and text.starts_with(byte_order_mark) {
    text.remove_range(0, byte_order_mark.size)
  }

  Line { text }
}
