// Reads a feed once, to its end.
import io
import ./feed { Feed }
import ./splitter { Line, Splitter }

pub unique type Stream {
  reader: io.Reader,
  splitter: Splitter = Splitter.new(),
  has_ended: Bool = false,
}

pub fn Stream.open(source: Feed) -> Stream { Stream { reader: io.reader_or_stdin(source.path()) } }

// Reads some more, and returns the lines that end there. It's none once there are no more.
pub fn Stream.read_lines(edit self) -> List<Line>? {
  if @has_ended { return none }
  if @reader.next() is some(chunk) { return @splitter.add(chunk) }
  @has_ended = true
  @splitter.finish()
}

// Returns all that has been read and not yet returned, for when the reading stops.
pub fn Stream.take_rest(edit self) -> List<Line> { @splitter.cut_off() }
