// Cuts a file into pieces that can be read on different threads. A piece has the lines that begin
// in its share of the bytes.
import io
import ./network { Refusal }

// A piece this size can't have more than `orders.max_lines` lines of parcels.
pub const usual_piece_size = 1 << 20

// A large file is read a piece at a time, and is never all in memory.
pub type Source = bytes(List<u8>) | file(io.File)

pub data Pieces { source: Source, size: Size, piece_size: Size where it > 0 }

pub fn Pieces.of(take bytes: List<u8>, piece_size: Size = usual_piece_size) -> Pieces {
  size = bytes.size
  Pieces { source: :bytes(bytes), size, piece_size }
}

// With no path, this reads standard input.
pub fn Pieces.open(path: Path?) -> Pieces {
  open_input(path) catch e { fail Refusal { message: "{e}" } }
}

fn open_input(path: Path?) -> Pieces {
  name = path else {
    file = io.open_stdin() else return Pieces.of(io.stdin().read_all())
    return Pieces.of_file(file)
  }

  reader = io.reader(name)
  if reader.size() is some(size) and size > usual_piece_size {
    return Pieces.of_file(io.open(name))
  }

  Pieces.of(reader.read_all())
}

fn Pieces.of_file(take file: io.File) -> Pieces {
  size = file.size()
  if size <= usual_piece_size { return Pieces.of(file.read_all()) }
  Pieces { source: :file(file), size, piece_size: usual_piece_size }
}

pub fn Pieces.count(self) -> Size { @size.ceil_div(@piece_size) }

// Passes a piece's lines to `use`.
pub fn Pieces.read<R: Owned, E>(self, index: Size, use: fn([u8]) -> R fails E | Refusal) -> R {
  // A line begins after a line feed, so start one byte early.
  from = max(index * @piece_size - 1, 0)
  share = min((index + 1) * @piece_size, @size) - from
  var bytes = @bytes_at(from, share + 256)
  start = if index > 0 {
    bytes[..share].find_or_end('\n') + 1
  } else if bytes.starts_with("\u{feff}") {
    3
  } else {
    0
  }

  if index > 0 and start >= share { return use([]) }
  loop {
    if bytes[share - 1..].find('\n') is some(at) { return use(bytes[start..share + at]) }
    if from + bytes.size == @size { return use(bytes[start..]) }
    bytes.append(@bytes_at(from + bytes.size, bytes.size))
  }
}

fn Pieces.bytes_at(self, at: Size, max_size: Size) -> List<u8> {
  size = min(max_size, @size - at)
  match @source {
    :bytes(bytes) => copy bytes[at..at + size]
    :file(file) => {
      bytes = file.read_exact(at, size) catch e { fail Refusal { message: "{e}" } }

      // The read is short only if the file has shrunk since it was opened.
      bytes else fail Refusal { message: "{file.error(:busy)}" }
    }
  }
}

test "the pieces add up to the file, and none cuts a line" (is_line_feed: List<Bool>, size: u8) {
  file = is_line_feed.map(is_end => if is_end { u8('\n') } else { 'x' }).repeat(2)
    + List.filled(3 * Int(size), u8('y'))
  pieces = Pieces.of(file, 1 + size % 9)
  texts = List.filled_by(pieces.count(), index => pieces.read(index, lines => copy lines))
  expect texts.flatten() == file
  expect texts.flat_map(text => text.lines().map(line => copy line))
    == file.lines().map(line => copy line)
}
