// Writes the parts of CSV rows into a buffer. Each is copied in one fixed-size block, which spills
// past its end, and the next part writes over the spill. The sizes have ranges, so one check of the
// room covers a whole row. A row with a longer name or a larger number is written the slow way.

// The longest name that's copied as a block.
pub const block_size = 32

pub type BlockSize = Int where 0 <= it <= block_size

// The rows are the first `size` bytes. The rest is room for more.
pub data Sheet { bytes: List<u8> = [], size: Size = 0 }

pub inline fn Sheet.make_room(edit self, size: Size) {
  if @size + size > @bytes.size { @bytes.grow_to(@size + size + (@size >> 3), 0) }
}

// A row that's written the quick way fits in this, with its spill.
pub const row_room = 192

// A sheet is too large to stay in the cache, so this also starts to fetch the rows to come.
pub inline fn row_at(bytes: [u8], start: Size) -> edit [u8] {
  bytes.prefetch(start + 1024)
  bytes[start..start + row_room]
}

pub fn Sheet.add(edit self, text: [u8]) {
  @make_room(text.size)
  @bytes[@size..@size + text.size].copy_from(text)
  @size += text.size
}

// Up to 7 bytes of text, with their number in the top 3 bits.
pub type Word { bits: u64 }

pub const no_word = Word { bits: 0 }

pub fn Word.new(text: [u8]) -> Word {
  require text.size <= 7

  Word { bits: text.load_le64_padded() | (u64(text.size) << 61) }
}

// This and the other `put`s return where the text ends.
pub inline fn Word.put(self, edit row: [u8], at: Size) -> Size {
  row.store_le64(at, @bits)
  at + Int(@bits >> 61)
}

// Each number below `wanted`, between two marks, as far as they fit in Words.
pub fn numerals(before: Str, after: Str, wanted: Size) -> List<Word> {
  var text = List<u8>()
  List.filled_by(min(wanted, 10.pow(7 - before.size - after.size)), number => {
    text.clear()
    text.extend(before)
    text.extend_number(number, 10)
    text.extend(after)
    Word(text)
  })
}

pub data Block { bytes: [u8; block_size], size: BlockSize }

// Returns none if the text is too long.
pub fn Block.of(text: [u8]) -> Block? {
  size = try BlockSize.of(text.size)
  var bytes = [u8(0); block_size]
  bytes[..size].copy_from(text)
  Block { bytes, size }
}

pub inline fn Block.put(self, edit row: [u8], at: Size) -> Size {
  row[at..at + block_size].copy_from(@bytes)
  at + @size
}

// Text that many rows share.
pub data Phrase {
  bytes: [u8; 2 * block_size] = [0; 2 * block_size],
  size: Int where 0 <= it <= 2 * block_size = 0,
}

pub inline fn Phrase.put(self, edit row: [u8], at: Size) -> Size {
  row[at..at + 2 * block_size].copy_from(@bytes)
  at + @size
}

pub const departed = status(",departed")
pub const delivered = status(",delivered")
pub const stranded = status(",stranded")

// A longer word, of 8 to 10 bytes.
pub type Status { head: u64, tail: u16, size: Int where 8 <= it <= 10 }

fn status(text: [u8]) -> Status {
  Status { head: text.load_le64(0), tail: u16(text[8..].load_le64_padded()), size: text.size }
}

pub inline fn Status.put(self, edit row: [u8], at: Size) -> Size {
  row.store_le64(at, @head)
  row.store_le16(at + 8, @tail)
  at + @size
}
