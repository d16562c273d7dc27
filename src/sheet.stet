// Writes the parts of CSV rows into a buffer. Each is copied in one fixed-size block, which spills
// past its end, and the next part writes over the spill. Each function returns where its part ends.
import hint
import ./network { Network }

// No part spills further than this.
pub const spill = 32

// The most that a number takes, with the marks around it.
pub const max_number_size = 21

// Makes sure that there's room for `size` more bytes at `at`.
pub inline fn make_room(edit sheet: List<u8>, at: Size, size: Size) {
  if at + size + spill > sheet.size { sheet.grow_to(at + size + spill + (at >> 3), 0) }
}

// `source` has to go on for `spill` bytes from `start`.
pub inline fn put_bytes(edit sheet: [u8], at: Size, source: [u8], start: Size, size: Size) -> Size {
  sheet[at..at + spill].copy_from(source[start..start + spill])
  if size > spill { put_long_bytes(edit sheet, at, source[start..start + size]) }
  at + size
}

fn put_long_bytes(edit sheet: [u8], at: Size, bytes: [u8]) {
  hint.no_inline()
  sheet[at..at + bytes.size].copy_from(bytes)
}

// Up to 16 bytes of fixed text.
pub data Word { low: u64, high: u64, size: u8 }

pub fn Word.new(text: [u8]) -> Word {
  low = text.first_items(8).load_le64_padded()
  Word { low, high: text[min(text.size, 8)..].load_le64_padded(), size: u8(text.size) }
}

pub inline fn Word.put(self, edit sheet: [u8], at: Size) -> Size {
  sheet.store_le64(at + 8, @high)
  sheet.store_le64(at, @low)
  at + @size
}

// Writes numbers between two marks, and has the small ones ready. Each of those is up to 7 bytes of
// text, with its size in the eighth.
pub type Numerals { ready: List<u64>, before: Text, after: Text }

pub fn Numerals.new(before: Str, after: Str, wanted: Size) -> Numerals {
  var text = List<u8>()
  ready = List.filled_by(min(wanted, 10.pow(7 - before.size - after.size)), number => {
    text.clear()
    spell(edit text, before, number, after)
    text.load_le64_padded() | (u64(text.size) << 56)
  })

  Numerals { ready, before, after }
}

fn spell(edit text: List<u8>, before: Str, number: Int, after: Str) {
  text.extend(before)
  text.extend_number(number, 10)
  text.extend(after)
}

// From now on, 0 is written as nothing at all.
pub fn Numerals.hide_zero(edit self) { @ready[0] = 0 }

pub inline fn Numerals.put(self, edit sheet: [u8], at: Size, number: Int) -> Size {
  text = @ready.get(number) else return @put_large(edit sheet, at, number)
  sheet.store_le64(at, text)
  at + Int(text >> 56)
}

fn Numerals.put_large(self, edit sheet: [u8], at: Size, number: Int) -> Size {
  hint.no_inline()

  var end = at + @before.size + u64(max(number, 1)).ilog10() + 1, rest = number
  sheet[at..at + @before.size].copy_from(@before)
  sheet[end..end + @after.size].copy_from(@after)
  for place in reverse at + @before.size..end {
    sheet[place] = '0' + u8(rest % 10)
    rest /= 10
  }

  end + @after.size
}

// The name of each depot, after a comma.
pub type Labels { text: List<u8>, starts: List<Size>, pub readonly longest: Size }

pub fn Labels.new(network: Network) -> Labels {
  var text = List<u8>(), starts: List<Size> = [0]
  for depot in network.depots {
    text.extend(",{depot.name}")
    starts.push(text.size)
  }

  text.grow_by(spill, 0)
  Labels { text, starts, longest: network.depots.map(depot => depot.name.size + 1).max() else 0 }
}

pub inline fn Labels.put(self, edit sheet: [u8], at: Size, depot: Size) -> Size {
  end = @starts[depot + 1]
  put_bytes(edit sheet, at, @text, @starts[depot], end - @starts[depot])
}

test "a number is written the same whether or not it's ready" (number: Size) {
  var sheet = List<u8>()
  make_room(edit sheet, 0, max_number_size)
  end = Numerals.new(",", "\n", each(0, 120)).put(edit sheet, 0, number)
  expect sheet[..end] == ",{number}\n".bytes
}
