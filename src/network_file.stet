// Reads a network file, in one of two ways. README.md describes the format.
//
// The QUICK READING is tried first. Nearly all of a large file is `parcels` lines, so it reads the
// pieces on all cores, in the hope that they have nothing else, and takes the short cut in
// quick_lines.stet. It can tell that something is wrong, but not where.
//
// Then the CAREFUL READING goes through the file again, a line at a time and with no short cut, to
// find the first mistake. Every refusal that names a line comes from there.
import cores
import ./fields { Fields }
import ./fingerprints { Fingerprints }
import ./network { Network, Refusal }
import ./orders { Draft, Orders }
import ./pieces { Pieces }
import ./quick_lines
import ./reader { Reader }
import ./words { as_text, take_line, words_of }

pub fn parse(text: Str) -> Network { read(Pieces.of(text.bytes)) }

pub fn read(pieces: Pieces) -> Network {
  quick = read_quickly(pieces) catch _ { none }
  reader = quick else read_carefully(pieces)
  reader.finish()
}

// A piece's `parcels` lines, as the quick reading has them. It looks for a repeated name at the
// end.
data QuickPiece { orders: Orders, prints: Fingerprints }

fn QuickPiece.of(draft: Draft) -> QuickPiece {
  orders = draft.finish()
  prints = Fingerprints.of(orders)
  QuickPiece { orders, prints }
}

// Returns none if a name has been used twice, and fails for any other mistake.
fn read_quickly(pieces: Pieces) -> Reader? {
  var reader = Reader.new(), all_prints = List<Fingerprints>(), next_try = 0
  var ahead = List<QuickPiece?>.filled(pieces.count(), none)
  for index in 0..pieces.count() {
    if ahead[index] is none {
      ahead[index] = pieces.read(index, lines => read_in_turn(edit reader, lines))

      // More depots may be known now, but don't try the same pieces over and over.
      if index >= next_try {
        read_ahead(pieces, reader, index + 1, edit ahead)
        next_try = 2 * index + 1
      }
    }

    QuickPiece { orders, prints } = ahead[index].take() else panic("the piece has been read")
    if orders.line_count() > 0 { all_prints.push(prints) }
    reader.add_orders(orders)
  }

  if fingerprints.has_repeat(reader.orders, all_prints) { none } else { reader }
}

// Every earlier piece has been read, so this one may have lines of any kind. A `parcels` line that
// can't be added now is wrong, and fails as a setup line.
fn read_in_turn(edit reader: Reader, lines: [u8]) -> QuickPiece {
  var draft = Draft.new(lines.size), at: Size = 0
  while read_orders(reader, lines, edit at, edit draft) is some(words) {
    reader.read_setup_line(words)
  }

  QuickPiece.of(draft)
}

// Fills in the pieces from `first` on that have only `parcels` lines, between depots that are
// known.
fn read_ahead(pieces: Pieces, reader: Reader, first: Size, edit ahead: [QuickPiece?]) {
  wanted = List.filled_by(ahead.size - first, i => first + i).filter(index => ahead[index] is none)
  if wanted.is_empty() { return }
  results = cores.map(wanted, index => pieces.read(index, lines => read_out_of_turn(reader, lines)))
  for at, result in take results { ahead[wanted[at]] = result }
}

fn read_out_of_turn(reader: Reader, lines: [u8]) -> QuickPiece? {
  var draft = Draft.new(lines.size), at: Size = 0
  if read_orders(reader, lines, edit at, edit draft) is none { QuickPiece.of(draft) } else { none }
}

// Adds `parcels` lines to the draft, from `at` on. Returns the words of the first line that it
// can't add, or none at the end. Out of turn, that may be a good one whose depot isn't known yet.
fn read_orders(reader: Reader, lines: [u8], edit at: Size, edit draft: Draft) -> List<Str>? {
  from lines

  while at < lines.size {
    at = quick_lines.read(lines, at, reader.short_names, reader.depot_by_name, edit draft)
    words = words_of(as_text(take_line(lines, edit at)))
    if words.is_empty() { continue }
    ["parcels", name, from, to, ..] = words else return words
    reader.add_batch(edit draft, name, from, to, Fields.parse(words[4..])) catch _ { return words }
  }

  none
}

fn read_carefully(pieces: Pieces) -> Reader {
  // A file that isn't text is refused for that, whatever its lines say.
  for index in 0..pieces.count() {
    pieces.read(index, lines => { _ = as_text(lines) })
  }

  var reader = Reader.new(), names = Set<Text>(), line_number = 0
  for index in 0..pieces.count() {
    orders = pieces.read(index, lines => {
      var draft = Draft.new(lines.size), at: Size = 0
      while at < lines.size {
        line_number += 1
        line = take_line(lines, edit at)
        read_line_carefully(edit reader, line, edit names, edit draft) catch refusal {
          fail Refusal { message: "line {line_number}: {refusal.message}" }
        }
      }

      draft.finish()
    })

    reader.add_orders(orders)
  }

  reader
}

// `names` has those of the `parcels` lines so far.
fn read_line_carefully(edit reader: Reader, line: [u8], edit names: Set<Text>, edit draft: Draft) {
  words = words_of(as_text(line))
  ["parcels", name, from, to, ..] = words else return reader.read_setup_line(words)
  fields = Fields.parse(words[4..])
  if not names.add(name) {
    fail Refusal { message: "there are already parcels `{name}`" }
  }

  reader.add_batch(edit draft, name, from, to, fields)
}
