import random

// Each number is often just inside its field, or just outside.
fn around(edit rng: random.Rng, field: Field) -> Int {
  [0, 1, 2, 3, 4, 5, (1 << field.bits) - 1, 1 << field.bits][rng.below(8)]
}

// Spreads the records over three pages at random.
fn filed<T>(records: [T], edit rng: random.Rng, add: fn(edit Page, T)) -> List<FiledPage> {
  var pages = List.filled(3, Page.new())
  var order = List.filled_by(records.size, i => i)
  var all = List<FiledPage>()
  rng.shuffle(edit order)
  for i in order { add(edit pages[rng.below(3)], records[i]) }
  for edit page in pages { all.push(page.file(2)) }
  all
}

test "stops come back whole, and in order" (seed: Int) {
  var rng = random.new(seed), stops = List<Stop>()
  for first in [0, 1, shelf_size - 1, shelf_size, shelf_size + 9] {
    start = rng.below(18)
    for at in start..start + rng.below(4) {
      stops.push(Stop {
        first: u32(first),
        count: [u32(1), 64][rng.below(2)],
        depth: u32(at),
        phase: u16(rng.below(3840)),
        ending: Ending.all[rng.below(3)],
        queued: around(edit rng, queued),
        docked: u32(around(edit rng, docked)),
        exit: u32(around(edit rng, exit)),
      })
    }
  }

  pages = filed(stops, edit rng, (edit page, stop) => page.add_stop(stop))
  var shelf = Shelf.new(), found = List<Stop>()
  for number in 0..2 { shelf.each_stop(pages, number, stop => found.push(stop)) }
  expect found == stops
}

test "finishes come back whole, and in order" (seed: Int) {
  var rng = random.new(seed)
  lots = List.filled_by(70, i => FinishedLot {
    first: u32(i * 64),
    count: 64,
    depot: 0,
    is_stranded: rng.chance(0.1),
    minute: around(edit rng, minute),
    warm: around(edit rng, warm),
    first_stairs: Stairs { phase: u16(rng.below(7680)), pace: u16(1 + rng.below(3840)) },
    last_stairs: Stairs { phase: u16(rng.below(3840)), pace: u16(1 + rng.below(3840)) },
  })

  pages = filed(lots, edit rng, (edit page, lot) => page.add_finish(lot))
  var shelf = Shelf.new(), found = List<FinishedLot>()
  for number in 0..2 { shelf.each_finish(pages, number, lot => found.push(lot)) }
  expect found == lots
}
