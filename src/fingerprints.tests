import ./network { Times }
import ./orders { Draft }

fn piece_of(names: [Text]) -> Orders {
  var draft = Draft.new()
  for name in names {
    draft.add(name, 0, 0, Times { first: 0, interval: 1, count: 1 }, 1)
  }

  draft.finish()
}

fn is_repeated(names_by_piece: [List<Text>]) -> Bool {
  pieces = names_by_piece.map(names => piece_of(names))
  has_repeat(pieces, pieces.map(piece => Fingerprints.of(piece)))
}

test "a repeat is found exactly when there is one" (numbers: List<List<u8>>) {
  names = numbers.map(piece => piece.map(number => "n".repeat(number % 19) + "{number}"))
  expect is_repeated(names) == (Set.of(names.flatten()).size < names.flatten().size)
}

test "two names with the same print aren't a repeat" {
  hashes = hashes_of(piece_of(["o639741", "o1291044"]))
  expect shard_of(hashes[0]) == shard_of(hashes[1]) and print_of(hashes[0]) == print_of(hashes[1])
  expect not is_repeated([["o639741"], ["o1291044"]])
  expect is_repeated([["o639741", "o1291044"], ["o1291044"]])
}
