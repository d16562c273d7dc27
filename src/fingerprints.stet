// Finds out whether a name has been used twice. Only the few names whose hashes match are compared.
import parallel
import ./orders { Orders }

// Hashes are compared a shard at a time, so that a shard's table fits in a core's cache.
const shard_bits = 7
const shard_count = 1 << shard_bits

// A hash's top bits are its shard, and its low 32 are its print, which is never 0.
inline fn shard_of(hash: u64) -> Int { Int(hash >> (64 - shard_bits)) }

inline fn print_of(hash: u64) -> u32 { max(u32.wrap(hash), 1) }

// The prints of one piece's names. Each shard's go from its place in `starts` to the next shard's.
pub type Fingerprints { prints: List<u32>, starts: [u32; shard_count + 1] }

pub fn Fingerprints.of(orders: Orders) -> Fingerprints {
  hashes = hashes_of(orders)
  var prints = List<u32>.filled(hashes.size, 0), starts = [u32(0); shard_count + 1]
  for hash in hashes { starts[shard_of(hash)] += 1 }
  for shard in 1..=shard_count { starts[shard] += starts[shard - 1] }
  for hash in hashes {
    starts[shard_of(hash)] -= 1
    prints[starts[shard_of(hash)]] = print_of(hash)
  }

  Fingerprints { prints, starts }
}

fn Fingerprints.shard(self, shard: Int) -> [u32] { @prints[@starts[shard]..@starts[shard + 1]] }

pub fn has_repeat(pieces: [Orders], prints: [Fingerprints]) -> Bool {
  require pieces.size == prints.size

  suspects = if pieces.size > 1 {
    parallel.filled_by(shard_count, shard => repeated_prints(prints, shard))
  } else {
    List.filled_by(shard_count, shard => repeated_prints(prints, shard))
  }

  shards =
    List.filled_by(shard_count, shard => shard).filter(shard => not suspects[shard].is_empty())
  if shards.is_empty() { return false }
  names = parallel
    .filled_by(pieces.size, index => {
      is_involved =
        shards.any(shard => prints[index].shard(shard).any(print => suspects[shard].has(print)))
      if is_involved { suspect_names(pieces[index], suspects) } else { List<Text>() }
    })
    .flatten()

  Set.of(names).size < names.size
}

fn repeated_prints(pieces: [Fingerprints], shard: Int) -> Set<u32> {
  var table = List<u32>.filled(4 << pieces.sum(piece => piece.shard(shard).size).bit_width(), 0)
  var repeated = Set<u32>()
  mask = table.size - 1
  for piece in pieces {
    for print in piece.shard(shard) {
      var at = print & mask
      while table[at] != 0 and table[at] != print { at = (at + 1) & mask }
      if table[at] == print { repeated.add(print) }
      table[at] = print
    }
  }

  repeated
}

fn suspect_names(orders: Orders, suspects: [Set<u32>]) -> List<Text> {
  var names = List<Text>()
  for line, hash in hashes_of(orders) {
    prints = suspects[shard_of(hash)]
    if not prints.is_empty() and prints.has(print_of(hash)) { names.push(orders.name(line)) }
  }

  names
}

fn hashes_of(orders: Orders) -> List<u64> {
  List.filled_by(orders.line_count(), line => {
    (start, end) = orders.name_bounds(line)
    hash_of(orders.names, start, end)
  })
}

// The bytes have to go on for 8 more after `end`.
inline fn hash_of(bytes: [u8], start: Size, end: Size) -> u64 {
  var state = u64(end - start), at = start
  while end - at > 8 {
    state = mix(mix(state) ^ bytes.load_le64(at))
    at += 8
  }

  mix(mix(mix(state) ^ (bytes.load_le64(at) <<% (64 - 8 * (end - at)))))
}

// No two numbers give the same result.
inline fn mix(bits: u64) -> u64 {
  product = bits *% 0x9e37_79b9_7f4a_7c15
  product ^ (product >> 32)
}
