// Finds out whether a name may have been used twice, from hashes of the names.
import parallel
import ./orders { Orders }
import ./sorting { sort_into }

// Hashes are compared a shard at a time, so that a shard's table fits in a core's cache.
const shard_bits = 7
const shard_count = 1 << shard_bits

// The hashes of one piece's names, in order of shard. None is 0.
pub type Fingerprints { hashes: List<u64> }

pub fn Fingerprints.of(orders: Orders) -> Fingerprints {
  unsorted = List.filled_by(orders.line_count(), line => {
    (start, end) = orders.name_bounds(line)
    hash(orders.names, start, end)
  })

  var hashes = List<u64>()
  sort_into(unsorted, shard_count, edit hashes, shard_of)
  Fingerprints { hashes }
}

// If this is false, all of the names differ.
pub fn may_repeat(pieces: [Fingerprints]) -> Bool {
  if pieces is [only] { return has_repeat([only.hashes[..]]) }
  parallel
    .filled_by(shard_count, shard => has_repeat(pieces.map(piece => piece.shard(shard))))
    .has(true)
}

fn Fingerprints.shard(self, shard: Int) -> [u64] {
  start = @hashes.partition_point(hash => shard_of(hash) < shard)
  @hashes[start..@hashes.partition_point(hash => shard_of(hash) <= shard)]
}

fn has_repeat(parts: [[u64]]) -> Bool {
  var table = List<u64>.filled(4 << parts.sum(part => part.size).bit_width(), 0)
  mask = table.size - 1
  for part in parts {
    for hash in part {
      var at = Int(hash >> 1) & mask
      while table[at] != 0 {
        if table[at] == hash { return true }
        at = (at + 1) & mask
      }

      table[at] = hash
    }
  }

  false
}

inline fn shard_of(hash: u64) -> Int { Int(hash >> (64 - shard_bits)) }

// The bytes have to go on for 8 more after `end`.
inline fn hash(bytes: [u8], start: Size, end: Size) -> u64 {
  var state = u64(end - start), at = start
  while end - at > 8 {
    state = mix(mix(state) ^ bytes.load_le64(at))
    at += 8
  }

  mix(mix(mix(state) ^ (bytes.load_le64(at) <<% (64 - 8 * (end - at))))) | 1
}

// No two numbers give the same result.
inline fn mix(bits: u64) -> u64 {
  product = bits *% 0x9e37_79b9_7f4a_7c15
  product ^ (product >> 32)
}
