// Hashes a list one value at a time, for the fingerprints of runs and routes. A clash only costs
// time, since plans whose fingerprints match are still compared.
import splitmix

// Multiplying only carries a change toward the high bits, so they're rotated back down to meet the
// next value. Any amount near half of 64 would do.
const rotation = 29

pub fn hash_with(hash: u64, value: u64) -> u64 {
  ((hash ^ value) *% splitmix.increment).rotate_left(rotation)
}
