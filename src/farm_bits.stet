// A rough set of farms in 64 bits, which lets a search for a farm pass over most short runs without
// reading them. It may seem to have a farm that it doesn't, but never the other way around.
import ./day { FarmId }

const bit_count = 64

// The largest prime below `bit_count`. The two have no common factor, so farms that share their
// first bit seldom share their second, and fewer runs are read in vain than with one bit for each
// farm.
const second_modulus = 61

pub fn bits_for(farm: FarmId) -> u64 {
  (u64(1) << (farm % bit_count)) | (u64(1) << (farm % second_modulus))
}

pub fn may_have(bits: u64, farm: FarmId) -> Bool { (bits & bits_for(farm)) == bits_for(farm) }

pub spec fn has_bits_for(bits: u64, farms: [FarmId]) -> Bool {
  opaque
  every farm in farms { may_have(bits, farm) }
}

pub proof fn more_bits(one: u64, other: u64, farms: [FarmId]) {
  claim if has_bits_for(one, farms) or has_bits_for(other, farms) {
    has_bits_for(one | other, farms)
  }
}
