part of near

proof fn is_in_a_band_around(level: u8, other: u8, reach: Reach) {
  claim if -reach <= level - other <= reach { bands_around(level, reach).has(band(other, reach)) }
}
