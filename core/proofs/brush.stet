// The geometry of a disc.

part of brush

proof fn disc_fits_its_box(across: Int, down: Int, radius: Int) {
  about is_in_disc(across, down, radius)
  claim if radius >= 0 and is_in_disc(across, down, radius) {
    -radius <= across <= radius and -radius <= down <= radius
  }
}

spec fn is_stamp(rows: [u64], radius: Int) -> Bool {
  opaque

  rows.size == 2 * stamp_middle and every y in 0..rows.size {
    every x in 0..64 {
      has_cell(rows, y, x) == is_in_disc(x - max_stamp_radius, y - stamp_middle, radius)
    }
  }
}
