// The geometry of a disc.

part of brush

proof fn disc_fits_its_box(across: Int, down: Int, radius: Int) {
  about is_in_disc(across, down, radius)
  claim if radius >= 0 and is_in_disc(across, down, radius) {
    -radius <= across <= radius and -radius <= down <= radius
  }
}

// `half` is how far one row of the disc goes to each side.
proof fn disc_row(across: Int, down: Int, radius: Int, half: Int) {
  require half >= 0, half * half <= radius * (radius + 1) - down * down < (half + 1) * (half + 1)
  claim is_in_disc(across, down, radius) == (-half <= across <= half)
}

spec fn is_stamp(rows: [u64], radius: Int) -> Bool {
  opaque

  rows.size == 2 * stamp_middle and every y in 0..rows.size {
    every x in 0..64 {
      has_cell(rows, y, x) == is_in_disc(x - max_stamp_radius, y - stamp_middle, radius)
    }
  }
}
