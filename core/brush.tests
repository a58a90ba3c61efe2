fn picture(dab: Dab) -> Text {
  var rows = List.filled(5, List.filled(5, u8('.')))
  for y in -2..7 {
    if dab.span(y, 5, 5) is some(span) { rows[y][span.from..span.to].fill('#') }
  }

  rows.map(row => row.utf8_lossy()).join(" ")
}

const far = (1 << 31) - 1

test picture {
  Dab.cell(0, 3, 1)                    => "..... ...#. ..... ..... ....."
  Dab.cell(0, 5, 0)                    => "..... ..... ..... ..... ....."
  Dab.rectangle(0, -1, 3, 3, 9)        => "..... ..... ..... ##... ##..."
  Dab.rectangle(0, 1, 1, 0, 2)         => "..... ..... ..... ..... ....."
  Dab.disc(0, 2, 2, 0)                 => "..... ..... ..#.. ..... ....."
  Dab.disc(0, 2, 2, 2)                 => ".###. ##### ##### ##### .###."
  Dab.disc(0, 5, -1, 2)                => "...## ....# ..... ..... ....."
  Dab.disc(0, far, 0, far)             => "##### ##### ##### ##### #####"
  Dab.disc(0, 0, -far, far)            => "##### ..... ..... ..... ....."
  Dab.rectangle(0, far, far, far, far) => "..... ..... ..... ..... ....."
}

test "a stamp or a rectangle covers what going row by row does, wherever the patch is" {
  frame = Frame { width: 200, height: 200, outside: :nearest }
  place = Place { column: 1, band: 6 }
  size = each(0, 1, 2, 15, 30, 31, 32)
  for x in [-40, 25, 26, 27, 57, 58, 89, 90, 121, 122, 152, 153, 190] {
    for y in [0, 62, 63, 93, 94, 100, 113, 114, 144, 145, 146] {
      for dab in [Dab.disc(0, x, y, size), Dab.rectangle(0, x, y, 3 * size, size)] {
        var covered: Padded = [0; padded_height]
        dab.cover(frame, place, edit covered)
        expect covered == dab.cover_by_rows(frame, 58, 94)
      }
    }
  }
}
