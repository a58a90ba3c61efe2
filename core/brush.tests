fn picture(dab: Dab) -> Text {
  var rows = List.filled(5, List.filled(5, u8('.')))
  for y in -2..7 {
    if dab.span(y, 5, 5) is some(span) { rows[y][span.from..span.to].fill('#') }
  }

  rows.map(row => row.utf8_lossy()).join(" ")
}

const far = (1 << 31) - 1

test picture {
  Dab.cell(0, 3, 1)                    => "..... ...#. ..... ..... ....."
  Dab.cell(0, 5, 0)                    => "..... ..... ..... ..... ....."
  Dab.rectangle(0, -1, 3, 3, 9)        => "..... ..... ..... ##... ##..."
  Dab.rectangle(0, 1, 1, 0, 2)         => "..... ..... ..... ..... ....."
  Dab.disc(0, 2, 2, 0)                 => "..... ..... ..#.. ..... ....."
  Dab.disc(0, 2, 2, 2)                 => ".###. ##### ##### ##### .###."
  Dab.disc(0, 5, -1, 2)                => "...## ....# ..... ..... ....."
  Dab.disc(0, far, 0, far)             => "##### ##### ##### ##### #####"
  Dab.disc(0, 0, -far, far)            => "##### ..... ..... ..... ....."
  Dab.rectangle(0, far, far, far, far) => "..... ..... ..... ..... ....."
}
