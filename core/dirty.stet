// Finds the blocks whose tiles a stroke might change.

import ./planes { Block, Side, Span }

// Returns each block that has a cell within `reach` of a painted one, once, in reading order. The
// work follows the stroke itself, so a long diagonal one doesn't cost its whole bounding box.
pub fn blocks_near(painted: [Span], reach: Size, width: Side, height: Side) -> List<Block> {
  // From here on, spans count blocks and not cells.
  widened = painted.map(span => Span {
    y: span.y,
    from: max(span.from - reach, 0) / 64,
    to: min(span.to + reach, width).ceil_div(64),
  })

  // A drag's dabs mostly overlap, so they're merged before they're multiplied.
  var heightened = List<Span>()
  for span in merged(widened) {
    for y in max(span.y - reach, 0)..min(span.y + reach + 1, height) {
      heightened.push(Span { ..span, y })
    }
  }

  var blocks = List<Block>()
  for span in merged(heightened) {
    for column in span.from..span.to { blocks.push(Block { y: span.y, column }) }
  }

  blocks
}

// Sorts the spans into reading order, and joins those that touch.
fn merged(take spans: List<Span>) -> List<Span> {
  spans.sort_by_int(span => (span.y << 31) + span.from)
  var joined = List<Span>()
  for span in spans {
    if joined.last() is some(last) and last.y == span.y and span.from <= last.to {
      joined[joined.size - 1] = Span { ..last, to: max(last.to, span.to) }
    } else {
      joined.push(span)
    }
  }

  joined
}
