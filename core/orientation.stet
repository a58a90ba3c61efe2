// The eight ways to turn and mirror a pattern, and so the art that goes with it.

// Mirror left to right first, if at all, and then turn clockwise.
pub table Orientation | is_mirrored: Bool | quarter_turns: Int {
  upright             | false             | 0
  turned_90           | false             | 1
  turned_180          | false             | 2
  turned_270          | false             | 3
  mirrored            | true              | 0
  mirrored_90         | true              | 1
  mirrored_180        | true              | 2
  mirrored_270        | true              | 3
}

// A cell's distance from the center of a pattern. As on a screen, x grows rightward and y downward.
internal type Distance = Int where -(1 << 56) <= it <= 1 << 56
internal data Offset { x: Distance, y: Distance }

spec fn Offset.mirrored_if(self, is_mirrored: Bool) -> Offset {
  if is_mirrored { Offset { x: -@x, y: @y } } else { self }
}

// A clockwise turn takes what's above to the right, and what's to the right below.
spec fn Offset.turned(self, quarter_turns: Int) -> Offset {
  decreases quarter_turns

  if quarter_turns <= 0 { self } else { Offset { x: -@y, y: @x }.turned(quarter_turns - 1) }
}

// Returns where a cell of the pattern ends up.
internal fn Orientation.apply(self, offset: Offset) -> Offset {
  // A turned pattern looks no further than the upright one did.
  claim max(result.x.abs(), result.y.abs()) == max(offset.x.abs(), offset.y.abs())
  claim result == offset.mirrored_if(@is_mirrored).turned(@quarter_turns)

  x = if @is_mirrored { -offset.x } else { offset.x }
  match @quarter_turns {
    0 => Offset { x, y: offset.y }
    1 => Offset { x: -offset.y, y: x }
    2 => Offset { x: -x, y: -offset.y }
    else => Offset { x: offset.y, y: -x }
  }
}

// The ways in which a rule's art may be used.
pub type Symmetry = fixed | rotate | mirror_x | mirror_y | mirror_xy | rotate_and_mirror

internal spec fn Symmetry.allows(self, orientation: Orientation) -> Bool {
  match self {
    :fixed => orientation is :upright
    :rotate => not orientation.is_mirrored
    :mirror_x => orientation.quarter_turns == 0
    :mirror_y => orientation is :upright | :mirrored_180
    :mirror_xy => orientation.quarter_turns % 2 == 0
    :rotate_and_mirror => true
  }
}

// If a rule matches in several orientations, the first of these wins.
internal fn Symmetry.orientations(self) -> List<Orientation> {
  claim every orientation: Orientation { result.has(orientation) == @allows(orientation) }
  claim every j in 0..result.size {
    every i in 0..j { Int(result[i]) < Int(result[j]) }
  }

  match self {
    :fixed => [:upright]
    :rotate => [:upright, :turned_90, :turned_180, :turned_270]
    :mirror_x => [:upright, :mirrored]
    :mirror_y => [:upright, :mirrored_180]
    :mirror_xy => [:upright, :turned_180, :mirrored, :mirrored_180]
    :rotate_and_mirror => copy Orientation.all[..]
  }
}
