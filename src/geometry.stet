// Sizes and places on a label, in dots. The origin is the top left corner, and y goes down.

// 300 mm, at the usual 8 dots to a millimeter.
pub const max_dots = 2_400

pub type Length = Int where 1 <= it <= max_dots
pub type Offset = Int where 0 <= it <= max_dots

pub data Extent { width: Length, height: Length }

pub fn Extent.describe(self) -> Text { "{@width}x{@height}" }

pub data Rect { x: Offset, y: Offset, width: Length, height: Length }

pub fn Rect.is_within(self, extent: Extent) -> Bool {
  @x + @width <= extent.width and @y + @height <= extent.height
}

// Whether it's inside the other, and at least this far from each of its edges.
pub fn Rect.is_inside(self, other: Rect, margin: Length) -> Bool {
  other.x + margin <= @x
    and other.y + margin <= @y
    and @x + @width + margin <= other.x + other.width
    and @y + @height + margin <= other.y + other.height
}

pub fn Rect.overlaps(self, other: Rect) -> Bool {
  max(@x, other.x) < min(@x + @width, other.x + other.width)
    and max(@y, other.y) < min(@y + @height, other.y + other.height)
}

pub spec data Dot { x: Int, y: Int }

pub spec fn Rect.has(self, dot: Dot) -> Bool {
  @x <= dot.x < @x + @width and @y <= dot.y < @y + @height
}

// How far a field's content is turned clockwise.
pub table Turn | degrees: Int {
  upright      | 0
  right        | 90
  upside_down  | 180
  left         | 270
}

// The area that a field takes on the label. Its content is laid out upright, and then turned inside
// that area, so a turn never moves a field.
pub data Frame { area: Rect, turn: Turn }

// The room for the content before it's turned.
pub fn Frame.room(self) -> Extent {
  match @turn {
    :upright | :upside_down => Extent { width: @area.width, height: @area.height }
    :right | :left => Extent { width: @area.height, height: @area.width }
  }
}

// Which dot of the upright content is at this dot of the label.
pub spec fn Frame.source(self, dot: Dot) -> Dot {
  x = dot.x - @area.x
  y = dot.y - @area.y
  match @turn {
    :upright => Dot { x, y }
    :right => Dot { x: y, y: @area.width - 1 - x }
    :upside_down => Dot { x: @area.width - 1 - x, y: @area.height - 1 - y }
    :left => Dot { x: @area.height - 1 - y, y: x }
  }
}

// Returns where a part of the upright content goes on the label.
pub fn Frame.place(self, part: Rect) -> Rect {
  proved require part.is_within(@room())
  proved require @area.x + @area.width <= max_dots and @area.y + @area.height <= max_dots

  // The whole part lands inside the field's area.
  claim @area.x <= result.x and result.x + result.width <= @area.x + @area.width
  claim @area.y <= result.y and result.y + result.height <= @area.y + @area.height
  claim result.width * result.height == part.width * part.height
  claim every dot: Dot { result.has(dot) == part.has(@source(dot)) }

  Rect { x, y, width, height } = part
  from_right = @room().width - x - width
  from_bottom = @room().height - y - height
  turned = match @turn {
    :upright => part
    :right => Rect { x: from_bottom, y: x, width: height, height: width }
    :upside_down => Rect { x: from_right, y: from_bottom, width, height }
    :left => Rect { x: y, y: from_right, width: height, height: width }
  }

  Rect { ..turned, x: @area.x + turned.x, y: @area.y + turned.y }
}

test "the content's top left corner goes clockwise around the area" {
  area = Rect { x: 10, y: 20, width: 8, height: 5 }
  corner = Rect { x: 0, y: 0, width: 3, height: 1 }
  expect Turn.all.map(turn => Frame { area, turn }.place(corner)) == [
    Rect { x: 10, y: 20, width: 3, height: 1 },
    Rect { x: 17, y: 20, width: 1, height: 3 },
    Rect { x: 15, y: 24, width: 3, height: 1 },
    Rect { x: 10, y: 22, width: 1, height: 3 },
  ]
}
