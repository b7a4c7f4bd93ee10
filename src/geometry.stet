// Rectangles on a sheet, in ticks. The origin is the sheet's top left corner, and the grain runs
// along x.
import ./measure { Length, max_length }

pub type Position = Int where 0 <= it <= max_length

pub type Axis = x | y

pub fn Axis.other(self) -> Axis {
  if self is :x { :y } else { :x }
}

pub data Span { start: Position, end: Position } where start < end

pub data Rect { x: Span, y: Span }

pub fn Span.size(self) -> Length { @end - @start }

pub fn Span.holds(self, inner: Span) -> Bool { @start <= inner.start and inner.end <= @end }

// Returns whether at least `gap` lies between the two.
pub fn Span.clears(self, other: Span, gap: Size) -> Bool {
  @end + gap <= other.start or other.end + gap <= @start
}

pub fn Rect.at(x: Position, y: Position, length: Length, width: Length) -> Rect {
  require x + length <= max_length and y + width <= max_length

  Rect { x: Span { start: x, end: x + length }, y: Span { start: y, end: y + width } }
}

pub fn Rect.span(self, axis: Axis) -> Span {
  match axis {
    :x => @x
    :y => @y
  }
}

pub fn Rect.with_span(self, axis: Axis, span: Span) -> Rect {
  match axis {
    :x => Rect { x: span, y: @y }
    :y => Rect { x: @x, y: span }
  }
}

pub fn Rect.area(self) -> Size { @x.size() * @y.size() }

pub fn Rect.holds(self, inner: Rect) -> Bool { @x.holds(inner.x) and @y.holds(inner.y) }

// Returns whether a straight strip of width `gap` fits between the two. With a gap of 0, that's
// whether they share no wood.
pub fn Rect.clears(self, other: Rect, gap: Size) -> Bool {
  @x.clears(other.x, gap) or @y.clears(other.y, gap)
}
