// Where a part comes to rest as it slides: against the sheet's edge, one blade's width from another
// part, or in line with another part's edge so that they can share a cut.
import ./geometry { Axis, Position, Rect, Span }
import ./measure { Length }

pub table Direction | axis: Axis | sign: Int {
  left              | :x         | -1
  right             | :x         | 1
  up                | :y         | -1
  down              | :y         | 1
}

// A `jump` goes to the next stop. A `nudge` goes at most that far, and doesn't pass a stop.
pub type Stride = jump | nudge(Length)

// What a part has to find its place among.
pub data Surroundings { sheet: Rect, others: List<Rect>, kerf: Length }

pub fn Surroundings.has_room_for(self, part: Rect) -> Bool {
  @others.all(other => other.clears(part, @kerf))
}

// Returns where a part ends up, which is where it was if it's already against that edge.
pub fn Surroundings.slide(self, part: Rect, direction: Direction, stride: Stride) -> Rect {
  require @sheet.holds(part)

  claim @sheet.holds(result)
  claim result.x.size() == part.x.size() and result.y.size() == part.y.size()

  (axis, span) = (direction.axis, part.span(direction.axis))
  ahead = @stops(axis, span.size())
    .filter(stop => (stop - span.start) * direction.sign > 0)
    .sorted_by(stop => stop * direction.sign)
  nearest = ahead.first() else return part
  start = match stride {
    // With nowhere free to go, it lands on other parts, so that it can be carried across them.
    :jump => ahead.first_where(stop => @has_room_for(moved(part, axis, stop))) else nearest
    :nudge(step) => span.start + direction.sign * min(step, (nearest - span.start).abs())
  }

  moved(part, axis, start)
}

fn moved(part: Rect, axis: Axis, start: Position) -> Rect {
  part.with_span(axis, Span { start, end: start + part.span(axis).size() })
}

// Returns the places along the axis where a part of this size may start, in order.
fn Surroundings.stops(self, axis: Axis, size: Length) -> List<Int> {
  claim every stop in result {
    @sheet.span(axis).start <= stop <= @sheet.span(axis).end - size
  }

  (first, last) = (@sheet.span(axis).start, @sheet.span(axis).end - size)
  var stops: List<Int> = [first, last]
  for other in @others {
    span = other.span(axis)
    stops.extend([span.end + @kerf, span.start - @kerf - size, span.start, span.end - size])
  }

  stops.sort()
  stops.dedup()
  stops.filter(stop => first <= stop <= last)
}

// Returns the highest free place for a part of this size, and of those the leftmost.
pub fn Surroundings.first_room(self, length: Length, width: Length) -> Rect? {
  // A part that's placed for the woodworker is at least a blade's width from every other.
  claim if result is some(room) {
    @sheet.holds(room)
      and room.x.size() == length
      and room.y.size() == width
      and every other in @others { other.clears(room, @kerf) }
  }

  for y in @stops(:y, width) {
    row = Span { start: y, end: y + width }
    nearby = Surroundings {
      sheet: @sheet,
      others: @others.filter(other => not other.y.clears(row, @kerf)),
      kerf: @kerf,
    }

    for x in nearby.stops(:x, length) {
      room = Rect.at(x, y, length, width)
      if nearby.has_room_for(room) { return room }
    }
  }

  none
}
