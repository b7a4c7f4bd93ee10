import ./layouts { Kerf, scatter, small_sheet }

// A sheet of 100 by 50, with a part from 40 to 60 along its top edge.
const around = Surroundings {
  sheet: Rect.at(0, 0, 100, 50),
  others: [Rect.at(40, 0, 20, 20)],
  kerf: 2,
}

// Returns each x that a part of 10 by 10 stops at, until it can't go on.
fn path(x: Int, y: Int, direction: Direction, stride: Stride) -> List<Int> {
  var part = Rect.at(x, y, 10, 10), visited = List<Int>()
  loop {
    next = around.slide(part, direction, stride)
    if next == part { return visited }
    visited.push(next.x.start)
    part = next
  }
}

test "a part stops a blade's width from its neighbor, and then hops over it" {
  expect path(0, 0, :right, :jump) == [28, 62, 90]
  expect path(90, 0, :left, :jump) == [62, 28, 0]
}

test "a sliding part lines up with the edges of a part that it passes" {
  expect path(0, 30, :right, :jump) == [28, 40, 50, 62, 90]
}

test "a nudge is cut short at a stop" {
  expect path(0, 0, :right, :nudge(20)) == [20, 28, 40, 50, 62, 82, 90]
}

test "with no free stop ahead, a part lands on another" {
  wall = Surroundings { ..around, others: [Rect.at(12, 0, 88, 50)] }
  expect wall.slide(Rect.at(0, 0, 10, 10), :right, :jump) == Rect.at(12, 0, 10, 10)
}

type Side = Int where 1 <= it <= 19

test "the first room is the one that trying every place finds" (
  seed: u64,
  kerf: Kerf,
  length: Side,
  width: Side,
) {
  crowd = Surroundings {
    sheet: small_sheet,
    others: scatter(seed, kerf).map(part => part.rect),
    kerf,
  }

  var rooms = List<Rect>()
  for y in 0..=14 - width {
    for x in 0..=18 - length { rooms.push(Rect.at(x, y, length, width)) }
  }

  expect crowd.first_room(length, width) == rooms.first_where(room => crowd.has_room_for(room))
}
