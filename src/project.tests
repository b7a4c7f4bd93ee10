import random
import ./layouts { Kerf, can_be_cut }
import ./measure { inch }

const kerf = inch / 8

fn design(length: Int, width: Int, grain: Grain = :any) -> Design {
  Design { name: "shelf", length: length * inch, width: width * inch, grain, material: "birch" }
}

// A project with one sheet of 96 by 48 inches, and these parts waiting to be placed.
fn project_of(designs: [Design]) -> Project {
  var project = Project.new("bookcase", Saw { kerf, min_leftover: 6 * inch })
  project.add_sheet(Board { material: "birch", length: 96 * inch, width: 48 * inch })
  for each_design in designs { project.add_parts(each_design, 1) }
  project
}

fn Project.rects(self) -> List<Rect> { @outlines(0).map(outline => outline.rect) }

test "each part gets its own label" {
  var project = project_of([])
  project.add_parts(design(30, 10), 2)
  project.add_parts(design(20, 10), 26)
  labels = project.parts.map(part => part.label)
  expect labels[..3].join(" ") == "A B C" and labels[25..].join(" ") == "Z AA AB"
}

test "parts are placed one blade's width apart" {
  var project = project_of([design(40, 10), design(40, 10), design(40, 10)])
  for part in 0..3 { expect project.place(part, 0) == :can_be_cut }
  expect project.rects().map(rect => (rect.x.start, rect.y.start))
    == [(0, 0), (40 * inch + kerf, 0), (0, 10 * inch + kerf)]
  expect project.plan(0) is :cuts(_)
}

test "two halves of a sheet don't fit on it, because of the blade" {
  var project = project_of([design(48, 48), design(48, 48)])
  expect project.place(0, 0) == :can_be_cut and project.place(1, 0) == :no_room
  expect project.plan(0) is :blocked(_)
}

test "a part is turned to fit only if its grain allows" {
  var project = project_of([design(10, 60, :any), design(10, 60, :length), design(60, 10, :width)])
  expect project.place(0, 0) == :can_be_cut
  expect project.rects() == [Rect.at(0, 0, 60 * inch, 10 * inch)]
  expect project.place(each(1, 2), 0) fails :too_big
}

test "a part with a grain direction can't be turned" {
  grain = each(Grain.length, Grain.width)
  var project = project_of([design(30, 10, grain)])
  _ = project.place(0, 0)
  expect project.turn(0) fails :across_grain
  expect project.rects()[0].x.size() == (if grain is :length { 30 } else { 10 }) * inch
}

test "a part that's turned at the edge stays on the sheet" {
  var project = project_of([design(30, 10), design(60, 10)])
  expect project.turn(0) fails :not_placed
  _ = project.place(0, 0)
  project.slide(0, :down, :jump)
  project.turn(0)
  expect project.rects() == [Rect.at(0, 18 * inch, 10 * inch, 30 * inch)]
  _ = project.place(1, 0)
  expect project.turn(1) fails :too_big
}

test "materials are the same only if they differ in nothing but the case of A to Z" {
  board = Board { material: "Okoumé [b]", length: 1, width: 1 }
  expect board.is_made_of(each("Okoumé [b]", "okoumé [b]", "OKOUMé [B]"))
  for other in ["OKOUMÉ [B]", "Okoume [b]", "Okoumé  [b]", `Okoumé {b}`, "Okoumé", ""] {
    expect not board.is_made_of(other)
  }
}

test "a part that's lifted leaves its sheet" {
  var project = project_of([design(30, 10)])
  _ = project.place(0, 0)
  project.lift(0)
  expect project.rects().is_empty() and project.parts.size == 1
}

test "a part that's changed stays in place only if it still may" {
  var project = project_of([design(30, 10)])
  _ = project.place(0, 0)
  project.redesign(0, design(96, 12, :length))
  expect project.rects() == [Rect.at(0, 0, 96 * inch, 12 * inch)]
  project.redesign(0, each(design(97, 12), design(30, 12, :width)))
  expect project.rects().is_empty()
}

test "removing a part doesn't change the others' labels" {
  var project = project_of([design(1, 1), design(2, 2), design(3, 3)])
  project.remove_part(1)
  project.add_parts(design(4, 4), 2)
  expect project.parts.map(part => part.label).join(" ") == "A C B D"
}

// Where a part belongs on a sheet of 18 by 14, by trying every place and every cut.
fn rightful_spot(others: [Outline], part: Size, wanted: Design, blade: Kerf) -> (Spot, Landing) {
  var places = List<(Spot, Outline)>()
  for is_turned in [false, true] {
    if wanted.grain == (if is_turned { Grain.length } else { Grain.width }) { continue }
    (along, across) = if is_turned {
      (wanted.width, wanted.length)
    } else {
      (wanted.length, wanted.width)
    }

    for y in 0..=14 - across {
      for x in 0..=18 - along {
        places.push(
          (Spot { sheet: 0, x, y, is_turned }, Outline { part, rect: Rect.at(x, y, along, across) })
        )
      }
    }
  }

  free = places.filter(((_, place)) => others.all(other => other.rect.clears(place.rect, blade)))
  if free.first_where(((_, place)) => can_be_cut(others + [place], blade)) is some((spot, _)) {
    return (spot, :can_be_cut)
  }

  if free.first() is some((spot, _)) { (spot, :only_free) } else { (places[0].0, :no_room) }
}

test "each part lands where trying every place says it should, and no other moves" (
  seed: u64,
  blade: Kerf,
) {
  var rng = random.new(seed), project = Project.new("box", Saw { kerf: blade, min_leftover: 1 })
  project.add_sheet(Board { material: "birch", length: 18, width: 14 })
  for part in 0..10 {
    wanted = Design {
      name: "side",
      length: 1 + rng.below(9),
      width: 1 + rng.below(6),
      grain: Grain.all[rng.below(3)],
      material: "birch",
    }

    (spot, landing) = rightful_spot(project.outlines(0), part, wanted, blade)
    project.add_parts(wanted, 1)
    before = copy project.parts
    expect project.place(part, 0) == landing
    expect project.parts == before[..part] + [Part { ..before[part], spot }]
    if rng.below(4) == 0 { project.slide(part, Direction.all[rng.below(4)], :jump) }
  }
}
