// Finds the parts that make a layout impossible to cut. A *knot* is a group of parts that no
// straight cut can divide, such as four in a pinwheel, or two that are closer than the blade is
// wide.
//
// Taking parts away never spoils a cut, so any cut that divides a group is as good as any other,
// and nothing here has to backtrack.
import ./bench { Outline, are_distinct }
import ./geometry { Axis, Position }
import ./measure { Length }

pub type Knot = List<Outline>

// A blade that starts at `at` misses all of the parts, and has some on each side.
pub spec fn divides(parts: [Outline], axis: Axis, at: Int, kerf: Int) -> Bool {
  (every part in parts {
    part.rect.span(axis).end <= at or at + kerf <= part.rect.span(axis).start
  })
    and (any part in parts { part.rect.span(axis).end <= at })
    and any part in parts { at + kerf <= part.rect.span(axis).start }
}

// The parts have to be distinct, or any part and itself would count as a knot.
pub spec fn is_knot(parts: [Outline], kerf: Int) -> Bool {
  parts.size >= 2 and are_distinct(parts) and every at: Int {
    not divides(parts, :x, at, kerf) and not divides(parts, :y, at, kerf)
  }
}

pub spec fn is_knot_among(knot: [Outline], parts: [Outline], kerf: Int) -> Bool {
  is_knot(knot, kerf) and every part in knot { parts.has(part) }
}

// Every group of these parts can be divided, so they can all be cut apart.
pub spec fn has_no_knot(parts: [Outline], kerf: Int) -> Bool {
  every group: List<Outline> { not is_knot_among(group, parts, kerf) }
}

// Without this part, the others would have no knot.
spec fn is_needed(part: Outline, parts: [Outline], kerf: Int) -> Bool {
  every group: List<Outline> {
    if is_knot_among(group, parts, kerf) { group.has(part) }
  }
}

spec fn is_tight(knot: [Outline], kerf: Int) -> Bool {
  every part in knot { is_needed(part, knot, kerf) }
}

// Every knot among the parts has a part in one of these, so the other parts could be cut.
spec fn covers_every_knot(found: [Knot], parts: [Outline], kerf: Int) -> Bool {
  every group: List<Outline> {
    if is_knot_among(group, parts, kerf) {
      any part in group {
        any knot in found { knot.has(part) }
      }
    }
  }
}

// Each group really blocks the saw, and needs all of its parts to do so. Nothing else blocks it.
pub spec fn are_to_blame(found: [Knot], parts: [Outline], kerf: Int) -> Bool {
  found.size > 0
    and (every knot in found { is_knot_among(knot, parts, kerf) and is_tight(knot, kerf) })
    and covers_every_knot(found, parts, kerf)
}

// Returns the first place along the axis where a blade can start and divide the parts.
pub fn first_gap(parts: [Outline], axis: Axis, kerf: Length) -> Position? {
  claim match result {
    some(at) => divides(parts, axis, at, kerf) and every other: Int {
      if divides(parts, axis, other, kerf) { at <= other }
    }
    none => every at: Int { not divides(parts, axis, at, kerf) }
  }

  sorted = parts.sorted_by(part => part.rect.span(axis).start)
  first = try sorted.first()
  var reach = first.rect.span(axis).end
  for done, part in sorted {
    invariant every i in 0..done { sorted[i].rect.span(axis).end <= reach }
    invariant first.rect.span(axis).end <= reach

    // No gap has been passed over, so the one that's found is the first.
    invariant every at: Int {
      if divides(parts, axis, at, kerf) { reach <= at }
    }

    span = part.rect.span(axis)
    if reach + kerf <= span.start { return reach }
    reach = max(reach, span.end)
  }

  none
}

// Returns some knot among the parts, or none if they can all be cut apart.
pub fn find(parts: [Outline], kerf: Length) -> Knot? {
  proved require are_distinct(parts)

  claim if result is some(knot) { is_knot_among(knot, parts, kerf) }
  claim if result is none { has_no_knot(parts, kerf) }
  claim terminates

  var groups: List<List<Outline>> = [parts]
  while groups.pop() is some(group) {
    invariant every waiting in groups {
      are_distinct(waiting) and every part in waiting { parts.has(part) }
    }

    invariant every knot: List<Outline> {
      if is_knot_among(knot, parts, kerf) {
        any waiting in groups { is_knot_among(knot, waiting, kerf) }
      }
    }

    // A group is dropped, or else split into two that aren't empty.
    decreases groups.sum(waiting => max(2 * waiting.size - 1, 1))

    if group.size < 2 { continue }
    (axis, at) = if first_gap(group, :y, kerf) is some(y) {
      (Axis.y, y)
    } else {
      (Axis.x, first_gap(group, :x, kerf) else return group)
    }

    proof knots_stay_whole(group, axis, at, kerf)
    proof both_sides_shrink(group, axis, at, kerf)
    groups.push(group.filter(part => part.rect.span(axis).end <= at))
    groups.push(group.filter(part => part.rect.span(axis).end > at))
  }

  none
}

proof fn knots_stay_whole(parts: [Outline], axis: Axis, at: Int, kerf: Int) {
  require kerf > 0 and divides(parts, axis, at, kerf)

  claim every knot: List<Outline> {
    if is_knot_among(knot, parts, kerf) {
      is_knot_among(knot, parts.filter(part => part.rect.span(axis).end <= at), kerf)
        or is_knot_among(knot, parts.filter(part => part.rect.span(axis).end > at), kerf)
    }
  } by {
    prove if is_knot(knot, kerf) { not divides(knot, axis, at, kerf) }
  }
}

proof fn both_sides_shrink(parts: [Outline], axis: Axis, at: Int, kerf: Int) {
  require kerf > 0 and divides(parts, axis, at, kerf)

  spec near = parts.filter(part => part.rect.span(axis).end <= at)
  spec far = parts.filter(part => part.rect.span(axis).end > at)
  claim near.size > 0 and far.size > 0 and near.size + far.size == parts.size
}

// Narrows a knot down until every part that's left is needed to block the saw.
fn tighten(knot: [Outline], kerf: Length) -> Knot {
  proved require is_knot(knot, kerf)

  claim is_knot_among(result, knot, kerf) and is_tight(result, kerf)

  // Two parts that are too close are the plainest thing to report, and the quickest to find.
  for at, first in knot {
    if knot[..at].first_where(other => not other.rect.clears(first.rect, kerf)) is some(second) {
      return [second, first]
    }
  }

  // Leaving out many parts at once is only for speed. The last round tries each by itself.
  var tight: Knot = knot, batch = knot.size
  while batch > 1 {
    invariant batch > 1 or is_tight(tight, kerf)

    batch = batch.ceil_div(2)
    tight = without_bystanders(tight, batch, kerf)
  }

  tight
}

// Leaves out each batch of parts in turn, if what remains still holds a knot.
fn without_bystanders(knot: [Outline], batch: Size, kerf: Length) -> Knot {
  require batch > 0
  proved require is_knot(knot, kerf)

  claim is_knot_among(result, knot, kerf)
  claim if batch == 1 { is_tight(result, kerf) }

  var tight: Knot = knot
  for round in 0..knot.size.ceil_div(batch) {
    invariant if batch == 1 {
      every part in knot[..round] {
        if tight.has(part) { is_needed(part, tight, kerf) }
      }
    }

    suspects = knot[round * batch..].first_items(batch)
    others = tight.filter(part => not suspects.has(part))
    if others.size < tight.size and find(others, kerf) is some(smaller) { tight = smaller }
  }

  tight
}

// Starting from one knot, returns enough tight ones that the other parts could be cut.
pub fn find_all(known: [Outline], parts: [Outline], kerf: Length) -> List<Knot> {
  proved require are_distinct(parts) and is_knot_among(known, parts, kerf)

  claim are_to_blame(result, parts, kerf)
  claim terminates

  var knots = List<Knot>(), rest: List<Outline> = parts, loose: Knot = known
  loop {
    invariant is_knot_among(loose, parts, kerf)

    // `rest` is the parts that haven't been blamed yet.
    invariant are_distinct(rest) and every part in rest { parts.has(part) }
    invariant every part in parts {
      rest.has(part) or any knot in knots { knot.has(part) }
    }

    // Each knot is found among them, so there are fewer each time.
    invariant every part in loose { rest.has(part) }
    decreases rest.size

    knot = tighten(loose, kerf)
    prove rest.has(knot[0])
    rest.retain(part => not knot.has(part))
    knots.push(knot)
    loose = find(rest, kerf) else return knots
  }
}
