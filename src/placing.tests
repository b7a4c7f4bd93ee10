import ./layouts { Kerf, can_be_cut, outlines, pinwheel, scatter, small_sheet }

test "a part passes over the place that would close a pinwheel" {
  (three_arms, last_arm) =
    (outlines(pinwheel(0, 0)[..3]), Newcomer { part: 3, length: 2, width: 5 })
  expect first_place(Rect.at(0, 0, 8, 8), three_arms, last_arm, 1) is none
  expect first_place(Rect.at(0, 0, 8, 14), three_arms, last_arm, 1)?.rect == Rect.at(0, 6, 2, 5)
}

test "a sheet that's already blocked has no place" {
  tile = Newcomer { part: 4, length: 1, width: 1 }
  expect first_place(small_sheet, outlines(pinwheel(0, 0)), tile, 1) is none
}

type Side = Int where 1 <= it <= 9

// Scattered parts, less those that would block the saw.
fn uncrossed(seed: u64, kerf: Kerf) -> List<Outline> {
  var kept = List<Outline>()
  for part in scatter(seed, kerf) {
    if can_be_cut(kept + [part], kerf) { kept.push(part) }
  }

  outlines(kept.map(part => part.rect))
}

// Returns each place that's a blade's width from the other parts, from the top left.
fn free_places(others: [Outline], newcomer: Newcomer, kerf: Kerf) -> List<Outline> {
  var places = List<Outline>()
  for y in 0..=14 - newcomer.width {
    for x in 0..=18 - newcomer.length {
      places.push(Outline {
        part: newcomer.part,
        rect: Rect.at(x, y, newcomer.length, newcomer.width),
      })
    }
  }

  places.filter(place => others.all(other => other.rect.clears(place.rect, kerf)))
}

test "the first place is the one that trying every place and every cut finds" (
  seed: u64,
  kerf: Kerf,
  length: Side,
  width: Side,
) {
  others = uncrossed(seed, kerf)
  newcomer = Newcomer { part: others.size, length, width }
  expected =
    free_places(others, newcomer, kerf).first_where(place => can_be_cut(others + [place], kerf))
  expect first_place(small_sheet, others, newcomer, kerf) == expected
}

test "in the scattered layouts, the first free place often can't be cut" {
  var passed_over = 0, hopeless = 0
  for seed in 0..1500 {
    others = uncrossed(u64(seed), 1)
    newcomer = Newcomer { part: others.size, length: 1 + seed % 4, width: 1 + seed % 3 }
    free = free_places(others, newcomer, 1)
    expected = free.first_where(place => can_be_cut(others + [place], 1))
    expect first_place(small_sheet, others, newcomer, 1) == expected
    if expected == free.first() { continue }
    if expected is none { hopeless += 1 } else { passed_over += 1 }
  }

  expect passed_over >= 10 and hopeless >= 10
}
