// Where Enter and f put a part on a sheet.
part of project

// What kind of place a part was given.
pub type Landing = can_be_cut | only_free | no_room

// The part may lie there, and no group of the sheet's parts would then block the saw.
spec fn could_be_cut_at(project: Project, part: Size, sheet: Size, spot: Spot) -> Bool {
  design = project.parts[part].design
  design.allows(spot.is_turned)
    and design.fits(spot, project.sheets[sheet].board)
    and can_join(
      Outline { part, rect: design.rect(spot) },
      project.neighbors(part, sheet),
      project.saw.kerf,
    )
}

// Unturned is better than turned, then higher is better, and then farther left.
spec fn is_as_good(chosen: Spot, other: Spot) -> Bool {
  if chosen.is_turned != other.is_turned { return other.is_turned }
  chosen.y < other.y or (chosen.y == other.y and chosen.x <= other.x)
}

// Puts a part in the first place at which its sheet can be cut, or else in the first that's free.
// Either way it's turned only if that's needed and its grain allows. If there's no room, it goes in
// the corner on top of the others.
pub fn Project.place(edit self, part: Size, sheet: Size) -> Landing {
  spec was = old self
  claim if succeeds {
    @parts[part].is_on(sheet)
      and @parts
        == was.parts.with_item_at(part, Part { ..was.parts[part], spot: @parts[part].spot })
  }

  // It's refused only if the sheet is of another material, a cut sheet would change, or the part
  // doesn't fit even on a bare one.
  claim if fails {
    not was.sheets[sheet].board.is_made_of(was.parts[part].design.material)
      or was.sheets[sheet].is_cut()
      or (was.parts[part].spot is some(from) and was.sheets[from.sheet].is_cut())
      or every spot: Spot {
        not (was.parts[part].design.allows(spot.is_turned)
          and was.parts[part].design.fits(spot, was.sheets[sheet].board))
      }
  }

  // **It never blocks the saw when the part has a place on that sheet that wouldn't.**
  claim if succeeds and result is :can_be_cut {
    has_no_knot(@outlines(sheet), @saw_for(sheet).kerf)
  }

  claim if succeeds and result is not :can_be_cut {
    every spot: Spot { not could_be_cut_at(was, part, sheet, spot) }
  }

  // Of those places it takes the highest and then the leftmost, and a turned one only if it must.
  claim if succeeds and @parts[part].spot is some(chosen) {
    every spot: Spot {
      if could_be_cut_at(was, part, sheet, spot) { is_as_good(chosen, spot) }
    }
  }

  (design, board) = (@parts[part].design, @sheets[sheet].board)
  if not board.is_made_of(design.material) {
    fail Refusal.other_material(design.material, board.material)
  }

  corners = [false, true]
    .map(is_turned => Spot { sheet, x: 0, y: 0, is_turned })
    .filter(spot => design.allows(spot.is_turned) and design.fits(spot, board))
  fallback = corners.first() else fail Refusal.too_big

  if @spot_for_cutting(part, sheet) is some(spot) {
    @put(part, spot)
    prove every outline in @outlines(sheet) {
      (
        was.neighbors(part, sheet) + [Outline { part, rect: was.parts[part].design.rect(spot) }]
      ).has(outline)
    }

    return :can_be_cut
  }

  around = @surroundings(part, sheet)
  for corner in corners {
    (along, across) = design.extent(corner.is_turned)
    room = around.first_room(along, across) else continue
    @put(part, Spot { ..corner, x: room.x.start, y: room.y.start })
    return :only_free
  }

  @put(part, fallback)
  :no_room
}

// The sheet is uncut and of the part's material, and has a place for it that can be cut.
pub spec fn can_take(project: Project, part: Size, sheet: Size) -> Bool {
  not project.sheets[sheet].is_cut()
    and project.sheets[sheet].board.is_made_of(project.parts[part].design.material)
    and any spot: Spot { could_be_cut_at(project, part, sheet, spot) }
}

// Puts an unplaced part where `place` would, but only if the sheet can then be cut. Returns whether
// it did.
pub fn Project.place_for_cutting(edit self, part: Size, sheet: Size) -> Bool {
  require part < @parts.size and @parts[part].spot is none and sheet < @sheets.size

  spec was = old self
  claim result == can_take(was, part, sheet)
  claim if not result { self == was }
  claim if result {
    @parts[part].is_on(sheet)
      and @parts
        == was.parts.with_item_at(part, Part { ..was.parts[part], spot: @parts[part].spot })
      and has_no_knot(@outlines(sheet), @saw.kerf)
  }

  // It's the place that `place` chooses.
  claim if @parts[part].spot is some(chosen) {
    every spot: Spot {
      if could_be_cut_at(was, part, sheet, spot) { is_as_good(chosen, spot) }
    }
  }

  // A bare sheet takes any part that it can hold.
  claim if not was.sheets[sheet].is_cut() and every other in was.parts { not other.is_on(sheet) } {
    result == was.sheets[sheet].board.can_hold(was.parts[part].design)
  }

  if @sheets[sheet].is_cut() or not @sheets[sheet].board.can_hold(@parts[part].design) {
    return false
  }

  spot = @spot_for_cutting(part, sheet) else return false
  @parts[part].spot = spot
  true
}

fn Project.spot_for_cutting(self, part: Size, sheet: Size) -> Spot? {
  claim if result is some(chosen) {
    chosen.sheet == sheet and could_be_cut_at(self, part, sheet, chosen)
  }

  claim every spot: Spot {
    if could_be_cut_at(self, part, sheet, spot) {
      result is some(chosen) and is_as_good(chosen, spot)
    }
  }

  (design, others) = (@parts[part].design, @neighbors(part, sheet))
  for is_turned in [false, true] {
    if not design.allows(is_turned) { continue }
    (length, width) = design.extent(is_turned)
    newcomer = Newcomer { part, length, width }
    place =
      placing.first_place(@sheets[sheet].board.rect(), others, newcomer, @saw.kerf) else continue
    return Spot { sheet, x: place.rect.x.start, y: place.rect.y.start, is_turned }
  }

  none
}
