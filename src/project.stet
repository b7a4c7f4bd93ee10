// A project: the parts to make, the sheets to make them from, and where each part lies.
part project_parts, project_sheets, project_v1

import json { Json }
import ./bench { Outline, are_distinct, area, area_of_parts }
import ./geometry { Position, Rect }
import ./knots { are_to_blame, has_no_knot, is_knot }
import ./measure { Length, Units, inch, millimeter }
import ./placing { Newcomer, can_join }
import ./planner { Order, Plan, Saw }
import ./refusal { Refusal }
import ./snap { Direction, Stride, Surroundings }

pub type Project {
  pub name: Text,
  pub saw: Saw,
  pub readonly parts: List<Part> = [],
  pub readonly sheets: List<Sheet> = [],
}
  // **A part with a required grain direction is never turned across the grain.**
  claim every part in @parts {
    if part.spot is some(spot) { part.design.allows(spot.is_turned) }
  },
    "a part is turned across its grain"
  // No part hangs over the edge of its sheet.
  claim every part in @parts {
    if part.spot is some(spot) {
      spot.sheet < @sheets.size and part.design.fits(spot, @sheets[spot.sheet].board)
    }
  },
    "a part is off its sheet"
  // **A part only ever lies on a sheet of its own material.**
  claim every part in @parts {
    if part.spot is some(spot) and @sheets.get(spot.sheet) is some(sheet) {
      sheet.board.is_made_of(part.design.material)
    }
  },
    "a part is on a sheet of another material"
  // The steps name parts by their labels, so no two have the same one.
  // allow(slow-guard): a project of 5,000 parts is read in about 10 ms.
  claim labels_differ(@parts), "two parts have the same letter"
  // A sheet that has been cut stays in the project, and stays cut.
  claim every method except [mark_cut] {
    @sheets.filter(sheet => sheet.is_cut()) == (old @sheets).filter(sheet => sheet.is_cut())
  }
  // **Nor do its parts, its saw or its order of cuts change.** Removing a sheet renumbers the
  // others, so that has a claim of its own.
  claim every method except [remove_sheet] {
    every at, sheet in old @sheets {
      if sheet.is_cut() {
        @sheets.get(at) == sheet
          and @parts.filter(part => part.is_on(at)) == (old @parts).filter(part => part.is_on(at))
      }
    }
  }
  // **A part keeps the label and the design that were entered, however it's moved.**
  claim every method except [redesign, remove_part] {
    every at, part in old @parts {
      at < @parts.size and @parts[at].label == part.label and @parts[at].design == part.design
    }
  }

pub Project is Json {
  version = 2

  fn upgrade(take old: ProjectV1) -> Project {
    parts = old.parts.map(part => part.upgraded(old.sheets))
    Project { name: old.name, saw: old.saw, parts, sheets: old.sheets }
  }
}

pub fn Project.new(name: Str, saw: Saw) -> Project { Project { name, saw } }

// It has the original's parts in their places, its saw, and its sheets with their orders of cuts.
// None of those is cut or from the rack.
pub spec fn is_copy_of(duplicate: Project, original: Project) -> Bool {
  duplicate.parts == original.parts
    and duplicate.saw == original.saw
    and duplicate.sheets.size == original.sheets.size
    and every at, sheet in duplicate.sheets {
      sheet.board == original.sheets[at].board
        and sheet.order == original.sheets[at].order
        and sheet.cut_with is none
        and not sheet.is_from_rack
    }
}

// Returns the same parts and layout, to build again from new sheets. A leftover can be used only
// once, so even a sheet that came from the rack becomes a new one of its size.
pub fn Project.duplicate(self, name: Str) -> Project {
  claim is_copy_of(result, self) and result.name == name

  sheets = @sheets.map(sheet => Sheet {
    board: sheet.board,
    stands_for: if sheet.is_stock_size() { none } else { :leftover },
    order: sheet.order,
  })

  Project { name, saw: @saw, parts: @parts, sheets }
}

// Returns the parts on a sheet, as they're drawn and cut.
pub fn Project.outlines(self, sheet: Size) -> List<Outline> {
  require sheet < @sheets.size

  // **What's cut has the size and the grain that were entered.**
  claim every outline in result {
    outline.part < @parts.size
      and @parts[outline.part].spot is some(spot)
      and (spot.sheet, spot.x, spot.y) == (sheet, outline.rect.x.start, outline.rect.y.start)
      and outline.rect == @parts[outline.part].design.rect(spot)
      and is_true_to(outline.rect, @parts[outline.part].design)
      and @sheets[sheet].board.rect().holds(outline.rect)
  }

  claim every at in 0..@parts.size {
    if @parts[at].spot is some(spot) and spot.sheet == sheet {
      any outline in result { outline.part == at }
    }
  }

  claim are_distinct(result)

  var outlines = List<Outline>()
  for at, part in @parts {
    if part.spot is some(spot) and spot.sheet == sheet {
      outlines.push(Outline { part: at, rect: part.design.rect(spot) })
    }
  }

  outlines
}

pub fn Project.unplaced(self) -> List<Part> { @parts.filter(part => part.spot is none) }

pub fn Project.saw_for(self, sheet: Size) -> Saw { @sheets[sheet].cut_with else @saw }

pub fn Project.plan(self, sheet: Size) -> Plan {
  require sheet < @sheets.size

  claim terminates
  claim if result is :cuts(done) {
    done.sheet == @sheets[sheet].board.rect()
      and done.parts == @outlines(sheet)
      and done.kerf == (@sheets[sheet].cut_with else @saw).kerf
  }

  // **The cuts free every part on the sheet, at the size and with the grain that were entered.**
  claim if result is :cuts(done) {
    every at, part in @parts {
      if part.spot is some(spot) and spot.sheet == sheet {
        any piece in done.pieces {
          piece.parts is [only] and only.part == at and is_true_to(piece.rect, part.design)
        }
      }
    }
  }

  // **They start from the whole board, and account for all of it.**
  spec board = @sheets[sheet].board
  claim if result is :cuts(done) {
    done.sheet.x.size() == board.length
      and done.sheet.y.size() == board.width
      and (every piece in done.pieces { planner.is_finished(piece) })
      and area_of_parts(done.parts)
          + done.pieces.sum(piece => if piece.parts.is_empty() { area(piece.rect) } else { 0 })
          + done.steps.sum(step => area(step.blade))
        == board.length * board.width
  }

  claim if result is :blocked(knots) {
    are_to_blame(knots, @outlines(sheet), (@sheets[sheet].cut_with else @saw).kerf)
  }

  // So a sheet with no knot always has its cuts.
  claim if has_no_knot(@outlines(sheet), @saw_for(sheet).kerf) { result is :cuts(_) }
  claim if is_cuttable(@parts, sheet, @saw_for(sheet).kerf) { result is :cuts(_) }

  planner.plan(@sheets[sheet].board.rect(), @outlines(sheet), @saw_for(sheet), @sheets[sheet].order)
}

pub fn Project.add_parts(edit self, design: Design, count: Size) {
  claim @parts.size == (old @parts).size + count and (old @parts).is_prefix_of(@parts)
  claim every part in @parts[(old @parts).size..] { part.design == design and part.spot is none }

  var used = Set.of(@parts.map(part => part.label))
  wanted = @parts.size + count
  var number = 0
  while @parts.size < wanted {
    label = letters(number)
    if not used.has(label) { @parts.push(Part { label, design }) }
    used.add(label)
    number += 1
  }
}

// The part keeps its place only if its new size, grain and material still suit it.
pub fn Project.redesign(edit self, part: Size, design: Design) {
  claim if succeeds {
    @parts == (old @parts).with_item_at(part, Part {
      label: (old @parts)[part].label,
      design,
      spot: @parts[part].spot,
    })
  }

  claim if fails { @parts == old @parts }

  @check_movable(part)
  var changed = Part { label: @parts[part].label, design }
  if @parts[part].spot is some(spot)
      and design.allows(spot.is_turned)
      and design.fits(spot, @sheets[spot.sheet].board)
      and @sheets[spot.sheet].board.is_made_of(design.material) {
    changed.spot = spot
  }

  @parts[part] = changed
}

pub fn Project.remove_part(edit self, part: Size) {
  claim @parts == if succeeds { (old @parts).without(part) } else { old @parts }

  @check_movable(part)
  @parts.remove(part)
}

pub fn Project.add_sheet(edit self, board: Board, is_from_rack: Bool = false) {
  @sheets.push(Sheet { board, is_from_rack })
}

// The sheet's parts stay in the project, with no place.
pub fn Project.remove_sheet(edit self, sheet: Size) -> Sheet {
  // The parts on other sheets stay where they are.
  claim if succeeds {
    @sheets == (old @sheets).without(sheet)
      and @parts.size == (old @parts).size
      and every at, part in old @parts {
        @parts[at].spot == match part.spot {
          some(spot) if spot.sheet < sheet => spot
          some(spot) if spot.sheet > sheet => Spot { ..spot, sheet: spot.sheet - 1 }
          else => none
        }
      }
  }

  claim if fails { self == old self }

  @check_uncut(sheet)
  @parts = @parts.map(part => Part { ..part, spot: spot_without(part.spot, sheet) })
  @sheets.remove(sheet)
}

fn spot_without(place: Spot?, removed_sheet: Size) -> Spot? {
  spot = try place
  if spot.sheet == removed_sheet { return none }
  if spot.sheet < removed_sheet { spot } else { Spot { ..spot, sheet: spot.sheet - 1 } }
}

pub fn Project.mark_cut(edit self, sheet: Size) {
  @check_uncut(sheet)
  @sheets[sheet].cut_with = @saw
}

fn Project.check_uncut(self, sheet: Size) {
  if @sheets[sheet].is_cut() { fail Refusal.already_cut }
}

fn Project.check_movable(self, part: Size) {
  if @parts[part].spot is some(spot) { @check_uncut(spot.sheet) }
}

pub fn Project.change_order(edit self, sheet: Size) {
  @check_uncut(sheet)
  @sheets[sheet].order = @sheets[sheet].order.next()
}

// What kind of place a part was given.
pub type Landing = can_be_cut | only_free | no_room

// The part may lie there, and no group of the sheet's parts would then block the saw.
spec fn could_be_cut_at(project: Project, part: Size, sheet: Size, spot: Spot) -> Bool {
  design = project.parts[part].design
  design.allows(spot.is_turned)
    and design.fits(spot, project.sheets[sheet].board)
    and can_join(
      Outline { part, rect: design.rect(spot) },
      project.neighbors(part, sheet),
      project.saw.kerf,
    )
}

// Unturned is better than turned, then higher is better, and then farther left.
spec fn is_as_good(chosen: Spot, other: Spot) -> Bool {
  if chosen.is_turned != other.is_turned { return other.is_turned }
  chosen.y < other.y or (chosen.y == other.y and chosen.x <= other.x)
}

// Puts a part in the first place at which its sheet can be cut, or else in the first that's free.
// Either way it's turned only if that's needed and its grain allows. If there's no room, it goes in
// the corner on top of the others.
pub fn Project.place(edit self, part: Size, sheet: Size) -> Landing {
  spec was = old self
  claim if succeeds {
    @parts[part].is_on(sheet)
      and @parts
        == was.parts.with_item_at(part, Part { ..was.parts[part], spot: @parts[part].spot })
  }

  // It's refused only if the sheet is of another material, a cut sheet would change, or the part
  // doesn't fit even on a bare one.
  claim if fails {
    not was.sheets[sheet].board.is_made_of(was.parts[part].design.material)
      or was.sheets[sheet].is_cut()
      or (was.parts[part].spot is some(from) and was.sheets[from.sheet].is_cut())
      or every spot: Spot {
        not (was.parts[part].design.allows(spot.is_turned)
          and was.parts[part].design.fits(spot, was.sheets[sheet].board))
      }
  }

  // **It never blocks the saw when the part has a place on that sheet that wouldn't.**
  claim if succeeds and result is :can_be_cut {
    has_no_knot(@outlines(sheet), @saw_for(sheet).kerf)
  }

  claim if succeeds and result is not :can_be_cut {
    every spot: Spot { not could_be_cut_at(was, part, sheet, spot) }
  }

  // Of those places it takes the highest and then the leftmost, and a turned one only if it must.
  claim if succeeds and @parts[part].spot is some(chosen) {
    every spot: Spot {
      if could_be_cut_at(was, part, sheet, spot) { is_as_good(chosen, spot) }
    }
  }

  (design, board) = (@parts[part].design, @sheets[sheet].board)
  if not board.is_made_of(design.material) {
    fail Refusal.other_material(design.material, board.material)
  }

  corners = [false, true]
    .map(is_turned => Spot { sheet, x: 0, y: 0, is_turned })
    .filter(spot => design.allows(spot.is_turned) and design.fits(spot, board))
  fallback = corners.first() else fail Refusal.too_big

  if @spot_for_cutting(part, sheet) is some(spot) {
    @put(part, spot)
    prove every outline in @outlines(sheet) {
      (
        was.neighbors(part, sheet) + [Outline { part, rect: was.parts[part].design.rect(spot) }]
      ).has(outline)
    }

    prove has_no_knot(@outlines(sheet), @saw.kerf)
    return :can_be_cut
  }

  around = @surroundings(part, sheet)
  for corner in corners {
    (along, across) = design.extent(corner.is_turned)
    room = around.first_room(along, across) else continue
    @put(part, Spot { ..corner, x: room.x.start, y: room.y.start })
    return :only_free
  }

  @put(part, fallback)
  :no_room
}

// The outline is that of a part on this sheet.
spec fn lies_on(parts: [Part], sheet: Int, outline: Outline) -> Bool {
  parts.get(outline.part) is some(part)
    and part.spot is some(spot)
    and (spot.sheet, spot.x, spot.y) == (sheet, outline.rect.x.start, outline.rect.y.start)
    and (outline.rect.x.size(), outline.rect.y.size()) == part.design.extent(spot.is_turned)
}

// No group of the parts on this sheet blocks the saw.
pub spec fn is_cuttable(parts: [Part], sheet: Int, kerf: Int) -> Bool {
  every group: List<Outline> {
    not (is_knot(group, kerf) and every outline in group { lies_on(parts, sheet, outline) })
  }
}

// The sheet is uncut and of the part's material, and has a place for it that can be cut.
pub spec fn can_take(project: Project, part: Size, sheet: Size) -> Bool {
  not project.sheets[sheet].is_cut()
    and project.sheets[sheet].board.is_made_of(project.parts[part].design.material)
    and any spot: Spot { could_be_cut_at(project, part, sheet, spot) }
}

// Puts an unplaced part where `place` would, but only if the sheet can then be cut. Returns whether
// it did.
pub fn Project.place_for_cutting(edit self, part: Size, sheet: Size) -> Bool {
  require part < @parts.size and @parts[part].spot is none and sheet < @sheets.size

  spec was = old self
  claim result == can_take(was, part, sheet)
  claim if not result { self == was }
  claim if result {
    @parts[part].is_on(sheet)
      and @parts
        == was.parts.with_item_at(part, Part { ..was.parts[part], spot: @parts[part].spot })
      and is_cuttable(@parts, sheet, @saw.kerf)
  }

  // It's the place that `place` chooses.
  claim if @parts[part].spot is some(chosen) {
    every spot: Spot {
      if could_be_cut_at(was, part, sheet, spot) { is_as_good(chosen, spot) }
    }
  }

  // A bare sheet takes any part that it can hold.
  claim if not was.sheets[sheet].is_cut() and every other in was.parts { not other.is_on(sheet) } {
    result == was.sheets[sheet].board.can_hold(was.parts[part].design)
  }

  if @sheets[sheet].is_cut() or not @sheets[sheet].board.can_hold(@parts[part].design) {
    return false
  }

  spot = @spot_for_cutting(part, sheet) else return false
  @parts[part].spot = spot
  true
}

fn Project.spot_for_cutting(self, part: Size, sheet: Size) -> Spot? {
  claim if result is some(chosen) {
    chosen.sheet == sheet and could_be_cut_at(self, part, sheet, chosen)
  }

  claim every spot: Spot {
    if could_be_cut_at(self, part, sheet, spot) {
      result is some(chosen) and is_as_good(chosen, spot)
    }
  }

  (design, others) = (@parts[part].design, @neighbors(part, sheet))
  for is_turned in [false, true] {
    if not design.allows(is_turned) { continue }
    (length, width) = design.extent(is_turned)
    newcomer = Newcomer { part, length, width }
    place =
      placing.first_place(@sheets[sheet].board.rect(), others, newcomer, @saw.kerf) else continue
    return Spot { sheet, x: place.rect.x.start, y: place.rect.y.start, is_turned }
  }

  none
}

pub fn Project.slide(edit self, part: Size, direction: Direction, stride: Stride) {
  spot = @parts[part].spot else fail Refusal.not_placed
  rect = @surroundings(part, spot.sheet).slide(@parts[part].design.rect(spot), direction, stride)
  @put(part, Spot { ..spot, x: rect.x.start, y: rect.y.start })
}

// Turns a part about its top left corner, and pushes it back if that takes it over an edge.
pub fn Project.turn(edit self, part: Size) {
  spot = @parts[part].spot else fail Refusal.not_placed
  (design, board) = (@parts[part].design, @sheets[spot.sheet].board)
  if not design.allows(not spot.is_turned) { fail Refusal.across_grain }
  (along, across) = design.extent(not spot.is_turned)
  x = Position.of(min(spot.x, board.length - along)) else fail Refusal.too_big
  y = Position.of(min(spot.y, board.width - across)) else fail Refusal.too_big
  @put(part, Spot { sheet: spot.sheet, x, y, is_turned: not spot.is_turned })
}

// Takes a part off its sheet.
pub fn Project.lift(edit self, part: Size) {
  @check_movable(part)
  @parts[part].spot = none
}

fn Project.put(edit self, part: Size, spot: Spot) {
  proved require part < @parts.size and spot.sheet < @sheets.size
  proved require @parts[part].design.allows(spot.is_turned)
  proved require @parts[part].design.fits(spot, @sheets[spot.sheet].board)
  proved require @sheets[spot.sheet].board.is_made_of(@parts[part].design.material)

  @check_movable(part)
  @check_uncut(spot.sheet)
  @parts[part].spot = spot
}

// Returns the parts on a sheet, apart from this one.
fn Project.neighbors(self, part: Size, sheet: Size) -> List<Outline> {
  @outlines(sheet).filter(other => other.part != part)
}

fn Project.surroundings(self, part: Size, sheet: Size) -> Surroundings {
  Surroundings {
    sheet: @sheets[sheet].board.rect(),
    others: @neighbors(part, sheet).map(other => other.rect),
    kerf: @saw.kerf,
  }
}
