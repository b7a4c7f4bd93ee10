// A project: the parts to make, the sheets to make them from, and where each part lies.
part project_copying, project_parts, project_placing, project_sheets, project_v1

import json { Json }
import ./bench { Outline, are_distinct, area, area_of_parts }
import ./geometry { Position, Rect }
import ./knots { are_to_blame, has_no_knot }
import ./measure { Length, Units, inch, millimeter }
import ./placing { Newcomer, can_join }
import ./planner { Order, Plan, Saw }
import ./refusal { Refusal }
import ./snap { Direction, Stride, Surroundings }

pub type Project {
  pub name: Text,
  pub saw: Saw,
  pub readonly parts: List<Part> = [],
  pub readonly sheets: List<Sheet> = [],
}
  // **A part with a required grain direction is never turned across the grain.**
  claim every part in @parts {
    if part.spot is some(spot) { part.design.allows(spot.is_turned) }
  },
    "a part is turned across its grain"
  // No part hangs over the edge of its sheet.
  claim every part in @parts {
    if part.spot is some(spot) {
      spot.sheet < @sheets.size and part.design.fits(spot, @sheets[spot.sheet].board)
    }
  },
    "a part is off its sheet"
  // **A part only ever lies on a sheet of its own material.**
  claim every part in @parts {
    if part.spot is some(spot) and @sheets.get(spot.sheet) is some(sheet) {
      sheet.board.is_made_of(part.design.material)
    }
  },
    "a part is on a sheet of another material"
  // The steps name parts by their labels, so no two have the same one.
  // allow(slow-guard): a project of 5,000 parts is read in about 10 ms.
  claim labels_differ(@parts), "two parts have the same letter"
  // A sheet that has been cut stays in the project, and stays cut.
  claim every method except [mark_cut] {
    @sheets.filter(sheet => sheet.is_cut()) == (old @sheets).filter(sheet => sheet.is_cut())
  }
  // **Nor do its parts, its saw or its order of cuts change.** Removing a sheet renumbers the
  // others, so that has a claim of its own.
  claim every method except [remove_sheet] {
    every at, sheet in old @sheets {
      if sheet.is_cut() {
        @sheets.get(at) == sheet
          and @parts.filter(part => part.is_on(at)) == (old @parts).filter(part => part.is_on(at))
      }
    }
  }
  // **A part keeps the label and the design that were entered, however it's moved.**
  claim every method except [redesign, remove_part] {
    every at, part in old @parts {
      at < @parts.size and @parts[at].label == part.label and @parts[at].design == part.design
    }
  }

pub Project is Json {
  version = 2

  fn upgrade(take old: ProjectV1) -> Project {
    parts = old.parts.map(part => part.upgraded(old.sheets))
    Project { name: old.name, saw: old.saw, parts, sheets: old.sheets }
  }
}

pub fn Project.new(name: Str, saw: Saw) -> Project { Project { name, saw } }

// Returns the parts on a sheet, as they're drawn and cut.
pub fn Project.outlines(self, sheet: Size) -> List<Outline> {
  require sheet < @sheets.size

  // **What's cut has the size and the grain that were entered.**
  claim every outline in result {
    outline.part < @parts.size
      and @parts[outline.part].spot is some(spot)
      and (spot.sheet, spot.x, spot.y) == (sheet, outline.rect.x.start, outline.rect.y.start)
      and outline.rect == @parts[outline.part].design.rect(spot)
      and is_true_to(outline.rect, @parts[outline.part].design)
      and @sheets[sheet].board.rect().holds(outline.rect)
  }

  claim every at in 0..@parts.size {
    if @parts[at].spot is some(spot) and spot.sheet == sheet {
      any outline in result { outline.part == at }
    }
  }

  claim are_distinct(result)

  var outlines = List<Outline>()
  for at, part in @parts {
    if part.spot is some(spot) and spot.sheet == sheet {
      outlines.push(Outline { part: at, rect: part.design.rect(spot) })
    }
  }

  outlines
}

pub fn Project.unplaced(self) -> List<Part> { @parts.filter(part => part.spot is none) }

pub fn Project.saw_for(self, sheet: Size) -> Saw { @sheets[sheet].cut_with else @saw }

pub fn Project.plan(self, sheet: Size) -> Plan {
  require sheet < @sheets.size

  claim terminates
  claim if result is :cuts(done) {
    done.sheet == @sheets[sheet].board.rect()
      and done.parts == @outlines(sheet)
      and done.kerf == (@sheets[sheet].cut_with else @saw).kerf
  }

  // **The cuts free every part on the sheet, at the size and with the grain that were entered.**
  claim if result is :cuts(done) {
    every at, part in @parts {
      if part.spot is some(spot) and spot.sheet == sheet {
        any piece in done.pieces {
          piece.parts is [only] and only.part == at and is_true_to(piece.rect, part.design)
        }
      }
    }
  }

  // **They start from the whole board, and account for all of it.**
  spec board = @sheets[sheet].board
  claim if result is :cuts(done) {
    done.sheet.x.size() == board.length
      and done.sheet.y.size() == board.width
      and (every piece in done.pieces { planner.is_finished(piece) })
      and area_of_parts(done.parts)
          + done.pieces.sum(piece => if piece.parts.is_empty() { area(piece.rect) } else { 0 })
          + done.steps.sum(step => area(step.blade))
        == board.length * board.width
  }

  claim if result is :blocked(knots) {
    are_to_blame(knots, @outlines(sheet), (@sheets[sheet].cut_with else @saw).kerf)
  }

  // So a sheet with no knot always has its cuts.
  claim if has_no_knot(@outlines(sheet), @saw_for(sheet).kerf) { result is :cuts(_) }

  planner.plan(@sheets[sheet].board.rect(), @outlines(sheet), @saw_for(sheet), @sheets[sheet].order)
}

pub fn Project.add_parts(edit self, design: Design, count: Size) {
  claim @parts.size == (old @parts).size + count and (old @parts).is_prefix_of(@parts)
  claim every part in @parts[(old @parts).size..] { part.design == design and part.spot is none }

  var used = Set.of(@parts.map(part => part.label))
  wanted = @parts.size + count
  var number = 0
  while @parts.size < wanted {
    label = letters(number)
    if not used.has(label) { @parts.push(Part { label, design }) }
    used.add(label)
    number += 1
  }
}

// The part keeps its place only if its new size, grain and material still suit it.
pub fn Project.redesign(edit self, part: Size, design: Design) {
  claim if succeeds {
    @parts == (old @parts).with_item_at(part, Part {
      label: (old @parts)[part].label,
      design,
      spot: @parts[part].spot,
    })
  }

  claim if fails { @parts == old @parts }

  @check_movable(part)
  var changed = Part { label: @parts[part].label, design }
  if @parts[part].spot is some(spot)
      and design.allows(spot.is_turned)
      and design.fits(spot, @sheets[spot.sheet].board)
      and @sheets[spot.sheet].board.is_made_of(design.material) {
    changed.spot = spot
  }

  @parts[part] = changed
}

pub fn Project.remove_part(edit self, part: Size) {
  claim @parts == if succeeds { (old @parts).without(part) } else { old @parts }

  @check_movable(part)
  @parts.remove(part)
}

pub fn Project.add_sheet(edit self, board: Board, origin: Origin = :bought) {
  @sheets.push(Sheet.new(board, origin))
}

// The sheet's parts stay in the project, with no place.
pub fn Project.remove_sheet(edit self, sheet: Size) -> Sheet {
  // The parts on other sheets stay where they are.
  claim if succeeds {
    @sheets == (old @sheets).without(sheet)
      and @parts.size == (old @parts).size
      and every at, part in old @parts {
        @parts[at].spot == match part.spot {
          some(spot) if spot.sheet < sheet => spot
          some(spot) if spot.sheet > sheet => Spot { ..spot, sheet: spot.sheet - 1 }
          else => none
        }
      }
  }

  claim if fails { self == old self }

  @check_uncut(sheet)
  @parts = @parts.map(part => Part { ..part, spot: spot_without(part.spot, sheet) })
  @sheets.remove(sheet)
}

fn spot_without(place: Spot?, removed_sheet: Size) -> Spot? {
  spot = try place
  if spot.sheet == removed_sheet { return none }
  if spot.sheet < removed_sheet { spot } else { Spot { ..spot, sheet: spot.sheet - 1 } }
}

pub fn Project.mark_cut(edit self, sheet: Size) {
  @check_uncut(sheet)
  @sheets[sheet].cut_with = @saw
}

fn Project.check_uncut(self, sheet: Size) {
  if @sheets[sheet].is_cut() { fail Refusal.already_cut }
}

fn Project.check_movable(self, part: Size) {
  if @parts[part].spot is some(spot) { @check_uncut(spot.sheet) }
}

pub fn Project.change_order(edit self, sheet: Size) {
  @check_uncut(sheet)
  @sheets[sheet].order = @sheets[sheet].order.next()
}

pub fn Project.slide(edit self, part: Size, direction: Direction, stride: Stride) {
  spot = @parts[part].spot else fail Refusal.not_placed
  rect = @surroundings(part, spot.sheet).slide(@parts[part].design.rect(spot), direction, stride)
  @put(part, Spot { ..spot, x: rect.x.start, y: rect.y.start })
}

// Turns a part about its top left corner, and pushes it back if that takes it over an edge.
pub fn Project.turn(edit self, part: Size) {
  spot = @parts[part].spot else fail Refusal.not_placed
  (design, board) = (@parts[part].design, @sheets[spot.sheet].board)
  if not design.allows(not spot.is_turned) { fail Refusal.across_grain }
  (along, across) = design.extent(not spot.is_turned)
  x = Position.of(min(spot.x, board.length - along)) else fail Refusal.too_big
  y = Position.of(min(spot.y, board.width - across)) else fail Refusal.too_big
  @put(part, Spot { sheet: spot.sheet, x, y, is_turned: not spot.is_turned })
}

// Takes a part off its sheet.
pub fn Project.lift(edit self, part: Size) {
  @check_movable(part)
  @parts[part].spot = none
}

fn Project.put(edit self, part: Size, spot: Spot) {
  proved require part < @parts.size and spot.sheet < @sheets.size
  proved require @parts[part].design.allows(spot.is_turned)
  proved require @parts[part].design.fits(spot, @sheets[spot.sheet].board)
  proved require @sheets[spot.sheet].board.is_made_of(@parts[part].design.material)

  @check_movable(part)
  @check_uncut(spot.sheet)
  @parts[part].spot = spot
}

// Returns the parts on a sheet, apart from this one.
fn Project.neighbors(self, part: Size, sheet: Size) -> List<Outline> {
  @outlines(sheet).filter(other => other.part != part)
}

fn Project.surroundings(self, part: Size, sheet: Size) -> Surroundings {
  Surroundings {
    sheet: @sheets[sheet].board.rect(),
    others: @neighbors(part, sheet).map(other => other.rect),
    kerf: @saw.kerf,
  }
}
