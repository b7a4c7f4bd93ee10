// Boards of plywood, and the sheets that a project makes of them.
part of project

pub const usual_material = "plywood"

// A piece of plywood. Its length is the side that runs along the grain, even if that's the shorter.
pub data Board { material: Text, length: Length, width: Length }

pub fn usual_board(units: Units, material: Str) -> Board {
  match units {
    :inches => Board { material, length: 96 * inch, width: 48 * inch }
    :millimeters => Board { material, length: 2440 * millimeter, width: 1220 * millimeter }
  }
}

pub fn Board.area(self) -> Size { @length * @width }

pub fn Board.rect(self) -> Rect { Rect.at(0, 0, @length, @width) }

// Two materials are the same if they differ only in the case of A to Z.
pub fn Board.is_made_of(self, material: Str) -> Bool { @material.equals_no_case_ascii(material) }

pub fn Board.is_like(self, other: Board) -> Bool {
  @is_made_of(other.material) and @length == other.length and @width == other.width
}

// Returns whether a part could be cut from this board, if nothing else were on it.
pub fn Board.can_hold(self, design: Design) -> Bool {
  @is_made_of(design.material) and [false, true].any(is_turned => {
    design.allows(is_turned) and design.fits(Spot { sheet: 0, x: 0, y: 0, is_turned }, self)
  })
}

// Where a sheet comes from. A leftover can be used only once, so where a project took one from the
// `rack`, its copy has a new sheet of that size, which is a `replacement`.
pub type Origin = bought | rack | replacement

pub data Sheet {
  board: Board,
  // These two are how shop.json spells the origin. Use `new` and `origin` in place of them.
  is_from_rack: Bool = false,
  stands_for: Replaced? = none,
  order: Order = :leftovers_first,
  // Once the sheet has been cut, this keeps its plan as it was, whatever blade is fitted later.
  cut_with: Saw? = none,
}

// It has one case because that's the one word that shop.json has for `stands_for`.
pub type Replaced = | leftover

pub fn Sheet.new(board: Board, origin: Origin, order: Order = :leftovers_first) -> Sheet {
  claim result.board == board and result.origin() == origin and result.order == order
  claim result.cut_with is none

  match origin {
    :bought => Sheet { board, order }
    :rack => Sheet { board, is_from_rack: true, order }
    :replacement => Sheet { board, stands_for: :leftover, order }
  }
}

pub fn Sheet.origin(self) -> Origin {
  if @is_from_rack { :rack } else if @stands_for is none { :bought } else { :replacement }
}

pub fn Sheet.is_cut(self) -> Bool { @cut_with is not none }

// Whether its size is one that she chose to buy, and not just what another sheet left over.
pub fn Sheet.is_stock_size(self) -> Bool { @origin() is :bought }

// Whether she'd have to buy it before she could cut it.
pub fn Sheet.needs_buying(self) -> Bool { @origin() is not :rack and not @is_cut() }

// Whether it goes back on the rack if it leaves its project.
pub fn Sheet.returns_to_rack(self) -> Bool { @origin() is :rack and not @is_cut() }
