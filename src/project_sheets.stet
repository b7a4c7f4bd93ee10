// Boards of plywood, and the sheets that a project makes of them.
part of project

pub const usual_material = "plywood"

// A piece of plywood. Its length is the side that runs along the grain, even if that's the shorter.
pub data Board { material: Text, length: Length, width: Length }

pub fn usual_board(units: Units, material: Str) -> Board {
  match units {
    :inches => Board { material, length: 96 * inch, width: 48 * inch }
    :millimeters => Board { material, length: 2440 * millimeter, width: 1220 * millimeter }
  }
}

pub fn Board.area(self) -> Size { @length * @width }

pub fn Board.rect(self) -> Rect { Rect.at(0, 0, @length, @width) }

// Two materials are the same if they differ only in the case of A to Z.
pub fn Board.is_made_of(self, material: Str) -> Bool { @material.equals_no_case_ascii(material) }

pub fn Board.is_like(self, other: Board) -> Bool {
  @is_made_of(other.material) and @length == other.length and @width == other.width
}

// Returns whether a part could be cut from this board, if nothing else were on it.
pub fn Board.can_hold(self, design: Design) -> Bool {
  @is_made_of(design.material) and [false, true].any(is_turned => {
    design.allows(is_turned) and design.fits(Spot { sheet: 0, x: 0, y: 0, is_turned }, self)
  })
}

// What a copied project's original had, where the copy has a new sheet.
pub type Replaced = | leftover

pub data Sheet {
  board: Board,
  is_from_rack: Bool = false,
  stands_for: Replaced? = none,
  order: Order = :leftovers_first,
  // Once the sheet has been cut, this keeps its plan as it was, whatever blade is fitted later.
  cut_with: Saw? = none,
}

pub fn Sheet.is_cut(self) -> Bool { @cut_with is not none }

// Whether its size is one that she chose to buy, and not just what another sheet left over.
pub fn Sheet.is_stock_size(self) -> Bool { not @is_from_rack and @stands_for is none }
