// A part: what's entered for it, where it lies, and the letter that it goes by.
part of project

// Which of a part's sides has to run along the grain.
pub type Grain = length | width | any

// What the woodworker enters for a part.
pub data Design { name: Text, length: Length, width: Length, grain: Grain, material: Text }

// Where a part's top left corner is. Its length runs along the grain unless it's turned.
pub data Spot { sheet: Size, x: Position, y: Position, is_turned: Bool }

// The label is a letter or two to pencil on the part. It never changes.
pub data Part { label: Text, design: Design, spot: Spot? = none }

fn Design.allows(self, is_turned: Bool) -> Bool {
  match @grain {
    :length => not is_turned
    :width => is_turned
    :any => true
  }
}

// Returns the part's size along the grain, and then across it.
fn Design.extent(self, is_turned: Bool) -> (Length, Length) {
  if is_turned { (@width, @length) } else { (@length, @width) }
}

fn Design.fits(self, spot: Spot, board: Board) -> Bool {
  (along, across) = @extent(spot.is_turned)
  spot.x + along <= board.length and spot.y + across <= board.width
}

fn Design.rect(self, spot: Spot) -> Rect {
  (along, across) = @extent(spot.is_turned)
  Rect.at(spot.x, spot.y, along, across)
}

pub fn Design.area(self) -> Size { @length * @width }

// The rectangle has the part's size, and the side that has to follow the grain lies along x.
spec fn is_true_to(rect: Rect, design: Design) -> Bool {
  (along, across) = (rect.x.size(), rect.y.size())
  (along == design.length and across == design.width and design.grain is not :width)
    or (along == design.width and across == design.length and design.grain is not :length)
}

pub fn Part.is_on(self, sheet: Size) -> Bool { @spot is some(spot) and spot.sheet == sheet }

spec fn labels_differ(parts: [Part]) -> Bool {
  every i in 0..parts.size {
    every j in 0..i { parts[i].label != parts[j].label }
  }
}

// Counts A to Z, and then AA, AB and so on.
fn letters(number: Size) -> Text {
  last = "{Char(u8('A' + number % 26))}"
  if number < 26 { last } else { letters(number / 26 - 1) + last }
}
