// A project as it was saved before parts had materials, and how one is read now.
part of project

data DesignV1 { name: Text, length: Length, width: Length, grain: Grain }

data PartV1 { label: Text, design: DesignV1, spot: Spot? = none }

// A file of that age is held to the rules of that age.
type ProjectV1 { name: Text, saw: Saw, parts: List<PartV1> = [], sheets: List<Sheet> = [] }
  claim every part in @parts {
    if part.spot is some(spot) { part.design.allows(spot.is_turned) }
  },
    "a part is turned across its grain"
  claim every part in @parts {
    if part.spot is some(spot) {
      spot.sheet < @sheets.size and part.design.fits(spot, @sheets[spot.sheet].board)
    }
  },
    "a part is off its sheet"
  // allow(slow-guard): a project of 5,000 parts is read in about 10 ms.
  claim every i in 0..@parts.size {
    every j in 0..i { @parts[i].label != @parts[j].label }
  },
    "two parts have the same letter"

pub ProjectV1 is Json

fn DesignV1.allows(self, is_turned: Bool) -> Bool {
  match @grain {
    :length => not is_turned
    :width => is_turned
    :any => true
  }
}

fn DesignV1.fits(self, spot: Spot, board: Board) -> Bool {
  (along, across) = if spot.is_turned { (@width, @length) } else { (@length, @width) }
  spot.x + along <= board.length and spot.y + across <= board.width
}

fn DesignV1.made_of(self, material: Str) -> Design {
  Design { name: @name, length: @length, width: @width, grain: @grain, material }
}

// A part has the material of its own sheet, or else of the first.
fn PartV1.upgraded(self, sheets: [Sheet]) -> Part {
  material = sheets.get(@spot?.sheet else 0)?.board.material else usual_material
  Part { label: @label, design: @design.made_of(material), spot: @spot }
}
