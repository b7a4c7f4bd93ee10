// A project: the parts to make.
import ./measure { Length }

// Which of a part's sides has to run along the grain.
pub type Grain = length | width | any

// What the woodworker enters for a part.
pub data Design { name: Text, length: Length, width: Length, grain: Grain }

// The label is a letter or two to pencil on the part. It never changes.
pub data Part { label: Text, design: Design }

pub type Project { pub readonly parts: List<Part> = [] }

pub fn Project.new() -> Project { Project {} }

pub fn Project.add_parts(edit self, design: Design, count: Size) {
  used = Set.of(@parts.map(part => part.label))
  wanted = @parts.size + count
  var number = 0
  while @parts.size < wanted {
    label = letters(number)
    if not used.has(label) { @parts.push(Part { label, design }) }
    number += 1
  }
}

// Counts A to Z, and then AA, AB and so on.
fn letters(number: Size) -> Text {
  last = "{Char(u8('A' + number % 26))}"
  if number < 26 { last } else { letters(number / 26 - 1) + last }
}
