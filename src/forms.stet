// The forms that the woodworker fills in, and how their answers are read.
import unicode
import ./measure { Length, Units }
import ./project { Board, Design, Grain }

// A slip of the finger shouldn't add a million parts. The form can be filled in again for more.
const max_quantity = 999

pub table Topic | label: Str {
  part_name     | "Name"
  length        | "Length"
  width         | "Width"
  grain         | "Grain along (length/width/any)"
  quantity      | "Quantity"
  material      | "Material"
  along_grain   | "Length, along the grain"
  across_grain  | "Width, across the grain"
}

// A field that's left blank stands for its default.
pub data Field { topic: Topic, default: Text = "", typed: Text = "" }

pub type Purpose = add_parts | add_sheet

pub data Form { purpose: Purpose, title: Text, fields: List<Field>, mistake: Text = "" }

pub data BadAnswer { topic: Topic, reason: Text }

pub fn add_parts() -> Form {
  Form {
    purpose: :add_parts,
    title: "Add parts",
    fields: [
      Field { topic: :part_name, default: "part" },
      Field { topic: :length },
      Field { topic: :width },
      Field { topic: :grain, default: "length" },
      Field { topic: :quantity, default: "1" },
    ],
  }
}

pub fn add_sheet(usual: Board, units: Units) -> Form {
  Form {
    purpose: :add_sheet,
    title: "Add a sheet",
    fields: [
      Field { topic: :material, default: usual.material },
      Field { topic: :along_grain, default: measure.show(usual.length, units) },
      Field { topic: :across_grain, default: measure.show(usual.width, units) },
    ],
  }
}

pub fn Form.answer(self, topic: Topic) -> Text {
  field = @fields.first_where(field => field.topic == topic) else panic("the form has that field")
  typed = unicode.trim(field.typed)
  if typed.is_empty() { field.default } else { typed }
}

pub fn Form.length(self, topic: Topic, units: Units) -> Length {
  measure.parse(@answer(topic), units) catch bad { fail BadAnswer { topic, reason: bad.message } }
}

pub fn Form.design(self, units: Units) -> Design {
  length = @length(:length, units)
  width = @length(:width, units)
  word = @answer(:grain).lower_ascii()
  grain = Grain.all.first_where(grain => grain.name.starts_with(word))
    else fail BadAnswer { topic: :grain, reason: "type l, w or a" }
  Design { name: @answer(:part_name), length, width, grain }
}

pub fn Form.quantity(self) -> Size {
  if @answer(:quantity).to_int() is some(count) and 1 <= count <= max_quantity { return count }
  fail BadAnswer { topic: :quantity, reason: "type a number from 1 to {max_quantity}" }
}

pub fn Form.board(self, units: Units) -> Board {
  Board {
    material: @answer(:material),
    length: @length(:along_grain, units),
    width: @length(:across_grain, units),
  }
}
