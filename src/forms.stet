// The forms that the woodworker fills in, and how their answers are read.
import unicode
import ./measure { Length, Units }
import ./planner { Saw }
import ./project { Board, Design, Grain }

// A slip of the finger shouldn't add a million parts. The form can be filled in again for more.
const max_quantity = 999

pub table Topic | label: Str {
  part_name     | "Name"
  length        | "Length"
  width         | "Width"
  grain         | "Grain along (length/width/any)"
  quantity      | "Quantity"
  material      | "Material"
  along_grain   | "Length, along the grain"
  across_grain  | "Width, across the grain"
  kerf          | "Width of the blade's cut"
  min_leftover  | "Keep leftovers of at least"
  project_name  | "Project"
}

// A field that's left blank stands for its default.
pub data Field { topic: Topic, default: Text = "", typed: Text = "" }

pub type Purpose =
  | add_parts
  | edit_part(Size)
  | add_sheet
  | set_saw
  | start_project
  | rename_project
  | copy_project(Size)

pub data Form { purpose: Purpose, title: Text, fields: List<Field>, mistake: Text = "" }

pub data BadAnswer { topic: Topic, reason: Text }

pub fn add_parts(material: Str) -> Form {
  Form {
    purpose: :add_parts,
    title: "Add parts",
    fields: [
      Field { topic: :part_name, default: "part" },
      Field { topic: :length },
      Field { topic: :width },
      Field { topic: :grain, default: "length" },
      Field { topic: :quantity, default: "1" },
      Field { topic: :material, default: material },
    ],
  }
}

pub fn add_sheet(usual: Board, units: Units) -> Form {
  Form {
    purpose: :add_sheet,
    title: "Add a sheet",
    fields: [
      Field { topic: :material, default: usual.material },
      Field { topic: :along_grain, default: measure.show(usual.length, units) },
      Field { topic: :across_grain, default: measure.show(usual.width, units) },
    ],
  }
}

pub fn edit_part(part: Size, design: Design, units: Units) -> Form {
  Form {
    purpose: :edit_part(part),
    title: "Change the part",
    fields: [
      Field { topic: :part_name, default: design.name },
      Field { topic: :length, default: measure.show(design.length, units) },
      Field { topic: :width, default: measure.show(design.width, units) },
      Field { topic: :grain, default: design.grain.name },
      Field { topic: :material, default: design.material },
    ],
  }
}

pub fn set_saw(saw: Saw, units: Units) -> Form {
  Form {
    purpose: :set_saw,
    title: "Blade and leftovers",
    fields: [
      Field { topic: :kerf, default: measure.show(saw.kerf, units) },
      Field { topic: :min_leftover, default: measure.show(saw.min_leftover, units) },
    ],
  }
}

pub fn start_project() -> Form {
  Form {
    purpose: :start_project,
    title: "Start a project",
    fields: [Field { topic: :project_name, default: "New project" }],
  }
}

pub fn rename_project(name: Str) -> Form {
  Form {
    purpose: :rename_project,
    title: "Rename the project",
    fields: [Field { topic: :project_name, default: name }],
  }
}

pub fn copy_project(row: Size, name: Str) -> Form {
  Form {
    purpose: :copy_project(row),
    title: "Copy the project",
    fields: [Field { topic: :project_name, default: "{name} copy" }],
  }
}

pub fn Form.answer(self, topic: Topic) -> Text {
  field = @fields.first_where(field => field.topic == topic) else panic("the form has that field")
  typed = unicode.trim(field.typed)
  if typed.is_empty() { field.default } else { typed }
}

pub fn Form.length(self, topic: Topic, units: Units) -> Length {
  measure.parse(@answer(topic), units) catch bad {
    fail BadAnswer { topic, reason: measure.hint(bad, units) }
  }
}

pub fn Form.design(self, units: Units) -> Design {
  length = @length(:length, units)
  width = @length(:width, units)
  word = @answer(:grain).lower_ascii()
  grain = Grain.all.first_where(grain => grain.name.starts_with(word))
    else fail BadAnswer { topic: :grain, reason: "type l, w or a" }
  Design { name: @answer(:part_name), length, width, grain, material: @answer(:material) }
}

pub fn Form.quantity(self) -> Size {
  if @answer(:quantity).to_int() is some(count) and 1 <= count <= max_quantity { return count }
  fail BadAnswer { topic: :quantity, reason: "type a number from 1 to {max_quantity}" }
}

pub fn Form.board(self, units: Units) -> Board {
  Board {
    material: @answer(:material),
    length: @length(:along_grain, units),
    width: @length(:across_grain, units),
  }
}

pub fn Form.saw(self, units: Units) -> Saw {
  Saw { kerf: @length(:kerf, units), min_leftover: @length(:min_leftover, units) }
}
