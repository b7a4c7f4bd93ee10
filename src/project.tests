import ./measure { inch }

fn design(length: Int, width: Int, grain: Grain = :any) -> Design {
  Design { name: "shelf", length: length * inch, width: width * inch, grain }
}

test "each part gets its own label" {
  var project = Project.new()
  project.add_parts(design(30, 10), 2)
  project.add_parts(design(20, 10), 26)
  labels = project.parts.map(part => part.label)
  expect labels[..3].join(" ") == "A B C" and labels[25..].join(" ") == "Z AA AB"
}
