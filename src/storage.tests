import system { FakeDisk }
import ./measure { inch }
import ./project { Board, Design, Origin }
import ./sample_shops { older_file, shelf_shop }

with Fs, Disk, FileInfo, FileControl = FakeDisk.new()

fn load_text(text: Str) -> Shop {
  io.make_folders("shop")
  io.save("shop/shop.json", text)
  load("shop") else panic("the file is there")
}

test "a shop reads back as it was saved" (shop: Shop) {
  io.make_folders("shop")
  save("shop", shop)
  expect load("shop") == shop
}

test "a copy remembers which of its sheets stand for leftovers, and no other sheet says so" {
  var shop = shelf_shop()
  shop.finish_sheet(0)
  shop.use_leftover(0)
  shop.copy_project(0, "again")
  text = json.encode(shop)
  expect text.count("stands_for") == 1 and load_text(text) == shop
}

test "each spelling of a sheet's origin is read, and is written back as it was" {
  (fields, origin) = each(
    (`"is_from_rack":false`, Origin.bought),
    (`"is_from_rack":true`, Origin.rack),
    (`"is_from_rack":false,"stands_for":"leftover"`, Origin.replacement),
    // Only an edit by hand gives this one.
    (`"is_from_rack":true,"stands_for":"leftover"`, Origin.rack),
  )
  text = json.encode(shelf_shop()).replace(`"is_from_rack":false`, fields)
  shop = load_text(text)
  expect shop.project.sheets[0].origin() == origin and json.encode(shop) == text
}

test "a file that breaks a rule is refused" {
  (good, bad) = each(
    (`"is_turned":false`, `"is_turned":true`),
    (`"sheet":0`, `"sheet":1`),
    (`"x":0`, `"x":` + "{67 * inch}"),
    (`"length","material":"birch"`, `"length","material":"oak"`),
    (`"kerf":1016`, `"kerf":0`),
    (`"rack"`, `"rock"`),
  )

  // This shelf would fit if it were turned, so each change breaks just one rule.
  text = json.encode(shelf_shop(30 * inch, grain: :length))
  expect text.contains(good)
  io.make_folders("shop")
  io.save("shop/shop.json", text.replace(good, bad))
  expect load("shop") fails json.Error { .. }
}

test "a file in which two parts of a project have the same letter is refused" {
  var shop = shelf_shop()
  shop.project.add_parts(
    Design { name: "leg", length: 16 * inch, width: inch, grain: :any, material: "birch" },
    1,
  )
  if each(false, true) { shop.start_project("Stool") }
  io.make_folders("shop")
  io.save("shop/shop.json", json.encode(shop).replace(`"label":"C"`, `"label":"A"`))
  expect load("shop") fails json.Error { .. }
}

test "in an older file, a part has the material of its sheet, or of the first, or plywood" {
  shop = load_text(older_file)
  expect shop.project.parts.map(part => part.design.material) == ["birch", "lauan", "birch"]
  expect shop.shelved[0].parts.map(part => part.design.material) == ["plywood"]

  // Nothing else has changed.
  var text = json.encode(shop).replace(`"stet_version":2,`, "")
  for material in ["birch", "lauan", "plywood"] {
    text = text.replace(`"grain":"length","material":"` + material + `"`, `"grain":"length"`)
  }

  expect text == older_file
}

test "an older file that breaks a rule is still refused" {
  (good, bad) = each(
    (`"is_turned":false`, `"is_turned":true`),
    (`"sheet":1`, `"sheet":2`),
    (`"x":0`, `"x":` + "{67 * inch}"),
    (`"label":"C"`, `"label":"A"`),
  )
  expect load_text(older_file.replace(good, bad)) fails json.Error { .. }
}

test "a leftover that was added to the file by hand is taken as real" {
  offcut = Board { material: "oak", length: 20 * inch, width: 9 * inch }
  by_hand = `"rack":[{"material":"oak","length":162560,"width":73152}]`
  io.make_folders("shop")
  io.save("shop/shop.json", json.encode(shelf_shop()).replace(`"rack":[]`, by_hand))
  expect load("shop")?.rack == [offcut]
}

test "a file that can't be read isn't taken for a new shop" {
  io.make_folders("shop")
  save("shop", shelf_shop())
  Fs.denied = ["shop/shop.json"]
  expect load("shop") fails io.Error { reason: :denied, .. }
}

test "after a power cut, a sheet is either uncut or has its leftovers on the rack" {
  before = shelf_shop()
  var after = copy before
  after.finish_sheet(0)
  io.make_folders("shop")
  save("shop", before)

  Disk.power_loss_after = each(0..10)
  var is_saved = true
  save("shop", after) catch _ { is_saved = false }
  Disk.restart(each(0..10))
  found = load("shop")
  expect found == after or (found == before and not is_saved)
}

// Prints a list that holds just the project's name, and returns the name of its file.
fn list_file(project_name: Str) -> Text {
  save_cut_list("shop", project_name, project_name).display().trim_prefix("shop/")
}

// Every name of up to two of these comes after the start, so many differ by very little.
const name_endings: List<Text> = ["", "a", "я", "-", "/", "\\", " ", "\x00"]

test "no project's list replaces another's, and a plain name keeps its file" (
  start: Text,
  fill: u8,
) {
  // In half of the runs the names are about 100 bytes long.
  padded = start.first_bytes(20) + "x".repeat(if fill < 128 { fill } else { 80 + fill % 20 })
  io.make_folders("shop")
  var files = Map<Text, Text>()
  for first in name_endings {
    for second in name_endings {
      name = padded + first + second
      file = list_file(name)
      files[name] = file

      // She could even name a project after another one's file.
      after_file = copy file.trim_suffix(" cuts.txt")
      files[after_file] = list_file(after_file)
    }
  }

  for name, file in files {
    expect io.read_text("shop/{file}") == name and list_file(name) == file
    beginning = name.first_bytes(100).replace("/", "-").replace("\\", "-").replace("\x00", "-")
    expect file.starts_with(beginning) and file.ends_with(" cuts.txt")
    if beginning == name { expect file == "{name} cuts.txt" }
  }
}
