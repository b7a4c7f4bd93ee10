import ./project { Design }
import ./sample_shops { shelf_shop }

const kerf = inch / 8
const long_leftover = Board { material: "birch", length: 96 * inch, width: 37 * inch - kerf }
const short_leftover = Board { material: "birch", length: 6 * inch, width: 11 * inch }

fn finished() -> Shop {
  var shop = shelf_shop()
  shop.finish_sheet(0)
  shop
}

test "a sheet's leftovers go on the rack once, with their material and grain" {
  var shop = finished()
  expect shop.finish_sheet(0) fails :already_cut
  expect shop.rack == [long_leftover, short_leftover]
}

test "a sheet that's empty or blocked can't be finished" {
  var shop = shelf_shop()
  _ = shop.project.place(1, 0)
  shop.project.slide(1, :up, :nudge(1))
  expect shop.finish_sheet(0) fails :blocked
  for part in 0..2 { shop.project.lift(part) }
  expect shop.finish_sheet(0) fails :nothing_to_cut
  expect shop.rack.is_empty()
}

test "a sheet that has been cut can't be changed" {
  var shop = finished()
  shop.use_leftover(0)
  before = copy shop
  expect shop.project.place(0, 1) fails :already_cut
  expect shop.project.place(1, 0) fails :already_cut
  expect shop.project.slide(0, :down, :jump) fails :already_cut
  expect shop.project.lift(0) fails :already_cut
  expect shop.project.remove_part(0) fails :already_cut
  expect shop.project.redesign(0, before.project.parts[1].design) fails :already_cut
  expect shop.project.change_order(0) fails :already_cut
  expect shop.remove_sheet(0) fails :already_cut
  expect shop == before

  shop.project.saw = Saw { kerf: inch, min_leftover: inch }
  expect shop.project.plan(0) == before.project.plan(0)
}

test "a leftover that's taken and not cut goes back on the rack" {
  var shop = finished()
  shop.use_leftover(0)
  _ = shop.project.place(1, 1)
  expect shop.rack == [short_leftover]
  shop.remove_sheet(1)
  expect shop.rack == [short_leftover, long_leftover] and shop.project.parts[1].spot is none
}

test "removing a new sheet leaves the rack alone, and later sheets keep their parts" {
  var shop = shelf_shop()
  shop.project.add_sheet(long_leftover)
  _ = shop.project.place(1, 1)
  shop.remove_sheet(0)
  expect shop.rack.is_empty()
  expect shop.project.parts[0].spot is none and shop.project.parts[1].is_on(0)
}

test "the next project can use a leftover, and gives back only what it didn't cut" {
  var shop = finished()
  shop.start_project("stool")
  shop.use_leftover(0)
  shop.use_leftover(0)
  shop.project.add_parts(
    Design { name: "leg", length: 6 * inch, width: 11 * inch, grain: :any, material: "birch" },
    1,
  )
  _ = shop.project.place(0, 1)
  shop.finish_sheet(1)
  expect shop.rack.is_empty()

  shop.open_project(1)
  expect shop.project == finished().project
  shop.delete_project(1)
  expect shop.shelved.is_empty() and shop.rack == [long_leftover]
}

fn Shop.names(self) -> Text {
  ([@project] + @shelved).map(project => project.name).join(", ")
}

test "opening or deleting a project leaves the others as they were" {
  var shop = finished()
  for name in ["stool", "desk", "bed"] { shop.start_project(name) }
  shop.open_project(2)
  expect shop.names() == "stool, bed, desk, My project"
  shop.delete_project(2)
  expect shop.names() == "stool, bed, My project"
  shop.open_project(2)
  expect shop.names() == "My project, stool, bed" and shop.project == finished().project
}

test "deleting a project doesn't turn its new sheets into leftovers" {
  var shop = shelf_shop()
  shop.start_project("stool")
  shop.delete_project(1)
  expect shop.rack.is_empty()
}

test "a copy opens in front of the other projects, with its original's layout and nothing cut" {
  var shop = finished()
  for name in ["stool", "desk"] { shop.start_project(name) }
  before = copy shop
  shop.copy_project(2, "again")
  expect shop.names() == "again, desk, stool, My project"
  expect shop.shelved == [before.project] + before.shelved and shop.rack == before.rack

  var uncut = shelf_shop().project
  uncut.name = "again"
  expect shop.project == uncut
}

// The open project has a shelf on a leftover, and the other leftover is still on the rack.
fn on_a_leftover() -> Shop {
  var shop = finished()
  shop.use_leftover(0)
  _ = shop.project.place(1, 1)
  shop
}

test "a copy has a new sheet in place of a leftover, so it can't give that back to the rack" {
  var shop = on_a_leftover()
  if each(false, true) { shop.finish_sheet(1) }
  before = copy shop
  shop.copy_project(0, "again")
  expect shop.project.sheets[1].board == long_leftover
  expect shop.project.parts == before.project.parts

  if each(false, true) { shop.remove_sheet(1) }
  shop.open_project(1)
  shop.delete_project(1)
  expect shop == before
}
