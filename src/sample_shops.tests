// Shops that the tests share.
import random
import ./measure { Length, inch, millimeter }
import ./planner { Saw }
import ./project { Board, Design, Grain }
import ./shop { Shop }
import ./snap { Direction }

// A shop with two shelves, of which A is laid out on a full sheet of birch. At its usual length, it
// leaves a strip that's just long enough to keep.
pub fn shelf_shop(length: Length = 90 * inch - inch / 8, grain: Grain = :any) -> Shop {
  var shop = Shop.new()
  shop.project.add_sheet(Board { material: "birch", length: 96 * inch, width: 48 * inch })
  shelf = Design { name: "shelf", length, width: 11 * inch, grain, material: "birch" }
  shop.project.add_parts(shelf, 2)
  _ = shop.project.place(0, 0)
  shop
}

// A shop whose project has one sheet, with one to eight parts pushed about on it. It can be cut.
pub fn scattered_shop(seed: u64) -> Shop {
  var rng = random.new(seed), shop = Shop.new()
  shop.units = if rng.below(2) == 0 { :inches } else { :millimeters }
  step = if rng.below(3) == 0 { millimeter } else { inch / 16 }
  shop.project.saw = Saw {
    kerf: (1 + rng.below(3)) * step,
    min_leftover: (1 + rng.below(150)) * step,
  }

  shop.project.add_sheet(Board { material: "birch", length: 1200 * step, width: 700 * step })
  for _ in 0..rng.below(3) {
    shop.project.change_order(0) catch _ { panic("it's uncut") }
  }

  for _ in 0..=rng.below(8) {
    (length, width) = ((1 + rng.below(600)) * step, (1 + rng.below(300)) * step)
    part = shop.project.parts.size
    before = copy shop.project
    shop.project.add_parts(
      Design { name: "side", length, width, grain: Grain.all[rng.below(3)], material: "birch" },
      1,
    )
    {
      _ = shop.project.place(part, 0)
      for _ in 0..rng.below(5) {
        stride: snap.Stride = if rng.below(2) == 0 {
          :jump
        } else {
          :nudge((1 + rng.below(5)) * step)
        }

        shop.project.slide(part, Direction.all[rng.below(4)], stride)
      }
    } catch _ {
      panic("it fits, and the sheet is uncut")
    }

    if shop.project.plan(0) is :blocked(_) { shop.project = before }
  }

  shop
}

// The program wrote this before parts had materials. A is on birch, B is on a cut sheet of lauan
// and C has no place. The other project has one part, and no sheets.
pub const older_file =
  `{"units":"inches","rack":[{"material":"lauan","length":454152,"width":390144},`
    + `{"material":"lauan","length":325120,"width":226568}],"project":{"name":"Cabinet",`
    + `"saw":{"kerf":1016,"min_leftover":48768},"parts":[{"label":"A","design":{"name":"side",`
    + `"length":243840,"width":89408,"grain":"length"},"spot":{"sheet":0,"x":0,"y":0,`
    + `"is_turned":false}},{"label":"B","design":{"name":"back","length":325120,`
    + `"width":162560,"grain":"length"},"spot":{"sheet":1,"x":0,"y":0,"is_turned":false}},`
    + `{"label":"C","design":{"name":"shelf","length":162560,"width":81280,`
    + `"grain":"length"}}],"sheets":[{"board":{"material":"birch","length":780288,`
    + `"width":390144},"is_from_rack":false,"order":"leftovers_first"},`
    + `{"board":{"material":"lauan","length":780288,"width":390144},"is_from_rack":false,`
    + `"order":"leftovers_first","cut_with":{"kerf":1016,"min_leftover":48768}}]},`
    + `"shelved":[{"name":"My project","saw":{"kerf":1016,"min_leftover":48768},`
    + `"parts":[{"label":"A","design":{"name":"leg","length":130048,"width":24384,`
    + `"grain":"length"}}],"sheets":[]}]}`
