// Taking changes back with u.
import ../app
import ../keys { laid_out, new_sheet, three_shelves }
import ../shop { Shop }
import ../view { after }

test "u undoes each change in turn" {
  expect after("{laid_out}cdyu").app.shop == after(laid_out).app.shop
  var screen = after("{laid_out}cuuuuu")
  expect screen.app.shop == Shop.new() and screen.app.step is none
  screen.press("u")
  expect screen.text.contains("nothing to undo")
}

test "undo goes back 200 changes, and no further" {
  var app = after("{new_sheet}{three_shelves}\r").app, seen = List<Shop>()
  for _ in 0..205 {
    seen.push(app.shop)
    app.slide(:right, is_nudge: true)
  }

  for earlier in reverse seen[5..] {
    app.undo()
    expect app.shop == earlier
  }

  app.undo()
  expect app.shop == seen[5] and app.notice.contains("nothing to undo")
}
