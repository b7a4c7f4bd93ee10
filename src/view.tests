// The tests in screen_tests/ use this to type into the view, which runs with no terminal or files.
import ./cut_list
import ./measure
import ./shop { Shop }
import ./wording

// The program on a screen of 80 by 24.
pub data Screen { app: App, session: ui.Session, text: Text = "" }

fn Screen.new() -> Screen {
  Screen { app: App.new(Shop.new()), session: ui.Session.new((80, 24)) }
}

pub fn Screen.press(edit self, keys: Str) {
  @session.send_keys(keys)
  frame = @session.render((edit provider) => with ui.View = edit provider { show(edit @app) })
  @text = frame.text()
}

// Returns a new shop's screen, after these keys.
pub fn after(keys: Str) -> Screen {
  var screen = Screen.new()
  screen.press(keys)
  screen
}

// Returns what's in the panels on the left, a row at a time.
pub fn left_rows(screen: Str) -> List<Text> {
  screen.lines()
    .filter_map(line => line.split_text("│").get(1).map(row => row.words().list().join(" ")))
}

// Returns the letters of the parts in sight that are marked as blocking the saw.
pub fn Screen.marked(self) -> List<Text> {
  left_rows(@text).filter(row => row.ends_with("!")).map(row => copy row.cut(' ').0)
}

pub fn Screen.part_materials(self) -> Text {
  @app.shop.project.parts.map(part => part.design.material).join(" ")
}

// Returns where each part is on its sheet, in inches.
pub fn Screen.places(self) -> List<Text> {
  @app.shop.project.parts.map(part => {
    spot = part.spot else return "none"
    (x, y) = (measure.show(spot.x, :inches), measure.show(spot.y, :inches))
    "{x}, {y}{if spot.is_turned { " turned" } else { "" }}".replace(`"`, "")
  })
}

// Returns the number of each part's sheet, or 0 if it has none.
pub fn Screen.sheet_numbers(self) -> List<Int> {
  @app.shop.project.parts.map(part => if part.spot is some(spot) { spot.sheet + 1 } else { 0 })
}

pub fn Screen.boards(self) -> List<Text> {
  @app.shop.project.sheets.map(sheet => wording.board(sheet.board, @app.shop.units))
}

pub fn Screen.printed(self) -> Text { cut_list.of(@app.shop.project, @app.shop.units) }

// Returns the lines under the heading that follows the project's name.
pub fn Screen.to_buy(self) -> List<Text> {
  paragraph = copy @printed().split_text("\n\n")[1]
  expect paragraph.starts_with("To buy:\n")
  paragraph.lines()[1..].map(line => copy line.trim())
}
