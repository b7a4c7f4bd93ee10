// The screen that steps through a sheet's cuts.
import extra/term_ui as ui
import extra/tui { Style }
import ./app { App }
import ./bench { Bench }
import ./measure { Units }
import ./pieces_picture
import ./planner
import ./shown_sheet { ShownSheet }
import ./wording

pub const hint = "arrows step · t another order · p print · d done, keep leftovers · Esc back"

// Shows the bench after `step` of its cuts.
pub fn show(edit app: App, finished: Bench, step: Size) {
  draw(app, finished, step)
  handle_keys(edit app, step, finished.steps.size)
}

fn draw(app: App, finished: Bench, step: Size) {
  claim before planner.fate(_, used) { used == app.shop.project.saw_for(app.sheet) }

  (shown, bench) = (app.shown_sheet(), finished.after(step))
  ui.row(height: :fill, () => {
    ui.column(width: :weighted(3), () => {
      title = "Cuts: {shown.sheet().order.title}"
      ui.panel(title, height: :fill, () => step_list(finished, step, shown.units))
      ui.panel("Pieces left", height: :fill, () => piece_list(bench, shown))
    })

    title = wording.sheet_title(shown)
    ui.panel(title, width: :weighted(5), height: :fill, () => bench_pane(bench, shown))
  })

  ui.text(wording.areas(bench, shown))
}

fn handle_keys(edit app: App, step: Size, last: Size) {
  for key in [tui.Key.right, :down, :char('l'), :char('j'), :char(' '), :enter] {
    if ui.is_pressed(key) { app.go_to_step(step + 1) }
  }

  for key in [tui.Key.left, :up, :char('h'), :char('k')] {
    if ui.is_pressed(key) { app.go_to_step(step - 1) }
  }

  if ui.is_pressed(:home) { app.go_to_step(0) }
  if ui.is_pressed(:end) { app.go_to_step(last) }
  if ui.is_pressed(:char('t')) { app.change_order() }
  if ui.is_pressed(:char('d')) { app.ask_to_finish_sheet() }
  if ui.is_pressed(:escape) or ui.is_pressed(:char('c')) { app.show_layout() }
}

fn step_list(finished: Bench, current: Size, units: Units) {
  ui.canvas((edit frame) => {
    first = max(0, min(current - 1 - frame.rows / 2, finished.steps.size - frame.rows))
    for row, step in finished.steps[first..].first_items(frame.rows) {
      number = first + row + 1
      action = "{number}".pad_start(2) + " {wording.cut_kind(step)} {step.piece.number}"
      fence = " {measure.show(step.cut.fence, units)}"
      room = max(0, frame.columns - fence.size)
      line = tui.truncate(tui.truncate(action, room).pad_end(room) + fence, frame.columns)
      frame.put(0, row, line, Style { reverse: number == current, dim: number < current })
    }
  })
}

// The newest pieces come first.
fn piece_list(bench: Bench, shown: ShownSheet) {
  pieces = bench.pieces.reversed()
  ui.scroll_list("pieces", pieces.size, takes_focus: false, at => {
    ui.label(wording.piece(pieces[at], shown))
  })
}

fn bench_pane(bench: Bench, shown: ShownSheet) {
  picture = pieces_picture.of(bench, shown)
  ui.canvas((edit frame) => { _ = picture.draw(edit frame) })

  // The height is fixed so that the picture stays the same size from step to step.
  ui.column(height: :fixed(6), () => {
    step = bench.steps.last() else return ui.text("No cuts have been made.")
    ui.text(wording.instruction(step, shown.units), style: Style { bold: true })
    for line in wording.outcome(step, shown) { ui.text(line) }
  })
}
