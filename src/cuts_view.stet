// The screen that steps through a sheet's cuts.
import extra/term_ui as ui
import extra/tui { Style }
import ./app { App }
import ./bench { Bench }
import ./measure
import ./pieces_picture
import ./planner
import ./wording

pub const hint = "arrows step · t another order · p print · d done, keep leftovers · Esc back"

// Shows the bench after `step` of its cuts.
pub fn show(edit app: App, finished: Bench, step: Size) {
  bench = finished.after(step)
  ui.row(height: :fill, () => {
    ui.column(width: :weighted(3), () => {
      order = app.shop.project.sheets[app.sheet].order
      ui.panel("Cuts: {order.title}", height: :fill, () => cut_list(app, finished, step))
      ui.panel("Pieces left", height: :fill, () => piece_list(app, bench))
    })

    title = wording.sheet_title(app.shop.project, app.sheet, app.shop.units)
    ui.panel(title, width: :weighted(5), height: :fill, () => bench_pane(app, bench))
  })

  ui.text(wording.areas(bench, app.shop.project.saw_for(app.sheet), app.shop.units))
  handle_keys(edit app, step, finished.steps.size)
}

fn handle_keys(edit app: App, step: Size, last: Size) {
  for key in [tui.Key.right, :down, :char('l'), :char('j'), :char(' '), :enter] {
    if ui.is_pressed(key) { app.go_to_step(step + 1) }
  }

  for key in [tui.Key.left, :up, :char('h'), :char('k')] {
    if ui.is_pressed(key) { app.go_to_step(step - 1) }
  }

  if ui.is_pressed(:home) { app.go_to_step(0) }
  if ui.is_pressed(:end) { app.go_to_step(last) }
  if ui.is_pressed(:char('t')) { app.change_order() }
  if ui.is_pressed(:char('d')) { app.ask_to_finish_sheet() }
  if ui.is_pressed(:escape) or ui.is_pressed(:char('c')) { app.show_layout() }
}

fn cut_list(app: App, finished: Bench, current: Size) {
  ui.canvas((edit frame) => {
    first = max(0, min(current - 1 - frame.rows / 2, finished.steps.size - frame.rows))
    for row, step in finished.steps[first..].first_items(frame.rows) {
      number = first + row + 1
      action = "{number}".pad_start(2) + " {wording.cut_kind(step)} {step.piece.number}"
      fence = " {measure.show(step.cut.fence, app.shop.units)}"
      room = max(0, frame.columns - fence.size)
      line = tui.truncate(tui.truncate(action, room).pad_end(room) + fence, frame.columns)
      frame.put(0, row, line, Style { reverse: number == current, dim: number < current })
    }
  })
}

// The newest pieces come first.
fn piece_list(app: App, bench: Bench) {
  claim before planner.fate(_, used) { used == app.shop.project.saw_for(app.sheet) }

  pieces = bench.pieces.reversed()
  ui.scroll_list("pieces", pieces.size, takes_focus: false, at => {
    ui.label(
      wording.piece(
        pieces[at],
        app.shop.project,
        app.shop.project.saw_for(app.sheet),
        app.shop.units,
      )
    )
  })
}

fn bench_pane(app: App, bench: Bench) {
  claim before planner.fate(_, used) { used == app.shop.project.saw_for(app.sheet) }

  saw = app.shop.project.saw_for(app.sheet)
  picture = pieces_picture.of(bench, app.shop.project, saw, app.shop.units)
  ui.canvas((edit frame) => { _ = picture.draw(edit frame) })

  // The height is fixed so that the picture stays the same size from step to step.
  ui.column(height: :fixed(6), () => {
    step = bench.steps.last() else return ui.text("No cuts have been made.")
    ui.text(wording.instruction(step, app.shop.units), style: Style { bold: true })
    for line in wording.outcome(step, app.shop.project, saw, app.shop.units) { ui.text(line) }
  })
}
