// The screen that steps through a sheet's cuts.
import extra/term_ui as ui
import extra/tui { Style }
import ./app { App }
import ./bench { Bench, Piece }
import ./diagram { Diagram, Shape }
import ./measure
import ./planner
import ./wording

const uncut_wood = Style { color: :numbered(16), background: :numbered(180) }
const finished_part = Style { color: :numbered(16), background: :numbered(114) }
const leftover = Style { color: :numbered(16), background: :numbered(153) }

pub const hint = "arrows step · t another order · d done, keep leftovers · Esc back"

// Shows the bench after `step` of its cuts.
pub fn show(edit app: App, finished: Bench, step: Size) {
  bench = finished.after(step)
  ui.row(height: :fill, () => {
    ui.column(width: :weighted(3), () => {
      order = app.shop.project.sheets[app.sheet].order
      ui.panel("Cuts: {order.title}", height: :fill, () => cut_list(app, finished, step))
      ui.panel("Pieces left", height: :fill, () => piece_list(app, bench))
    })

    title = wording.sheet_title(app.shop.project, app.sheet, app.shop.units)
    ui.panel(title, width: :weighted(5), height: :fill, () => bench_pane(app, bench))
  })

  ui.text(wording.areas(bench, app.shop.project.saw_for(app.sheet), app.shop.units))
  handle_keys(edit app, step, finished.steps.size)
}

fn handle_keys(edit app: App, step: Size, last: Size) {
  for key in [tui.Key.right, :down, :char('l'), :char('j'), :char(' '), :enter] {
    if ui.is_pressed(key) { app.go_to_step(step + 1) }
  }

  for key in [tui.Key.left, :up, :char('h'), :char('k')] {
    if ui.is_pressed(key) { app.go_to_step(step - 1) }
  }

  if ui.is_pressed(:home) { app.go_to_step(0) }
  if ui.is_pressed(:end) { app.go_to_step(last) }
  if ui.is_pressed(:char('t')) { app.change_order() }
  if ui.is_pressed(:char('d')) { app.finish_sheet() }
  if ui.is_pressed(:escape) or ui.is_pressed(:char('c')) { app.show_layout() }
}

fn cut_list(app: App, finished: Bench, current: Size) {
  ui.canvas((edit frame) => {
    first = max(0, min(current - 1 - frame.rows / 2, finished.steps.size - frame.rows))
    for row, step in finished.steps[first..].first_items(frame.rows) {
      number = first + row + 1
      action = "{number}".pad_start(2) + " {wording.cut_kind(step)} {step.piece.number}"
      fence = measure.show(step.cut.fence, app.shop.units)
      line = action.pad_end(max(0, frame.columns - fence.size - 1)) + " {fence}"
      frame.put(0, row, line, Style { reverse: number == current, dim: number < current })
    }
  })
}

// The newest pieces come first.
fn piece_list(app: App, bench: Bench) {
  pieces = bench.pieces.reversed()
  ui.scroll_list("pieces", pieces.size, takes_focus: false, at => {
    ui.label(
      wording.piece(
        pieces[at],
        app.shop.project,
        app.shop.project.saw_for(app.sheet),
        app.shop.units,
      )
    )
  })
}

fn bench_pane(app: App, bench: Bench) {
  // A sliver can share its cells with a neighbor, so whatever has a label is drawn last.
  shapes = bench.pieces.map(piece => shape(app, piece)).sorted_by(drawn => drawn.label.size > 0)
  picture = Diagram { sheet: bench.sheet, kerf: bench.kerf, shapes, step: bench.steps.last() }
  ui.canvas((edit frame) => { _ = picture.draw(edit frame) })

  // The height is fixed so that the picture stays the same size from step to step.
  ui.column(height: :fixed(6), () => {
    step = bench.steps.last() else return ui.text("No cuts have been made.")
    ui.text(wording.instruction(step, app.shop.units), style: Style { bold: true })
    for line in wording.outcome(
      step,
      app.shop.project,
      app.shop.project.saw_for(app.sheet),
      app.shop.units,
    ) {
      ui.text(line)
    }
  })
}

fn shape(app: App, piece: Piece) -> Shape {
  (rect, size) = (piece.rect, wording.rect_size(piece.rect, app.shop.units))
  label = "{piece.number}"
  match planner.fate(piece, app.shop.project.saw_for(app.sheet)) {
    :to_cut => {
      labels = piece.parts.map(outline => app.shop.project.parts[outline.part].label)
      Shape { rect, label, name: "({labels.join(" ")})", size, fill_style: uncut_wood }
    }
    :part(outline) => {
      part = app.shop.project.parts[outline.part]
      Shape {
        rect,
        label: part.label,
        name: part.design.name,
        size: wording.part_size(part, app.shop.units),
        fill_style: finished_part,
      }
    }
    :leftover => Shape { rect, label, name: "leftover", size, fill_style: leftover }
    :scrap => Shape { rect, label: "", fill: "░", fill_style: Style { dim: true } }
  }
}
