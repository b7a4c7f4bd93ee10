// What the screen shows, and what each key does.
import extra/term_ui as ui
import extra/tui { Frame, Style }
import ./app { App }
import ./forms
import ./measure

// This runs again after every key or timer, so it changes the state only inside a handler.
pub fn show(edit app: App) {
  ui.panel("Parts", height: :fill, () => ui.canvas((edit frame) => draw_parts(edit frame, app)))
  if ui.is_pressed(:char('a'), help: "add parts") { app.form = forms.add_parts() }
  if ui.is_pressed(:tab) { app.select_by(1) }
  if ui.is_pressed(:tab, mods: :shift) { app.select_by(-1) }
  if ui.is_pressed(:char('q'), help: "quit") { ui.quit() }
  ui.key_help()
  form_dialog(edit app)
}

fn draw_parts(edit frame: Frame, app: App) {
  parts = app.project.parts
  first = max(0, min(app.selected - frame.rows / 2, parts.size - frame.rows))
  for row, part in parts[first..].first_items(frame.rows) {
    size = measure.show_size(part.design.length, part.design.width, app.units)
    style = Style { reverse: first + row == app.selected }
    frame.put(0, row, "{part.label} {part.design.name} {size}", style)
  }
}

// Enter goes to the next field, and in the last one it submits the form.
fn form_dialog(edit app: App) {
  var form = app.form.take() else return
  var is_open = true
  ui.dialog("form", copy form.title, width: :fixed(60), () => {
    for at in 0..form.fields.size {
      if not field_row(edit form.fields[at]) { continue }
      if form.fields.get(at + 1) is some(next) {
        ui.focus(next.topic.name)
        continue
      }

      app.submit(form) catch bad {
        form.mistake = "{bad.topic.label}: {bad.reason}"
        ui.focus(bad.topic.name)
        continue
      }

      is_open = false
    }

    ui.text(form.mistake, style: ui.theme().error)
    ui.label("Enter next or finish · Tab move · Esc cancel", style: ui.theme().muted)
    if ui.is_pressed(:escape) { is_open = false }
  })

  if is_open { app.form = form }
}

// Returns true when Enter is pressed in the field.
fn field_row(edit field: forms.Field) -> Bool {
  var is_entered = false
  ui.row(gap: 1, () => {
    ui.label(field.topic.label, align: :right, width: :fixed(30))
    is_entered = ui.text_input(field.topic.name, edit field.typed, placeholder: field.default)
  })

  is_entered
}
