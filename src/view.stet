// What the screens have in common: the status line, the dialogs and the keys that work everywhere.
import extra/term_ui as ui
import extra/tui { Style }
import ./app { App }
import ./cuts_view
import ./forms
import ./layout_view
import ./planner { Plan }

// This runs again after every key or timer, so it changes the state only inside a handler.
pub fn show(edit app: App) {
  // A notice lasts until the next key, which still goes on to its handler.
  ui.intercept_keys(_ => {
    app.notice.clear()
    false
  })

  plan: Plan? = if app.has_sheet() { app.project.plan(app.sheet) } else { none }
  if app.step is some(step) and plan is some(:cuts(bench)) {
    cuts_view.show(edit app, bench, step)
  } else {
    layout_view.show(edit app, plan)
  }

  if app.notice.is_empty() {
    ui.label(
      if app.step is none { layout_view.hint } else { cuts_view.hint },
      style: ui.theme().muted,
    )
  } else {
    ui.text(app.notice, style: Style { color: :yellow, bold: true })
  }

  if ui.is_pressed(:char(']')) { app.turn_page(1) }
  if ui.is_pressed(:char('[')) { app.turn_page(-1) }
  if ui.is_pressed(:char('q')) { ui.quit() }
  form_dialog(edit app)
}

// Enter goes to the next field, and in the last one it submits the form.
fn form_dialog(edit app: App) {
  var form = app.form.take() else return
  var is_open = true
  ui.dialog("form", copy form.title, width: :fixed(60), () => {
    for at in 0..form.fields.size {
      if not field_row(edit form.fields[at]) { continue }
      if form.fields.get(at + 1) is some(next) {
        ui.focus(next.topic.name)
        continue
      }

      app.submit(form) catch bad {
        form.mistake = "{bad.topic.label}: {bad.reason}"
        ui.focus(bad.topic.name)
        continue
      }

      is_open = false
    }

    ui.text(form.mistake, style: ui.theme().error)
    ui.label("Enter next or finish · Tab move · Esc cancel", style: ui.theme().muted)
    if ui.is_pressed(:escape) { is_open = false }
  })

  if is_open { app.form = form }
}

// Returns true when Enter is pressed in the field.
fn field_row(edit field: forms.Field) -> Bool {
  var is_entered = false
  ui.row(gap: 1, () => {
    ui.label(field.topic.label, align: :right, width: :fixed(30))
    is_entered = ui.text_input(field.topic.name, edit field.typed, placeholder: field.default)
  })

  is_entered
}
