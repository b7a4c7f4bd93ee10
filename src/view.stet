// What the screens have in common: the status line and the keys that work everywhere.
import extra/term_ui as ui
import extra/tui { Style }
import ./app { App }
import ./cuts_view
import ./dialogs
import ./layout_view
import ./planner { Plan }

// This runs again after every key or timer, so it changes the state only inside a handler.
pub fn show(edit app: App) {
  // A notice lasts until the next key, which still goes on to its handler.
  ui.intercept_keys(_ => {
    app.notice.clear()
    false
  })

  plan: Plan? = if app.has_sheet() { app.shop.project.plan(app.sheet) } else { none }
  if app.step is some(step) and plan is some(:cuts(bench)) {
    cuts_view.show(edit app, bench, step)
  } else {
    layout_view.show(edit app, plan)
  }

  if not app.save_problem.is_empty() { ui.text(app.save_problem, style: ui.theme().error) }
  if app.notice.is_empty() {
    ui.label(
      if app.step is none { layout_view.hint } else { cuts_view.hint },
      style: ui.theme().muted,
    )
  } else {
    ui.text(app.notice, style: Style { color: :yellow, bold: true })
  }

  if ui.is_pressed(:char(']')) { app.turn_page(1) }
  if ui.is_pressed(:char('[')) { app.turn_page(-1) }
  if ui.is_pressed(:char('u')) { app.undo() }
  if ui.is_pressed(:char('m')) { app.switch_units() }
  if ui.is_pressed(:char('?')) { app.dialog = :help }
  if ui.is_pressed(:char('q')) { ui.quit() }
  dialogs.show(edit app)
}
