// The boxes that open on top of a screen.
import extra/term_ui as ui
import extra/tui
import ./app { App }
import ./forms { Form }
import ./project { Project }
import ./shop { open_row }
import ./wording

const help = """
  Tab, Shift-Tab   pick a part          a  add parts
  Enter            place it here, or    e  change the part
                   place the next one   x  delete the part
  arrows, hjkl     slide until it snaps s  add a new sheet
  with Shift       nudge                w  use a leftover
  r                turn it              X  remove the sheet
  Backspace        take it off          b  set the blade
  f                fill the sheets with every unplaced part

  [ ]              other sheets         m  inches or millimeters
  c                show the cuts        u  undo
  p                print the cuts       q  quit
  o                projects
  """

pub fn show(edit app: App) {
  match copy app.dialog {
    some(:form(form)) => form_dialog(edit app, form)
    some(:rack(selected)) => rack_dialog(edit app, selected)
    some(:projects(selected)) => projects_dialog(edit app, selected)
    some(:finish(leftovers)) => finish_dialog(edit app, leftovers)
    some(:help) => ui.dialog("help", "Keys", width: :fixed(70), () => {
      for line in help.lines() { ui.label(line) }
      footer(edit app, "")
    })
    none => {}
  }
}

// Ends a dialog with a line about its keys.
fn footer(edit app: App, keys: Str) {
  ui.label("{keys}Esc close", style: ui.theme().muted)
  if ui.is_pressed(:escape) { app.dialog = none }
}

// Enter goes to the next field, and in the last one it submits the form.
fn form_dialog(edit app: App, take form: Form) {
  ui.dialog("form", copy form.title, width: :fixed(60), () => {
    var is_submitted = false
    for at in 0..form.fields.size {
      if not field_row(edit form.fields[at]) { continue }
      if form.fields.get(at + 1) is some(next) {
        ui.focus(next.topic.name)
      } else {
        is_submitted = true
      }
    }

    ui.text(form.mistake, style: ui.theme().error)
    app.dialog = :form(form)
    if is_submitted { submit(edit app, form) }
    footer(edit app, "Enter next or finish · Tab move · ")
  })
}

fn submit(edit app: App, form: Form) {
  app.submit(form) catch bad {
    app.dialog = :form(Form { ..form, mistake: "{bad.topic.label}: {bad.reason}" })
    return ui.focus(bad.topic.name)
  }

  app.dialog = none
}

// Returns true when Enter is pressed in the field.
fn field_row(edit field: forms.Field) -> Bool {
  var is_entered = false
  ui.row(gap: 1, () => {
    ui.label(field.topic.label, align: :right, width: :fixed(30))
    ui.with_size(height: :fixed(1), (columns, _) => {
      placeholder = tui.truncate(field.default, columns)
      is_entered = ui.text_input(field.topic.name, edit field.typed, placeholder: placeholder)
    })
  })

  is_entered
}

// Enter steps through the cuts, so neither it nor a second `d` may count as a yes.
fn finish_dialog(edit app: App, leftovers: Size) {
  // **No sheet is marked as cut until she has said yes.**
  claim before Project.mark_cut(_, _) { last ui.is_pressed(:char('y')) returned true }

  ui.dialog("finish", "Done cutting?", width: :fixed(64), () => {
    kept = leftovers.with_noun("leftover", "leftovers")
    ui.text("Mark sheet {app.sheet + 1} as cut, and put {kept} on the rack?")
    if ui.is_pressed(:char('y')) {
      app.finish_sheet()
      app.dialog = none
    }

    if ui.is_pressed(:char('n')) { app.dialog = none }
    footer(edit app, "y yes · n no · ")
  })
}

fn rack_dialog(edit app: App, was_selected: Size) {
  ui.dialog("rack", "Leftovers (along the grain × across it)", width: :fixed(60), () => {
    rack = app.shop.rack
    if rack.is_empty() {
      ui.text("The rack is empty. When you've cut a sheet, press c and then d to keep what's left.")
      return footer(edit app, "")
    }

    selected = ui.list("leftovers", rack.size, was_selected, height: :at_most(12), at => {
      ui.label(wording.board(rack[at], app.shop.units))
    })

    app.dialog = :rack(selected)
    if ui.is_pressed(:char('x')) { app.discard_leftover(selected) }
    if ui.is_pressed(:enter) {
      app.use_leftover(selected)
      app.dialog = none
    }

    footer(edit app, "Enter use as a sheet · x throw away · ")
  })
}

fn projects_dialog(edit app: App, was_selected: Size) {
  ui.dialog("projects", "Projects", width: :fixed(60), () => {
    names = List.filled_by(app.shop.row_count(), row => {
      name = app.shop.listed(row).name
      if row == open_row { "{name} (open)" } else { name }
    })

    selected =
      ui.list("names", names.size, was_selected, height: :at_most(12), row => ui.label(names[row]))
    app.dialog = :projects(selected)

    is_shelved = selected != open_row
    if ui.is_pressed(:enter) {
      if is_shelved { app.open_project(selected) }
      app.dialog = none
    }

    if ui.is_pressed(:char('n')) { app.dialog = :form(forms.start_project()) }
    if ui.is_pressed(:char('c')) {
      app.dialog = :form(forms.copy_project(selected, app.shop.listed(selected).name))
    }

    if is_shelved {
      if ui.is_pressed(:char('x')) { app.delete_project(selected) }
      footer(edit app, "Enter open · n new · c copy · x delete · ")
    } else {
      if ui.is_pressed(:char('e')) {
        app.dialog = :form(forms.rename_project(app.shop.project.name))
      }

      footer(edit app, "n new · c copy · e rename · ")
    }
  })
}
