// The state of the interface, and what the woodworker can do to it. This module knows nothing about
// keys or the screen.
import ./forms { Form }
import ./measure { Units, inch }
import ./planner { Saw }
import ./project { Project }

const usual_saw = Saw { kerf: inch / 8, min_leftover: 6 * inch }

pub type App {
  pub readonly project: Project,
  pub readonly units: Units = :inches,
  // The position of the selected part, or 0 if there are no parts.
  pub readonly selected: Size = 0,
  pub form: Form? = none,
}

pub fn App.new() -> App { App { project: Project.new(usual_saw) } }

// Moves the selection through the list of parts, and wraps around at its ends.
pub fn App.select_by(edit self, offset: Int) {
  if not @project.parts.is_empty() {
    @selected = (@selected + offset).floor_mod(@project.parts.size)
  }
}

// Acts on a form, or fails with the answer that's wrong.
pub fn App.submit(edit self, form: Form) {
  match form.purpose {
    :add_parts => {
      first_new = @project.parts.size
      @project.add_parts(form.design(@units), form.quantity())
      @selected = first_new
    }
  }
}
