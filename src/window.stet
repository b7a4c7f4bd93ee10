// Runs the program on a terminal, from locking the shop to the last save, whatever signal ends it.
import screen_io { ScreenIo }
import sockets
import terminal
import extra/term_ui as ui
import ./app { App }
import ./cut_list
import ./failure { Failure }
import ./keyboard
import ./saving { ShopFile }
import ./storage
import ./view

// How long the program has to finish after a signal such as SIGTERM.
const time_to_stop = 5s

const save_delay = 200ms

// All that an open window holds.
data Window { app: App, file: ShopFile }

pub fn run(folder: Path) -> ui.Ending {
  // **A shop is saved over only after this window has locked its folder, and then read it.**
  claim before storage.load(_) { storage.claim_folder returned _ }
  claim before show(_, _) { storage.load returned _ }
  claim before ShopFile.finish(_, _) { storage.load returned _ }
  claim never uses storage.save except [show, ShopFile.finish]

  // However the screen ends, what's unsaved is then saved.
  claim after show(_, closed) returned _ { ShopFile.finish(_, closed.app.shop) called }
  claim after show(_, closed) failed _ { ShopFile.finish(_, closed.app.shop) called }

  _lock = storage.claim_folder(folder) catch e {
    if e.reason is :busy {
      fail Failure { message: "this shop is open in another window" }
    }

    fail Failure { message: "can't open the shop: {e}" }
  }

  (shop, file) = saving.open(folder)
  var window = Window { app: App.new(shop), file }

  // The screen answers these while it's up. After that, they mustn't cut the last save short.
  sockets.ignore_signals([:int, :term, :hup, :quit], () => {
    shown = show(folder, edit window) catch e {
      window.file.finish(window.app.shop)
      fail Failure { message: "can't use the terminal: {e}" }
    }

    window.file.finish(window.app.shop)
    shown
  })
}

// Takes over the terminal, runs the view until it ends, and then puts the terminal back.
fn show(folder: Path, edit window: Window) -> ui.Ending {
  // With the mouse off, a fence setting can be selected and copied.
  options = ui.Options { uses_mouse: false }
  (ending, received) = terminal.full_screen(time_to_stop, screen => {
    with ScreenIo = screen.io(), ScreenIo = keyboard.WithoutAltEscape {} {
      ui.run(edit window, options, (edit draft, edit provider) => with ui.View = edit provider {
        autosave(edit draft)
        view.show(edit draft.app)
        if ui.is_pressed(:char('p')) { print_to_file(folder, edit draft.app) }
      })
    }
  })

  // If a signal stopped the program, it exits by that signal once main has returned.
  if received is some(signal) { Signals.exit_with_signal(signal) }
  ending
}

// Work goes on after a failure, and the save is tried again.
fn autosave(edit window: Window) {
  claim before ShopFile.save_changes(_, shop) { shop == (old window).app.shop }

  if window.file.is_saved(window.app.shop) {
    window.app.save_problem.clear()
  } else if ui.every("save", save_delay) {
    window.file.save_changes(window.app.shop) catch e { window.app.save_problem = "Not saved: {e}" }
  }
}

fn print_to_file(folder: Path, edit app: App) {
  text = cut_list.of(app.shop.project, app.shop.units)
  path = storage.save_cut_list(folder, app.shop.project.name, text) catch e {
    app.notice = "Can't write the cut list: {e}"
    return
  }

  app.notice = "The cut list is ready to print: {path.display()}"
}
