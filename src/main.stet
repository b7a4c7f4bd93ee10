// plywood [--shop FOLDER] [--print]
//
// Lays out parts on sheets of plywood, and finds an order of edge-to-edge saw cuts.
import cli
import io
import json
import screen_io { ScreenIo }
import settings
import sockets
import system
import terminal
import extra/term_ui as ui
import ./app { App }
import ./cut_list
import ./dialogs
import ./keyboard
import ./project { Project }
import ./shop { Shop }
import ./storage
import ./view

// Lays out parts on sheets of plywood, and finds an order of edge-to-edge saw cuts.
data Options {
  shop: cli.File?,  // the folder for projects and leftovers, in place of ~/plywood-shop
  print: Bool,      // print the open project's cuts, and exit
}

Options is cli.Cli { shop as "--shop FOLDER" }

// Files are reached only through these, and the shop is saved only while it's on the screen.
claim never uses storage.save except [run_on_screen]
claim never uses storage.save except [save_changes]

claim never uses files except [
  storage.load,
  storage.may_be_missing,
  storage.restore_folder,
  storage.save,
  storage.save_aside,
  storage.claim_folder,
  storage.save_cut_list,
]

// A sheet is marked as cut only from the question that asks about it.
claim never uses Project.mark_cut except [dialogs.finish_dialog]

// How long the program has to finish after a signal such as SIGTERM.
const time_to_stop = 5s

const save_delay = 200ms

type Failure { message: LogLine }

type ChangedOutside {}

ChangedOutside is Shown {
  fn text(self) -> LogLine {
    "shop.json was changed outside this window. Start again to open it."
  }
}

type State {
  app: App,
  // The shop that the folder holds. It's none after a save that failed, since that may have
  // replaced the file or not.
  saved: Shop?,
  // What this copy may have left in the file: the shop that it last read there or saved, and each
  // one that it has tried to save since.
  own: List<Frozen<Shop>>,
}
  // **Once a save has succeeded, no earlier one counts as this copy's own.** If one turns up in the
  // file, something else has put it there.
  claim if @saved is some(saved) {
    every shop in @own { shop == saved }
  }

// With no file, this begins a new shop, which isn't saved until it's changed.
fn State.new(loaded: Shop?) -> State {
  shop = loaded else Shop.new()
  State {
    app: App.new(shop),
    saved: shop,
    own: if loaded is none { [] } else { [Frozen.of(shop)] },
  }
}

fn State.is_saved(self) -> Bool { @saved is some(saved) and saved == @app.shop }

fn shop_folder(options: Options) -> Path {
  if options.shop is some(named) { return named.path() }
  home = settings.path("HOME/plywood-shop") catch e { fail Failure { message: "{e}" } }
  home else fail Failure { message: "HOME isn't set, so name a folder with --shop" }
}

fn load(folder: Path) -> Shop? {
  storage.load(folder) catch e { fail Failure { message: "can't read shop.json: {e}" } }
}

fn save_changes(folder: Path, edit state: State) {
  // **Work counts as saved only if the latest save wrote it, and succeeded.**
  claim if succeeds {
    state.saved == state.app.shop
      and ((old state).saved == state.app.shop
        or any storage.save(_, written) returned _ { written == state.app.shop })
  }

  claim if fails { state.saved is none }

  // **A save replaces only this copy's own work.**
  claim before storage.save(_, _) {
    last storage.load(_) returned found
      and if found is some(held) { (old state).own.has(Frozen.of(held)) }
  }

  // A read that finds its own work settles which it was, even if the save then fails.
  claim every storage.load(_) returned found {
    if found is some(held) and (old state).own.has(Frozen.of(held)) {
      every shop in state.own { shop == held or shop == state.app.shop }
    }
  }

  claim every shop in state.own { (old state).own.has(shop) or shop == state.app.shop }

  if state.is_saved() { return }
  state.saved = none

  // The lock doesn't keep out an editor, a restored backup or a sync from another computer.
  found = storage.load(folder) catch json.Error(_) { fail ChangedOutside {} }
  if found is some(held) {
    if not state.own.has(Frozen.of(held)) { fail ChangedOutside {} }
    state.own = [Frozen.of(held)]
  }

  written = Frozen.of(state.app.shop)
  state.own.push_unique(written)
  storage.save(folder, state.app.shop)
  (state.saved, state.own) = (state.app.shop, [written])
}

// Work goes on after a failure, and the save is tried again.
fn autosave(folder: Path, edit state: State) {
  if state.is_saved() {
    state.app.save_problem.clear()
  } else if ui.every("save", save_delay) {
    save_changes(folder, edit state) catch e { state.app.save_problem = "Not saved: {e}" }
  }
}

fn save_cut_list(folder: Path, edit app: App) {
  text = cut_list.of(app.shop.project, app.shop.units)
  path = storage.save_cut_list(folder, app.shop.project.name, text) catch e {
    app.notice = "Can't write the cut list: {e}"
    return
  }

  app.notice = "The cut list is ready to print: {path.display()}"
}

fn print_cut_list(folder: Path) {
  // **A list is printed only from a file that was read,** and printing creates nothing.
  claim before io.write_stdout(_) { io.read returned _ }
  claim never uses files except [files.read]

  shop = load(folder)
    else fail Failure { message: "there's no shop in {system.unquoted_line(folder.display())}" }
  io.write_stdout(cut_list.of(shop.project, shop.units)) catch e {
    fail Failure { message: "can't print: {e}" }
  }
}

fn run_on_screen(folder: Path) -> ui.Ending {
  // **A shop is saved over only after this copy has locked its folder, and then read it.**
  claim before storage.load(_) { storage.claim_folder returned _ }
  claim before show(_, _) { storage.load returned _ }
  claim before finish_saving(_, _) { storage.load returned _ }
  claim never uses storage.save except [show, finish_saving]

  // However the screen ends, what's unsaved is then saved.
  claim after show(_, _) returned _ { finish_saving called }
  claim after show(_, _) failed _ { finish_saving called }

  _lock = storage.claim_folder(folder) catch e {
    if e.reason is :busy {
      fail Failure { message: "this shop is open in another window" }
    }

    fail Failure { message: "can't open the shop: {e}" }
  }

  var state = State.new(load(folder))

  // The screen answers these while it's up. After that, they mustn't cut the last save short.
  sockets.ignore_signals([:int, :term, :hup, :quit], () => {
    shown = show(folder, edit state) catch e {
      finish_saving(folder, edit state)
      fail Failure { message: "can't use the terminal: {e}" }
    }

    finish_saving(folder, edit state)
    shown
  })
}

// Takes over the terminal, runs the view until it ends, and then puts the terminal back.
fn show(folder: Path, edit state: State) -> ui.Ending {
  // With the mouse off, a fence setting can be selected and copied.
  options = ui.Options { uses_mouse: false }
  (ending, received) = terminal.full_screen(time_to_stop, screen => {
    with ScreenIo = screen.io(), ScreenIo = keyboard.WithoutAltEscape {} {
      ui.run(edit state, options, (edit draft, edit provider) => with ui.View = edit provider {
        autosave(folder, edit draft)
        view.show(edit draft.app)
        if ui.is_pressed(:char('p')) { save_cut_list(folder, edit draft.app) }
      })
    }
  })

  // If a signal stopped the program, it exits by that signal once main has returned.
  if received is some(signal) { Signals.exit_with_signal(signal) }
  ending
}

// Saves what has changed, or the whole shop if its file has gone missing.
fn save_last(folder: Path, edit state: State) {
  claim state.app.shop == (old state).app.shop
  claim save_changes called or storage.restore_folder failed _
  claim if succeeds { state.is_saved() }

  // **A shop that was read or saved is written again, unless its file is still there.**
  claim if succeeds and not (old state).own.is_empty() {
    storage.may_be_missing returned false
      or any storage.save(_, written) returned _ { written == state.app.shop }
  }

  is_new_and_unchanged = state.own.is_empty() and state.is_saved()
  if not is_new_and_unchanged and storage.may_be_missing(folder) {
    state.saved = none
    storage.restore_folder(folder)
  }

  save_changes(folder, edit state)
}

fn finish_saving(folder: Path, edit state: State) {
  // **Work that can't be saved goes to a new file,** and no other work does.
  claim save_last returned _ or storage.save_aside called
  claim before storage.save_aside(_, shop) { save_last failed _ and shop == (old state).app.shop }

  save_last(folder, edit state) catch e {
    // The file comes first, since the terminal may have gone.
    outcome = keep_unsaved(folder, state.app.shop)
    Console.print(json.encode(state.app.shop))
    fail Failure {
      message: "can't save, so the text for shop.json is printed above, and {outcome}: {e}",
    }
  }
}

// Returns words that say where the work is kept, or why it isn't.
fn keep_unsaved(folder: Path, shop: Shop) -> LogLine {
  path = storage.save_aside(folder, shop) catch e {
    return "can't be written to a new file either ({e})"
  }

  "kept in {path.display()}"
}

fn run(options: Options) -> u8 {
  folder = shop_folder(options)
  if options.print {
    print_cut_list(folder)
    return 0
  }

  match run_on_screen(folder) {
    :quit => 0
    :interrupted => 130  // as a shell reports Ctrl-C
  }
}

fn main() -> u8 {
  options = cli.read<Options>("plywood") catch e { return cli.report(e) }
  run(options) catch failure { io.report(1, "plywood: {failure.message}") }
}
