// The tests in program_tests/ use these helpers to run the real main.
import sockets { FakeSignals }
import system { FakeDisk, FakeEnv, FakeStdin, FakeStdout }
import unix { FakeTerminal }
import extra/tui
import server/scenarios {
  HostProcess, becomes_true, main_host, read_file, start_command, write_file,
}
import ./forms
import ./sample_shops { scattered_shop }
import ./wording

pub const shop_file = "shop/shop.json"

// Runs the scene on a simulated machine that has the program, and on which waiting takes no time.
pub fn on_machine(settings: [Str] = [], scene: fn()) {
  scenarios.run(main, autostart: false, settings: settings, scene)
}

pub fn screen(program: HostProcess) -> Text {
  var pane = tui.Pane.new(80, 24, 0)
  _ = pane.push(program.terminal_output().bytes)
  pane.frame(0).text()
}

// Types the keys, and waits for the screen to show the text.
pub fn press(program: HostProcess, keys: Str, expected: Str) {
  program.type_text(keys)
  expect becomes_true(2s, () => screen(program).contains(expected))
}

pub fn start_program() -> HostProcess { start_command("--shop shop", has_terminal: true) }

pub fn open_shop() -> HostProcess {
  program = start_program()
  press(program, "", "My project")
  program
}

pub fn saved_shop() -> Shop {
  json.decode_saved<Shop>(read_file(shop_file) else panic("it's saved"))
}

// Renames the project in shop.json as another program would, and returns the file's new text.
pub fn rename_outside(name: Str) -> Text {
  var shop = saved_shop()
  shop.project.name = name
  text = json.encode(shop)
  write_file(shop_file, text)
  text
}

pub fn files_in_shop() -> List<Text> {
  paths = main_host().edit_disk((edit disk) => disk.files.keys())
  paths.filter_map(path => path.strip_prefix("shop/").map(name => copy name)).sorted()
}

pub fn sizes(project: Project) -> List<Text> {
  project.parts.map(part => "{part.label} {wording.part_size(part, :inches)}")
}

// What can happen between one save and the next.
type Mishap =
  | change
  | undo
  | replace_file
  | restore_backup(u8)
  | damage_file
  | remove_file
  | put_file_back
  | fail_before_rename
  | fail_after_rename
  | mend_disk

test "what others write is never saved over, and nothing else stops a save" (mishaps: List<Mishap>)
    with Fs, Disk, FileInfo, FileControl = FakeDisk.new() {
  var state = State.new(scattered_shop(0))
  io.make_folders("shop")
  storage.save("shop", state.app.shop)

  // The file as this copy last left it, and what somebody else has put in its place.
  var own = copy Fs.files[shop_file], foreign: List<u8>? = none, is_disk_sound = true
  var backups: List<List<u8>> = [own]
  for at, mishap in mishaps {
    match mishap {
      :change => state.app.submit(forms.rename_project("take {at}"))
      :undo => state.app.undo()
      :replace_file => foreign = copy json.encode(scattered_shop(u64(at + 1))).bytes
      // Straight after a failed save, no program could tell the last file from one that's put back.
      :restore_backup(which) => if state.is_saved() {
        backup = backups[which % backups.size]
        if backup != own { foreign = backup }
      }
      :damage_file => foreign = copy "shopping list".bytes
      :remove_file => {
        _ = Fs.files.swap_remove(shop_file)
        foreign = none
      }
      :put_file_back => {
        Fs.files[shop_file] = own
        foreign = none
      }
      :fail_before_rename => (Disk.syncs_before_failure, is_disk_sound) = (0, false)
      :fail_after_rename => (Disk.syncs_before_failure, is_disk_sound) = (1, false)
      :mend_disk => (Disk.syncs_before_failure, is_disk_sound) = (none, true)
    }

    if foreign is some(contents) { Fs.files[shop_file] = contents }
    had_changes = not state.is_saved()
    save_changes("shop", edit state) catch _ {}

    if foreign is some(contents) {
      expect Fs.files[shop_file] == contents
      if had_changes { expect not state.is_saved() }
      continue
    }

    if Fs.files.get(shop_file) is some(contents) { own = contents }
    backups.push_unique(own)
    if had_changes and is_disk_sound {
      expect state.is_saved() and storage.load("shop") == state.app.shop
    }
  }

  // Her work ends up in the folder, unless it had been saved and something else then replaced it.
  Disk.syncs_before_failure = none
  had_changes = not state.is_saved()
  finish_saving("shop", edit state) catch _ {}
  work = json.encode(state.app.shop).into_bytes()
  expect Fs.files.get(shop_file) == (foreign else work)
  expect Fs.files.get("shop/shop unsaved 1.json")
    == if foreign is not none and had_changes { some(work) } else { none }
}

test "the terminal is put back after q or SIGTERM"
    with Env = FakeEnv { vars: Map(), arguments: ["--shop", "shop"] },
      Fs, Disk, FileInfo, FileControl = FakeDisk.new(),
      Signals = FakeSignals.new(),
      Stdin = FakeStdin { input: [], stays_open: true },
      Stdout, Console = FakeStdout.new(),
      Terminal = FakeTerminal.new() {
  run_as_written()  // If the key or the signal were lost, the program would rightly keep running.
  is_signaled = each(false, true)
  if is_signaled { Signals.after(1s, :term) } else { Stdin.after(1s, "q") }
  _ = main()
  expect Stdout.out.contains("My project") and Terminal.mode is :normal
  expect (Signals.exit_signal == :term) == is_signaled
}
