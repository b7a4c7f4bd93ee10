// The tests in program_tests/ use these helpers to run the real main.
import json
import sockets { FakeSignals }
import system { FakeDisk, FakeEnv, FakeStdin, FakeStdout }
import unix { FakeTerminal }
import extra/tui
import server/scenarios {
  HostProcess, becomes_true, main_host, read_file, start_command, write_file,
}
import ./shop { Shop }
import ./wording

pub const shop_file = "shop/shop.json"

// Runs the scene on a simulated machine that has the program, and on which waiting takes no time.
pub fn on_machine(settings: [Str] = [], scene: fn()) {
  scenarios.run(main, autostart: false, settings: settings, scene)
}

pub fn screen(program: HostProcess) -> Text {
  var pane = tui.Pane.new(80, 24, 0)
  _ = pane.push(program.terminal_output().bytes)
  pane.frame(0).text()
}

// Types the keys, and waits for the screen to show the text.
pub fn press(program: HostProcess, keys: Str, expected: Str) {
  program.type_text(keys)
  expect becomes_true(2s, () => screen(program).contains(expected))
}

pub fn start_program() -> HostProcess { start_command("--shop shop", has_terminal: true) }

pub fn open_shop() -> HostProcess {
  program = start_program()
  press(program, "", "My project")
  program
}

pub fn saved_shop() -> Shop {
  json.decode_saved<Shop>(read_file(shop_file) else panic("it's saved"))
}

// Renames the project in shop.json as another program would, and returns the file's new text.
pub fn rename_outside(name: Str) -> Text {
  var shop = saved_shop()
  shop.project.name = name
  text = json.encode(shop)
  write_file(shop_file, text)
  text
}

pub fn files_in_shop() -> List<Text> {
  paths = main_host().edit_disk((edit disk) => disk.files.keys())
  paths.filter_map(path => path.strip_prefix("shop/").map(name => copy name)).sorted()
}

pub fn sizes(project: Project) -> List<Text> {
  project.parts.map(part => "{part.label} {wording.part_size(part, :inches)}")
}

test "the terminal is put back after q or SIGTERM"
    with Env = FakeEnv { vars: Map(), arguments: ["--shop", "shop"] },
      Fs, Disk, FileInfo, FileControl = FakeDisk.new(),
      Signals = FakeSignals.new(),
      Stdin = FakeStdin { input: [], stays_open: true },
      Stdout, Console = FakeStdout.new(),
      Terminal = FakeTerminal.new() {
  run_as_written()  // If the key or the signal were lost, the program would rightly keep running.
  is_signaled = each(false, true)
  if is_signaled { Signals.after(1s, :term) } else { Stdin.after(1s, "q") }
  _ = main()
  expect Stdout.out.contains("My project") and Terminal.mode is :normal
  expect (Signals.exit_signal == :term) == is_signaled
}
