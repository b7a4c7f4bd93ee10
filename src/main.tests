// These tests run the real main on a simulated machine, where waiting takes no time.
import sockets { FakeSignals }
import system { FakeDisk, FakeEnv, FakeStdin, FakeStdout }
import unix { FakeTerminal }
import extra/tui
import server/scenarios {
  CommandResult, HostProcess, becomes_true, main_host, read_file, run_command, start_command, wait,
  write_file,
}
import ./forms
import ./keys {
  change_part, copy_project, cut_sheet, down, new_sheet, one_door, one_shelf, one_side, parts_of,
  placed_shelf, rename_project, sheet_of, start_project,
}
import ./project { Spot }
import ./sample_shops { older_file, scattered_shop }
import ./wording

pub const shop_file = "shop/shop.json"

// Runs the scene on a simulated machine that has the program, and on which waiting takes no time.
pub fn on_machine(settings: [Str] = [], scene: fn()) {
  scenarios.run(main, autostart: false, settings: settings, scene)
}

pub fn screen(program: HostProcess) -> Text {
  var pane = tui.Pane.new(80, 24, 0)
  _ = pane.push(program.terminal_output().bytes)
  pane.frame(0).text()
}

// Types the keys, and waits for the screen to show the text.
pub fn press(program: HostProcess, keys: Str, expected: Str) {
  program.type_text(keys)
  expect becomes_true(2s, () => screen(program).contains(expected))
}

pub fn start_program() -> HostProcess { start_command("--shop shop", has_terminal: true) }

pub fn open_shop() -> HostProcess {
  program = start_program()
  press(program, "", "My project")
  program
}

pub fn saved_shop() -> Shop {
  json.decode_saved<Shop>(read_file(shop_file) else panic("it's saved"))
}

// Renames the project in shop.json as another program would, and returns the file's new text.
pub fn rename_outside(name: Str) -> Text {
  var shop = saved_shop()
  shop.project.name = name
  text = json.encode(shop)
  write_file(shop_file, text)
  text
}

pub fn files_in_shop() -> List<Text> {
  paths = main_host().edit_disk((edit disk) => disk.files.keys())
  paths.filter_map(path => path.strip_prefix("shop/").map(name => copy name)).sorted()
}

pub fn sizes(project: Project) -> List<Text> {
  project.parts.map(part => "{part.label} {wording.part_size(part, :inches)}")
}

test "the work is there next time, however the program was stopped" with scenarios {
  on_machine(() => {
    first = open_shop()
    press(first, "{placed_shelf}cdy", "2 leftovers went on the rack")
    match each("q", "Ctrl-C", "SIGTERM", "SIGHUP", "power cut") {
      "q" => {
        first.type_text("q")
        expect first.wait_for_exit(2s) == 0
      }
      "Ctrl-C" => {
        first.type_text("\x03")
        expect first.wait_for_exit(2s) == 130
      }
      "SIGTERM" => first.signal(:term)
      "SIGHUP" => first.signal(:hup)
      else => {
        _ = first.wait_for_exit(1s)
        main_host().power_loss()
      }
    }

    expect first.wait_for_exit(2s) is not none
    press(open_shop(), "w", `plywood 96" × 36 7/8"`)
  })
}

test "a copy and its original are saved apart, and the copy outlives it" with scenarios {
  on_machine(() => {
    first = open_shop()
    press(first, "{parts_of(3, "20", "10")}\tx{copy_project("Wide")}", "Copied My project.")
    wait(1s)
    expect sizes(saved_shop().project) == [`A 20" × 10"`, `C 20" × 10"`]
    first.type_text("{change_part(length: "26")}{parts_of(1, "5", "4")}q")
    expect first.wait_for_exit(2s) == 0

    second = start_program()
    press(second, "", "Wide")
    expect screen(second).contains(`A part 26" × 10"`)
    both = saved_shop()
    expect sizes(both.project) == [`A 26" × 10"`, `C 20" × 10"`, `B 5" × 4"`]
    expect both.shelved.size == 1 and sizes(both.shelved[0]) == [`A 20" × 10"`, `C 20" × 10"`]

    press(second, "o{down}x", "Deleted My project.")
    wait(1s)
    expect saved_shop().project == both.project and saved_shop().shelved.is_empty()
  })
}

test "changes are saved promptly, even while keys keep coming" with scenarios {
  on_machine(() => {
    program = open_shop()
    program.type_text(placed_shelf)
    for _ in 0..6 {
      program.type_text("L")
      wait(50ms)
    }

    main_host().power_loss()
    expect read_file(shop_file) is some(saved) and saved.contains("shelf")
  })
}

test "whatever fails, shop.json holds her work as it was after some key" with scenarios {
  var shop = scattered_shop(1)
  at_first = json.encode(shop)
  shop.finish_sheet(0)
  once_cut = json.encode(shop)
  shop.use_leftover(0)
  at_last = json.encode(shop)

  on_machine(() => {
    write_file(shop_file, at_first)
    program = open_shop()
    exit_code = simulate(() => {
      program.type_text(cut_sheet)
      wait(300ms)  // The first change is saved as she works, and the second as she quits.
      program.type_text("w\rq")
      program.wait_for_exit(1h)
    })

    main_host().power_loss()
    kept = read_file(shop_file) else panic("the file is still there")
    expect exit_code is not none and [at_first, once_cut, at_last].has(kept)
    if exit_code == 0 { expect kept == at_last }
  })
}

test "a full disk is reported until there's room" with scenarios {
  on_machine(() => {
    program = open_shop()
    main_host().edit_disk((edit disk) => disk.free_bytes = 0)
    press(program, placed_shelf, "Not saved")
    main_host().edit_disk((edit disk) => disk.free_bytes = 1 << 20)
    expect becomes_true(2s, () => not screen(program).contains("Not saved"))
    expect read_file(shop_file) is some(saved) and saved.contains("shelf")
  })
}

// A save can fail after it has replaced the file, as when the folder can't be synced.
test "an undo is saved, even if the change that it undoes seemed not to be" with scenarios {
  on_machine(() => {
    program = open_shop()
    press(program, placed_shelf, "Can be cut")
    wait(1s)
    with_shelf = read_file(shop_file)

    good_syncs = each(0, 1)
    main_host().edit_disk((edit disk) => disk.syncs_before_failure = good_syncs)
    press(program, "x", "Not saved")
    press(program, "u", "A shelf")
    main_host().edit_disk((edit disk) => disk.syncs_before_failure = none)
    program.type_text("q")
    expect program.wait_for_exit(2s) == 0 and read_file(shop_file) == with_shelf
  })
}

test "a shop.json that was replaced while the shop was open isn't saved over" with scenarios {
  on_machine(() => {
    program = open_shop()
    press(program, placed_shelf, "Can be cut")
    wait(1s)

    from_elsewhere = json.encode(scattered_shop(1))
    write_file(shop_file, from_elsewhere)
    press(program, "m", "millimeters")
    wait(1s)
    expect read_file(shop_file) == from_elsewhere
    expect screen(program).contains("Not saved: shop.json was changed outside this window")

    program.type_text("q")
    expect program.wait_for_exit(2s) == 1 and program.stdout().contains(`"name":"shelf"`)
    expect read_file(shop_file) == from_elsewhere
  })
}

test "a backup from earlier in the same run isn't saved over" with scenarios {
  on_machine(() => {
    program = open_shop()
    press(program, new_sheet, "Sheet 1 of 1")
    wait(1s)
    backup = read_file(shop_file) else panic("the sheet is saved")
    press(program, one_shelf, "A shelf")
    wait(1s)
    expect read_file(shop_file) is some(saved) and saved.contains("shelf")

    write_file(shop_file, backup)
    press(program, one_door, "Not saved")
    program.type_text("q")
    expect program.wait_for_exit(2s) == 1 and read_file(shop_file) == backup
    expect program.stdout().contains(`"name":"shelf"`)
      and program.stdout().contains(`"name":"door"`)
  })
}

test "an empty shop that something else wrote isn't saved over" with scenarios {
  on_machine(() => {
    program = open_shop()
    if each(true, false) { press(program, placed_shelf, "Can be cut") }
    wait(1s)

    emptied = json.encode(Shop.new())
    write_file(shop_file, emptied)
    press(program, "m", "Not saved")
    program.type_text("q")
    expect program.wait_for_exit(2s) == 1 and read_file(shop_file) == emptied
  })
}

test "a backup that's restored while saves are failing isn't saved over" with scenarios {
  on_machine(() => {
    program = open_shop()
    press(program, placed_shelf, "Can be cut")
    wait(1s)
    backup = read_file(shop_file) else panic("the shelf is saved")

    // The first try replaces the file, and then fails. The later ones don't get that far.
    main_host().edit_disk((edit disk) => disk.syncs_before_failure = 1)
    press(program, "m", "Not saved")
    wait(1s)
    expect read_file(shop_file) != backup

    write_file(shop_file, backup)
    main_host().edit_disk((edit disk) => disk.syncs_before_failure = none)
    program.type_text("q")
    expect program.wait_for_exit(2s) == 1 and read_file(shop_file) == backup
  })
}

// What can happen between one save and the next.
type Mishap =
  | change
  | undo
  | replace_file
  | restore_backup(u8)
  | damage_file
  | remove_file
  | put_file_back
  | fail_before_rename
  | fail_after_rename
  | mend_disk

test "what others write is never saved over, and nothing else stops a save" (mishaps: List<Mishap>)
    with Fs, Disk, FileInfo, FileControl = FakeDisk.new() {
  var state = State.new(scattered_shop(0))
  io.make_folders("shop")
  storage.save("shop", state.app.shop)

  // The file as this copy last left it, and what somebody else has put in its place.
  var own = copy Fs.files[shop_file], foreign: List<u8>? = none, is_disk_sound = true
  var backups: List<List<u8>> = [own]
  for at, mishap in mishaps {
    match mishap {
      :change => state.app.submit(forms.rename_project("take {at}"))
      :undo => state.app.undo()
      :replace_file => foreign = copy json.encode(scattered_shop(u64(at + 1))).bytes
      // Straight after a failed save, no program could tell the last file from one that's put back.
      :restore_backup(which) => if state.is_saved() {
        backup = backups[which % backups.size]
        if backup != own { foreign = backup }
      }
      :damage_file => foreign = copy "shopping list".bytes
      :remove_file => {
        _ = Fs.files.swap_remove(shop_file)
        foreign = none
      }
      :put_file_back => {
        Fs.files[shop_file] = own
        foreign = none
      }
      :fail_before_rename => (Disk.syncs_before_failure, is_disk_sound) = (0, false)
      :fail_after_rename => (Disk.syncs_before_failure, is_disk_sound) = (1, false)
      :mend_disk => (Disk.syncs_before_failure, is_disk_sound) = (none, true)
    }

    if foreign is some(contents) { Fs.files[shop_file] = contents }
    had_changes = not state.is_saved()
    save_changes("shop", edit state) catch _ {}

    if foreign is some(contents) {
      expect Fs.files[shop_file] == contents
      if had_changes { expect not state.is_saved() }
      continue
    }

    if Fs.files.get(shop_file) is some(contents) { own = contents }
    backups.push_unique(own)
    if had_changes and is_disk_sound {
      expect state.is_saved() and storage.load("shop") == state.app.shop
    }
  }

  // Her work ends up in the folder, unless it had been saved and something else then replaced it.
  Disk.syncs_before_failure = none
  had_changes = not state.is_saved()
  finish_saving("shop", edit state) catch _ {}
  work = json.encode(state.app.shop).into_bytes()
  expect Fs.files.get(shop_file) == (foreign else work)
  expect Fs.files.get("shop/shop unsaved 1.json")
    == if foreign is not none and had_changes { some(work) } else { none }
}

test "work that can't be saved is printed at the end" with scenarios {
  on_machine(() => {
    program = open_shop()
    main_host().edit_disk((edit disk) => disk.free_bytes = 0)
    program.type_text("{placed_shelf}q")
    expect program.wait_for_exit(2s) == 1 and program.stdout().contains(`"name":"shelf"`)
    expect program.stderr().contains("can't be written to a new file either")
    expect files_in_shop().is_empty()
  })
}

test "work that can't be saved goes to a new file, which opens in place of shop.json"
    with scenarios {
  on_machine(() => {
    first = open_shop()
    first.type_text(one_side)
    wait(1s)
    synced = rename_outside("Synced")
    press(first, one_shelf, "Not saved")
    first.signal(:hup)
    expect first.wait_for_exit(2s) is not none and read_file(shop_file) == synced
    expect files_in_shop() == ["shop unsaved 1.json", "shop.json"]
    kept = read_file("shop/shop unsaved 1.json") else panic("it's listed")

    second = start_program()
    press(second, "", "Synced")
    _ = rename_outside("Synced again")
    second.type_text("{one_door}q")
    expect second.wait_for_exit(2s) == 1 and second.stdout().contains(`"name":"door"`)
    expect second.stderr().contains("shop unsaved 2.json")
    expect read_file("shop/shop unsaved 1.json") == kept

    write_file(shop_file, kept)
    press(open_shop(), "", "B shelf")
    expect sizes(saved_shop().project) == [`A 72" × 11"`, `B 30" × 11"`]
  })
}

// Each way to end the program, and its exit code if all is saved and if not.
table Exit     | usual: Int | unsaved: Int {
  q            | 0          | 1
  ctrl_c       | 130        | 1
  closed_input | 130        | 1
  hangup       | 129        | 129
  interrupt    | 130        | 130
  quit         | 131        | 131
  terminate    | 143        | 143
}

fn end_by(program: HostProcess, exit: Exit) -> Int? {
  match exit {
    :q => program.type_text("q")
    :ctrl_c => program.type_text("\x03")
    :closed_input => program.close_input()
    :hangup => program.signal(:hup)
    :interrupt => program.signal(:int)
    :quit => program.signal(:quit)
    :terminate => program.signal(:term)
  }

  program.wait_for_exit(2s)
}

// Returns a run whose shop has a side, and has been saved.
fn with_saved_side() -> HostProcess {
  program = open_shop()
  program.type_text(one_side)
  wait(1s)
  program
}

test "with nothing unsaved, ending writes no file for unsaved work" with scenarios {
  on_machine(() => {
    (program, exit) = (with_saved_side(), each(Exit.all))
    synced = rename_outside("Synced")
    expect end_by(program, exit) == exit.usual and read_file(shop_file) == synced
    expect files_in_shop() == ["shop.json"]
  })
}

test "whatever stops a save, every ending leaves her work in the folder and replaces nothing"
    with scenarios {
  on_machine(() => {
    (program, exit) = (with_saved_side(), each(Exit.all))
    var work = saved_shop()
    work.units = :millimeters

    match each("changed", "damaged", "denied") {
      "changed" => _ = rename_outside("Synced")
      "damaged" => write_file(shop_file, "shopping list")
      else => main_host().edit_disk((edit disk) => disk.denied = [shop_file])
    }

    for number in [1, 2, 4] {
      write_file("shop/shop unsaved {number}.json", "take {number}")
    }

    var expected = main_host().edit_disk((edit disk) => copy disk.files)
    expected["shop/shop unsaved 3.json"] = json.encode(work).into_bytes()

    press(program, "m", "millimeters")
    expect end_by(program, exit) == exit.unsaved
    expect program.stdout().contains(json.encode(work))
    expect program.stderr().contains("shop/shop unsaved 3.json")
    main_host().power_loss()
    expect main_host().edit_disk((edit disk) => copy disk.files) == expected
  })
}

test "whatever fails, the file of unsaved work is whole or absent, and is named only if it's kept"
    with scenarios {
  on_machine(() => {
    program = with_saved_side()
    var work = saved_shop()
    work.units = :millimeters
    synced = rename_outside("Synced")
    press(program, "m", "Not saved")
    exit_code = simulate(() => {
      program.type_text("q")
      program.wait_for_exit(1h)
    })

    main_host().power_loss()
    expect exit_code is some(code) and code != 0 and read_file(shop_file) == synced
    kept = read_file("shop/shop unsaved 1.json")
    if kept is not none or program.stderr().contains("kept in") { expect kept == json.encode(work) }
  })
}

fn delete_shop_file() {
  main_host().edit_disk((edit disk) => { _ = disk.files.swap_remove(shop_file) })
}

test "a shop.json that has gone missing is written again at the end" with scenarios {
  on_machine(() => {
    first = with_saved_side()
    saved = read_file(shop_file)
    delete_shop_file()
    expect end_by(first, :q) == 0 and read_file(shop_file) == saved

    second = open_shop()
    press(second, "", "A side")
    delete_shop_file()
    expect end_by(second, :hangup) is not none and read_file(shop_file) == saved
    expect files_in_shop() == ["shop.json"]
  })
}

test "at every ending, a missing shop.json is written again, or else is work that can't be saved"
    with scenarios {
  on_machine(() => {
    work = json.encode(scattered_shop(1))
    write_file(shop_file, work)
    (program, exit) = (open_shop(), each(Exit.all))
    delete_shop_file()

    match each("nothing else", "shop.json can't be written", "nothing can be written") {
      "nothing else" => {
        expect end_by(program, exit) == exit.usual
        expect files_in_shop() == ["shop.json"] and read_file(shop_file) == work
      }
      "shop.json can't be written" => {
        main_host().edit_disk((edit disk) => disk.failing_syncs = 1)
        expect end_by(program, exit) == exit.unsaved and program.stdout().contains(work)
        expect read_file("shop/shop unsaved 1.json") == work
      }
      else => {
        main_host().edit_disk((edit disk) => disk.free_bytes = 0)
        expect end_by(program, exit) == exit.unsaved and program.stdout().contains(work)
        expect program.stderr().contains("either") and files_in_shop().is_empty()
      }
    }
  })
}

test "a new shop that was never changed writes no file" with scenarios {
  on_machine(() => {
    exit = each(Exit.all)
    expect end_by(open_shop(), exit) == exit.usual and files_in_shop().is_empty()
  })
}

test "the terminal is put back after q or SIGTERM"
    with Env = FakeEnv { vars: Map(), arguments: ["--shop", "shop"] },
      Fs, Disk, FileInfo, FileControl = FakeDisk.new(),
      Signals = FakeSignals.new(),
      Stdin = FakeStdin { input: [], stays_open: true },
      Stdout, Console = FakeStdout.new(),
      Terminal = FakeTerminal.new() {
  run_as_written()  // If the key or the signal were lost, the program would rightly keep running.
  is_signaled = each(false, true)
  if is_signaled { Signals.after(1s, :term) } else { Stdin.after(1s, "q") }
  _ = main()
  expect Stdout.out.contains("My project") and Terminal.mode is :normal
  expect (Signals.exit_signal == :term) == is_signaled
}
