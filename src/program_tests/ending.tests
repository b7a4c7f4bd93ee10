// The last save, and where work goes if that fails.
import json
import server/scenarios { HostProcess, main_host, read_file, wait, write_file }
import ../keys { one_door, one_shelf, one_side, placed_shelf }
import ../main {
  files_in_shop, on_machine, open_shop, press, rename_outside, saved_shop, shop_file, sizes,
  start_program,
}
import ../sample_shops { scattered_shop }
import ../shop

// Each way to end the program, and its exit code if all is saved and if not.
table Exit     | usual: Int | unsaved: Int {
  q            | 0          | 1
  ctrl_c       | 130        | 1
  closed_input | 130        | 1
  hangup       | 129        | 129
  interrupt    | 130        | 130
  quit         | 131        | 131
  terminate    | 143        | 143
}

fn end_by(program: HostProcess, exit: Exit) -> Int? {
  match exit {
    :q => program.type_text("q")
    :ctrl_c => program.type_text("\x03")
    :closed_input => program.close_input()
    :hangup => program.signal(:hup)
    :interrupt => program.signal(:int)
    :quit => program.signal(:quit)
    :terminate => program.signal(:term)
  }

  program.wait_for_exit(2s)
}

// Returns a run whose shop has a side, and has been saved.
fn with_saved_side() -> HostProcess {
  program = open_shop()
  program.type_text(one_side)
  wait(1s)
  program
}

test "a new shop that was never changed writes no file" with scenarios {
  on_machine(() => {
    exit = each(Exit.all)
    expect end_by(open_shop(), exit) == exit.usual and files_in_shop().is_empty()
  })
}

test "with nothing unsaved, ending writes no file for unsaved work" with scenarios {
  on_machine(() => {
    (program, exit) = (with_saved_side(), each(Exit.all))
    synced = rename_outside("Synced")
    expect end_by(program, exit) == exit.usual and read_file(shop_file) == synced
    expect files_in_shop() == ["shop.json"]
  })
}

test "work that can't be saved is printed at the end" with scenarios {
  on_machine(() => {
    program = open_shop()
    main_host().edit_disk((edit disk) => disk.free_bytes = 0)
    program.type_text("{placed_shelf}q")
    expect program.wait_for_exit(2s) == 1 and program.stdout().contains(`"name":"shelf"`)
    expect program.stderr().contains("can't be written to a new file either")
    expect files_in_shop().is_empty()
  })
}

test "work that can't be saved goes to a new file, which opens in place of shop.json"
    with scenarios {
  on_machine(() => {
    first = open_shop()
    first.type_text(one_side)
    wait(1s)
    synced = rename_outside("Synced")
    press(first, one_shelf, "Not saved")
    first.signal(:hup)
    expect first.wait_for_exit(2s) is not none and read_file(shop_file) == synced
    expect files_in_shop() == ["shop unsaved 1.json", "shop.json"]
    kept = read_file("shop/shop unsaved 1.json") else panic("it's listed")

    second = start_program()
    press(second, "", "Synced")
    _ = rename_outside("Synced again")
    second.type_text("{one_door}q")
    expect second.wait_for_exit(2s) == 1 and second.stdout().contains(`"name":"door"`)
    expect second.stderr().contains("shop unsaved 2.json")
    expect read_file("shop/shop unsaved 1.json") == kept

    write_file(shop_file, kept)
    press(open_shop(), "", "B shelf")
    expect sizes(saved_shop().project) == [`A 72" × 11"`, `B 30" × 11"`]
  })
}

test "whatever stops a save, every ending leaves her work in the folder and replaces nothing"
    with scenarios {
  on_machine(() => {
    (program, exit) = (with_saved_side(), each(Exit.all))
    var work = saved_shop()
    work.units = :millimeters

    match each("changed", "damaged", "denied") {
      "changed" => _ = rename_outside("Synced")
      "damaged" => write_file(shop_file, "shopping list")
      else => main_host().edit_disk((edit disk) => disk.denied = [shop_file])
    }

    for number in [1, 2, 4] {
      write_file("shop/shop unsaved {number}.json", "take {number}")
    }

    var expected = main_host().edit_disk((edit disk) => copy disk.files)
    expected["shop/shop unsaved 3.json"] = json.encode(work).into_bytes()

    press(program, "m", "millimeters")
    expect end_by(program, exit) == exit.unsaved
    expect program.stdout().contains(json.encode(work))
    expect program.stderr().contains("shop/shop unsaved 3.json")
    main_host().power_loss()
    expect main_host().edit_disk((edit disk) => copy disk.files) == expected
  })
}

test "whatever fails, the file of unsaved work is whole or absent, and is named only if it's kept"
    with scenarios {
  on_machine(() => {
    program = with_saved_side()
    var work = saved_shop()
    work.units = :millimeters
    synced = rename_outside("Synced")
    press(program, "m", "Not saved")
    exit_code = simulate(() => {
      program.type_text("q")
      program.wait_for_exit(1h)
    })

    main_host().power_loss()
    expect exit_code is some(code) and code != 0 and read_file(shop_file) == synced
    kept = read_file("shop/shop unsaved 1.json")
    if kept is not none or program.stderr().contains("kept in") { expect kept == json.encode(work) }
  })
}

fn delete_shop_file() {
  main_host().edit_disk((edit disk) => { _ = disk.files.swap_remove(shop_file) })
}

test "a shop.json that has gone missing is written again at the end" with scenarios {
  on_machine(() => {
    first = with_saved_side()
    saved = read_file(shop_file)
    delete_shop_file()
    expect end_by(first, :q) == 0 and read_file(shop_file) == saved

    second = open_shop()
    press(second, "", "A side")
    delete_shop_file()
    expect end_by(second, :hangup) is not none and read_file(shop_file) == saved
    expect files_in_shop() == ["shop.json"]
  })
}

test "at every ending, a missing shop.json is written again, or else is work that can't be saved"
    with scenarios {
  on_machine(() => {
    work = json.encode(scattered_shop(1))
    write_file(shop_file, work)
    (program, exit) = (open_shop(), each(Exit.all))
    delete_shop_file()

    match each("nothing else", "shop.json can't be written", "nothing can be written") {
      "nothing else" => {
        expect end_by(program, exit) == exit.usual
        expect files_in_shop() == ["shop.json"] and read_file(shop_file) == work
      }
      "shop.json can't be written" => {
        main_host().edit_disk((edit disk) => disk.failing_syncs = 1)
        expect end_by(program, exit) == exit.unsaved and program.stdout().contains(work)
        expect read_file("shop/shop unsaved 1.json") == work
      }
      else => {
        main_host().edit_disk((edit disk) => disk.free_bytes = 0)
        expect end_by(program, exit) == exit.unsaved and program.stdout().contains(work)
        expect program.stderr().contains("either") and files_in_shop().is_empty()
      }
    }
  })
}
