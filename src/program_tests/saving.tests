// Saving as she works, through failing disks and power cuts.
import json
import server/scenarios { becomes_true, main_host, read_file, wait, write_file }
import ../keys { change_part, copy_project, cut_sheet, down, parts_of, placed_shelf }
import ../main { on_machine, open_shop, press, saved_shop, screen, shop_file, sizes, start_program }
import ../sample_shops { scattered_shop }
import ../shop

test "the work is there next time, however the program was stopped" with scenarios {
  on_machine(() => {
    first = open_shop()
    press(first, "{placed_shelf}cdy", "2 leftovers went on the rack")
    match each("q", "Ctrl-C", "SIGTERM", "SIGHUP", "power cut") {
      "q" => {
        first.type_text("q")
        expect first.wait_for_exit(2s) == 0
      }
      "Ctrl-C" => {
        first.type_text("\x03")
        expect first.wait_for_exit(2s) == 130
      }
      "SIGTERM" => first.signal(:term)
      "SIGHUP" => first.signal(:hup)
      else => {
        _ = first.wait_for_exit(1s)
        main_host().power_loss()
      }
    }

    expect first.wait_for_exit(2s) is not none
    press(open_shop(), "w", `plywood 96" × 36 7/8"`)
  })
}

test "changes are saved promptly, even while keys keep coming" with scenarios {
  on_machine(() => {
    program = open_shop()
    program.type_text(placed_shelf)
    for _ in 0..6 {
      program.type_text("L")
      wait(50ms)
    }

    main_host().power_loss()
    expect read_file(shop_file) is some(saved) and saved.contains("shelf")
  })
}

test "a copy and its original are saved apart, and the copy outlives it" with scenarios {
  on_machine(() => {
    first = open_shop()
    press(first, "{parts_of(3, "20", "10")}\tx{copy_project("Wide")}", "Copied My project.")
    wait(1s)
    expect sizes(saved_shop().project) == [`A 20" × 10"`, `C 20" × 10"`]
    first.type_text("{change_part(length: "26")}{parts_of(1, "5", "4")}q")
    expect first.wait_for_exit(2s) == 0

    second = start_program()
    press(second, "", "Wide")
    expect screen(second).contains(`A part 26" × 10"`)
    both = saved_shop()
    expect sizes(both.project) == [`A 26" × 10"`, `C 20" × 10"`, `B 5" × 4"`]
    expect both.shelved.size == 1 and sizes(both.shelved[0]) == [`A 20" × 10"`, `C 20" × 10"`]

    press(second, "o{down}x", "Deleted My project.")
    wait(1s)
    expect saved_shop().project == both.project and saved_shop().shelved.is_empty()
  })
}

test "shop.json tells a leftover from the new sheet that a copy, or its copy, has in its place"
    with scenarios {
  on_machine(() => {
    program = open_shop()
    press(program, "{parts_of(3, "24", "11")}f{cut_sheet}w\r", "Sheet 2 of 2")
    press(
      program,
      copy_project(),
      "Copied My project. It has a new sheet in place of each leftover.",
    )
    press(program, copy_project(), "Copied My project copy.")
    expect not screen(program).contains("It has a new sheet")
    program.type_text("q")
    expect program.wait_for_exit(2s) == 0

    saved = json.parse(read_file(shop_file) else panic("it's saved"))
    for copied in [saved.at("project"), saved.at("shelved").item(0)] {
      expect copied.at("sheets")
        .item(1)
        .json()
        .contains(`"is_from_rack":false,"stands_for":"leftover"`)
    }

    original = saved.at("shelved").item(1).at("sheets").item(1).json()
    expect original.contains(`"is_from_rack":true`) and not original.contains("stands_for")
  })
}

test "whatever fails, shop.json holds her work as it was after some key" with scenarios {
  var shop = scattered_shop(1)
  at_first = json.encode(shop)
  shop.finish_sheet(0)
  once_cut = json.encode(shop)
  shop.use_leftover(0)
  at_last = json.encode(shop)

  on_machine(() => {
    write_file(shop_file, at_first)
    program = open_shop()
    exit_code = simulate(() => {
      program.type_text(cut_sheet)
      wait(300ms)  // The first change is saved as she works, and the second as she quits.
      program.type_text("w\rq")
      program.wait_for_exit(1h)
    })

    main_host().power_loss()
    kept = read_file(shop_file) else panic("the file is still there")
    expect exit_code is not none and [at_first, once_cut, at_last].has(kept)
    if exit_code == 0 { expect kept == at_last }
  })
}

test "a full disk is reported until there's room" with scenarios {
  on_machine(() => {
    program = open_shop()
    main_host().edit_disk((edit disk) => disk.free_bytes = 0)
    press(program, placed_shelf, "Not saved")
    main_host().edit_disk((edit disk) => disk.free_bytes = 1 << 20)
    expect becomes_true(2s, () => not screen(program).contains("Not saved"))
    expect read_file(shop_file) is some(saved) and saved.contains("shelf")
  })
}

// A save can fail after it has replaced the file, as when the folder can't be synced.
test "an undo is saved, even if the change that it undoes seemed not to be" with scenarios {
  on_machine(() => {
    program = open_shop()
    press(program, placed_shelf, "Can be cut")
    wait(1s)
    with_shelf = read_file(shop_file)

    good_syncs = each(0, 1)
    main_host().edit_disk((edit disk) => disk.syncs_before_failure = good_syncs)
    press(program, "x", "Not saved")
    press(program, "u", "A shelf")
    main_host().edit_disk((edit disk) => disk.syncs_before_failure = none)
    program.type_text("q")
    expect program.wait_for_exit(2s) == 0 and read_file(shop_file) == with_shelf
  })
}
