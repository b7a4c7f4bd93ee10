// A shop.json that something else changes while the shop is open.
import json
import server/scenarios { main_host, read_file, wait, write_file }
import ../keys { new_sheet, one_door, one_shelf, placed_shelf }
import ../main { on_machine, open_shop, press, screen, shop_file }
import ../sample_shops { scattered_shop }
import ../shop { Shop }

test "a shop.json that was replaced while the shop was open isn't saved over" with scenarios {
  on_machine(() => {
    program = open_shop()
    press(program, placed_shelf, "Can be cut")
    wait(1s)

    from_elsewhere = json.encode(scattered_shop(1))
    write_file(shop_file, from_elsewhere)
    press(program, "m", "millimeters")
    wait(1s)
    expect read_file(shop_file) == from_elsewhere
    expect screen(program).contains("Not saved: shop.json was changed outside this window")

    program.type_text("q")
    expect program.wait_for_exit(2s) == 1 and program.stdout().contains(`"name":"shelf"`)
    expect read_file(shop_file) == from_elsewhere
  })
}

test "a backup from earlier in the same run isn't saved over" with scenarios {
  on_machine(() => {
    program = open_shop()
    press(program, new_sheet, "Sheet 1 of 1")
    wait(1s)
    backup = read_file(shop_file) else panic("the sheet is saved")
    press(program, one_shelf, "A shelf")
    wait(1s)
    expect read_file(shop_file) is some(saved) and saved.contains("shelf")

    write_file(shop_file, backup)
    press(program, one_door, "Not saved")
    program.type_text("q")
    expect program.wait_for_exit(2s) == 1 and read_file(shop_file) == backup
    expect program.stdout().contains(`"name":"shelf"`)
      and program.stdout().contains(`"name":"door"`)
  })
}

test "an empty shop that something else wrote isn't saved over" with scenarios {
  on_machine(() => {
    program = open_shop()
    if each(true, false) { press(program, placed_shelf, "Can be cut") }
    wait(1s)

    emptied = json.encode(Shop.new())
    write_file(shop_file, emptied)
    press(program, "m", "Not saved")
    program.type_text("q")
    expect program.wait_for_exit(2s) == 1 and read_file(shop_file) == emptied
  })
}

test "a backup that's restored while saves are failing isn't saved over" with scenarios {
  on_machine(() => {
    program = open_shop()
    press(program, placed_shelf, "Can be cut")
    wait(1s)
    backup = read_file(shop_file) else panic("the shelf is saved")

    // The first try replaces the file, and then fails. The later ones don't get that far.
    main_host().edit_disk((edit disk) => disk.syncs_before_failure = 1)
    press(program, "m", "Not saved")
    wait(1s)
    expect read_file(shop_file) != backup

    write_file(shop_file, backup)
    main_host().edit_disk((edit disk) => disk.syncs_before_failure = none)
    program.type_text("q")
    expect program.wait_for_exit(2s) == 1 and read_file(shop_file) == backup
  })
}
