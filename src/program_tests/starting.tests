// Finding the shop, and opening it.
import server/scenarios { read_file, run_command, start_command, wait, write_file }
import ../keys { home, placed_shelf }
import ../main { on_machine, open_shop, press, screen, shop_file, start_program }
import ../sample_shops { older_file }
import ../shop

test "the shop is in the home folder unless one is named" with scenarios {
  on_machine(settings: ["HOME=/home/ann"], () => {
    program = start_command("", has_terminal: true)
    press(program, "", "My project")
    program.type_text("{placed_shelf}q")
    expect program.wait_for_exit(2s) == 0
    expect read_file("/home/ann/plywood-shop/shop.json") is some(saved) and saved.contains("shelf")
  })
}

test "with no home folder, the shop's has to be named" with scenarios {
  on_machine(() => {
    result = run_command("--print")
    expect result.exit_code == 1
    expect result.stderr.contains("plywood: HOME isn't set, so name a folder with --shop")
  })
}

test "a second window can't open the same shop" with scenarios {
  on_machine(() => {
    first = open_shop()
    second = start_program()
    press(first, placed_shelf, "Can be cut")
    expect second.wait_for_exit(2s) == 1 and screen(second).contains("open in another window")

    wait(1s)
    expect run_command("--shop shop --print").stdout.contains("part A shelf")
    third = start_program()
    expect third.wait_for_exit(2s) == 1
  })
}

test "a damaged shop.json is left alone" with scenarios {
  on_machine(() => {
    write_file(shop_file, "shopping list")
    result = run_command("--shop shop", has_terminal: true)
    expect result.exit_code == 1 and result.stderr.contains("can't read shop.json")
    expect read_file(shop_file) == "shopping list"
  })
}

test "an older shop is rewritten only by a change, and then has to keep to its materials"
    with scenarios {
  on_machine(() => {
    write_file(shop_file, older_file)
    printed = run_command("--shop shop --print")
    expect printed.exit_code == 0 and printed.stdout.contains("part B back")
    expect read_file(shop_file) == older_file

    program = start_program()
    press(program, "", "A is birch")
    press(program, "\t", "B is lauan")
    wait(1s)
    expect read_file(shop_file) == older_file
    program.type_text("mq")
    expect program.wait_for_exit(2s) == 0

    saved = read_file(shop_file) else panic("it's saved")
    (before_a, some(after_a)) =
      saved.cut_text(`"length","material":"birch"`) else panic("A is birch")
    edited = before_a + `"length","material":"oak"` + after_a
    write_file(shop_file, edited)
    refused = run_command(each("--shop shop", "--shop shop --print"), has_terminal: true)
    expect refused.exit_code == 1 and refused.stderr.contains("a sheet of another material")
    expect read_file(shop_file) == edited
  })
}

test "the program says so if there's no terminal" with scenarios {
  on_machine(() => {
    result = run_command("--shop shop")
    expect result.exit_code == 1 and result.stderr.contains("can't use the terminal")
  })
}
