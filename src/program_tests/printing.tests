// The printed list, from p and from --print.
import server/scenarios { CommandResult, main_host, read_file, run_command, wait }
import ../keys {
  change_part, copy_project, new_sheet, parts_of, placed_shelf, rename_project, start_project,
}
import ../main { files_in_shop, on_machine, open_shop, press, screen }

test "p writes the same cut list that --print prints" with scenarios {
  on_machine(() => {
    program = open_shop()
    (name, file) = each(
      ("3-4 top", "3-4 top cuts.txt"),
      (
        "3/4 top",
        "3-4 top {"_".repeat(29)}"
          + "07041014d83ee18da29d33cdd2ddabaab0d24e60b14fcc78ecd73382819f97d2 cuts.txt",
      ),
    )
    press(
      program,
      "{placed_shelf}{rename_project(name)}p",
      "ready to print: shop/{file.first_bytes(7)}",
    )
    expect screen(program).words().list().join("").contains(file.replace(" ", ""))
    program.type_text("q")
    expect program.wait_for_exit(2s) == 0

    printed = run_command("--shop shop --print")
    expect printed.exit_code == 0 and printed.stdout.contains(`Fence at 30"`)
    expect read_file("shop/{file}") == printed.stdout
  })
}

test "--print says so if a project has no parts, and if a sheet has none" with scenarios {
  on_machine(() => {
    program = open_shop()
    press(program, new_sheet, "Sheet 1 of 1")
    wait(1s)
    expect run_command("--shop shop --print").stdout == """
      My project

      There are no parts.

      Sheet 1 of 1: plywood 96" × 48"
      There are no parts on it.

      """
  })
}

test "p says so if it can't write the list, and the program still ends well" with scenarios {
  on_machine(() => {
    program = open_shop()
    main_host().edit_disk((edit disk) => disk.folders["shop/My project cuts.txt"] = true)
    press(program, "{new_sheet}p", "Can't write the cut list:")
    program.type_text("q")
    expect program.wait_for_exit(2s) == 0
  })
}

test "--print says that there's no shop in a folder that's missing or empty" with scenarios {
  on_machine(() => {
    has_folder = each(false, true)
    if has_folder {
      main_host().edit_disk((edit disk) => disk.folders["garag"] = true)
    }

    expect run_command("--shop garag --print")
      == CommandResult { exit_code: 1, stderr: "plywood: there's no shop in garag\n" }
    main_host().edit_disk((edit disk) => {
      expect disk.files.is_empty() and disk.is_folder("garag") == has_folder
    })
  })
}

// Returns the name and the text of each printed list.
fn printed_lists() -> List<(Text, Text)> {
  files_in_shop()
    .filter(name => name.ends_with(" cuts.txt"))
    .map(name => (copy name, read_file("shop/{name}") else panic("it's listed")))
}

test "printing a copy leaves its original's list, however long their names are" with scenarios {
  on_machine(() => {
    name = "Книжный шкаф для гостиной, левая секция с дверцами и полками"
    program = open_shop()
    program.type_text(
      rename_project(name)
        + parts_of(1, "24", "11")
        + "fp"
        + copy_project()
        + change_part(length: "26")
        + "ppq"
    )
    expect program.wait_for_exit(2s) == 0

    lists = printed_lists()
    expect lists.size == 2 and lists.all(((file, _)) => file.starts_with("Книжный шкаф"))
    for (title, size) in [("{name}\n", `24" × 11"`), ("{name} copy\n", `26" × 11"`)] {
      expect lists.any(((_, text)) => text.starts_with(title) and text.contains(size))
    }
  })
}

test "names that differ only in a slash or in their last letter get their own lists"
    with scenarios {
  on_machine(() => {
    long = "x".repeat(299)
    (first, second) = each(("Shelf 3/4", "Shelf 3-4"), (long + "a", long + "b"))
    program = open_shop()
    program.type_text("{rename_project(first)}p{start_project(second)}pq")
    expect program.wait_for_exit(2s) == 0
    expect printed_lists().map(((_, text)) => copy text.cut('\n').0).sorted()
      == [copy first, second].sorted()
    if second == "Shelf 3-4" {
      expect read_file("shop/Shelf 3-4 cuts.txt") is some(text) and text.starts_with(second)
    }
  })
}
