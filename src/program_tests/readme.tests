// The example in README.md.
import server/scenarios { read_file }
import ../main { on_machine, open_shop, press, screen }

const readme: [u8] = embed "../../README.md"

test "the keys in README.md give the screen and the printed list that it shows" with scenarios {
  text = readme.utf8() else panic("it's text")
  [before, shown, _, heading, _, first_step, ..] =
    text.split_text("```\n") else panic("it shows three things")
  keys = before.split_text("\n\n").first_where(block => block.starts_with("    aside"))
    else panic("it has keys")

  on_machine(() => {
    program = open_shop()
    press(program, keys.lines().map(line => line.trim().replace("⏎", "\r")).join(""), "Placed")
    expect screen(program).trim() == shown.trim()

    program.type_text("pq")
    expect program.wait_for_exit(2s) == 0
    list = read_file("shop/My project cuts.txt") else panic("it's printed")
    expect list.starts_with(heading) and list.contains(first_step)
  })
}
