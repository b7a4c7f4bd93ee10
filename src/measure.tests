import ./woodworker

test "a length can be written in several ways" {
  text = each("23 1/2", "23-1/2", "23.5", "47/2", `23 1/2"`, " 23.50 in ", "596.9mm")
  expect parse(text, :inches) == 23 * inch + inch / 2
}

expect parse(".75", :inches) == 3 * inch / 4
expect parse("600", :millimeters) == 600 * millimeter
expect parse(`1"`, :millimeters) == inch

test "what isn't a length is refused" {
  text = each("", ".", "mm", "-3", "-1/2", "-1 1/2", "1/0", "1 2", "1.2.3", "1.5/2", "1/2/3", "4ft")
  expect parse(text, :inches) fails :unreadable
}

// Returns every text of up to `size` of these characters.
fn texts_of(alphabet: Str, size: Size) -> List<Text> {
  if size == 0 { return [""] }
  shorter = texts_of(alphabet, size - 1)
  [""] + alphabet.char_list().flat_map(first => shorter.map(rest => "{first}{rest}"))
}

fn reading(text: Str, units: Units = :inches) -> Text {
  "{parse(text, units)}" catch bad { bad.name }
}

test "switching to millimeters never gives a fraction another size" {
  unit = each("", " ", "mm", " mm ", "in", `"`)
  for number in texts_of("02 -/.", 6).filter(text => text.has('/')) {
    text = number + unit
    in_inches = reading(text)
    needs_unit = unit.is_blank() and in_inches != "unreadable"
    expected = if needs_unit { "bare_fraction" } else { in_inches }
    expect "{text} is {reading(text, :millimeters)}" == "{text} is {expected}"
  }
}

test "a hyphen stands for a space if it's the only one and digits touch it, or else is refused" {
  unit = each("", "mm")
  for number in texts_of("2 -/.", 7) {
    (before, some(after)) = number.cut('-') else continue
    is_join = before.ends_with("2") and after.starts_with("2") and not after.has('-')
    expected = if is_join { reading("{before} {after}{unit}") } else { "unreadable" }
    expect "{number} is {reading(number + unit)}" == "{number} is {expected}"
  }
}

expect parse("0", :inches) fails :zero
expect parse("1/3", :inches) fails :too_fine
expect parse("0.1", :inches) fails :too_fine
expect parse("100000", :millimeters) == max_length
expect parse("100000.1", :millimeters) fails :too_long
expect parse("999999999999999 1/999999999999999", :inches) fails :too_long

expect show(23 * inch + 5 * inch / 8, :inches) == `23 5/8"`
expect show(inch / 64, :inches) == `1/64"`
expect show(inch / 8, :millimeters) == "3.175mm"
expect show(600 * millimeter, :inches) == "600mm"

expect show_area(inch / 8 * (11 * inch + inch / 2), :inches) == "1 7/16"
expect show_area(inch * inch, :millimeters) == "645.16"

test "what's shown reads back exactly" (length: Length, shown_in: Units, read_in: Units) {
  expect parse(show(length, shown_in), read_in) == length
}

test "every 64th of an inch reads back exactly as it's shown" {
  for count in 1..=200 {
    length = count * inch / 64
    expect parse(show(length, :inches), :millimeters) == length
  }
}

// The whole inches or millimeters are shown apart from the rest, so this has every fraction.
test "every length within an inch is shown exactly" {
  (first, units) = (each(1, max_length - inch), each(Units.all))
  for length in first..=first + inch {
    expect woodworker.read_length(show(length, units)) == length
  }
}

test "no text causes a panic" (text: Text, units: Units) {
  _ = parse(text, units) catch _ {}
}
