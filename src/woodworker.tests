// A woodworker who has only the printed list to go by. She reads it with none of the program's
// code, and makes each cut just as it's worded.
import ./project { Part }

const millimeter = 320
const inch = 254 * millimeter / 10

// Reads `23`, `5/8`, `23 5/8` or `3.175` as that many of a unit, which has to come out whole.
fn amount(text: Str, unit: Int) -> Int {
  text.words().list().sum(word => {
    (top, bottom) = match (word.cut('/'), word.cut('.')) {
      ((above, some(below)), _) => (number(above), number(below))
      (_, (whole, some(places))) => (number(whole + places), i128(10.pow(places.size)))
      else => (number(word), i128(1))
    }

    expect top * i128(unit) % bottom == 0
    Int(top * i128(unit) / bottom)
  })
}

fn number(digits: Str) -> i128 {
  expect not digits.is_empty() and digits.bytes.all(byte => byte.is_digit())
  var value: i128 = 0
  for digit in digits.bytes { value = value * 10 + i128(digit - '0') }
  value
}

pub fn read_length(text: Str) -> Int {
  if text.strip_suffix("mm") is some(digits) { return amount(digits, millimeter) }
  amount(text.strip_suffix(`"`) else panic("{text} has no unit"), inch)
}

fn read_size(text: Str) -> (Int, Int) {
  (length, width) = split(text, " × ")
  (read_length(length), read_length(width))
}

fn split(text: Str, mark: Str) -> (Str, Str) {
  (before, after) = text.cut_text(mark)
  (before, after else panic("{text} doesn't have {mark}"))
}

fn between(text: Str, opening: Str, closing: Str) -> Str {
  split(split(text, opening).1, closing).0
}

// Where a piece lay in the sheet.
data Wood { left: Int, right: Int, top: Int, bottom: Int }

fn Wood.size(self) -> (Int, Int) { (@right - @left, @bottom - @top) }

fn Wood.area(self) -> Int { (@right - @left) * (@bottom - @top) }

fn Wood.is_empty(self) -> Bool { @right <= @left or @bottom <= @top }

fn Wood.holds(self, inner: Wood) -> Bool {
  @left <= inner.left and inner.right <= @right and @top <= inner.top and inner.bottom <= @bottom
}

// Returns the wood between the fence and the blade, and the wood beyond the blade.
fn Wood.saw(self, edge: Str, fence: Int, kerf: Int) -> (Wood, Wood) {
  match edge {
    "top" => (Wood { ..self, bottom: @top + fence }, Wood { ..self, top: @top + fence + kerf })
    "bottom" =>
      (Wood { ..self, top: @bottom - fence }, Wood { ..self, bottom: @bottom - fence - kerf })
    "left" => (Wood { ..self, right: @left + fence }, Wood { ..self, left: @left + fence + kerf })
    "right" =>
      (Wood { ..self, left: @right - fence }, Wood { ..self, right: @right - fence - kerf })
    else => panic("there's no {edge} edge")
  }
}

fn place_of(part: Part) -> Wood {
  (spot, design) = (part.spot else panic("it's on the sheet"), part.design)
  (along, across) = if spot.is_turned {
    (design.width, design.length)
  } else {
    (design.length, design.width)
  }

  Wood { left: spot.x, right: spot.x + along, top: spot.y, bottom: spot.y + across }
}

// What she has at the end.
pub data Outcome {
  labels: List<Text> = [],
  leftovers: List<(Int, Int)> = [],
  // The area that has gone to parts, leftovers, scrap and sawdust.
  areas: Map<Text, Int> = Map(),
}

type Workbench {
  parts: List<Part>,
  to_cut: Map<Text, Wood>,
  numbers_used: Set<Text> = Set.of(["1"]),
  outcome: Outcome = Outcome {},
}

// Checks a piece against what the list calls it, and puts it where it belongs.
fn Workbench.put_down(edit self, wood: Wood, words: Str) {
  if wood.is_empty() {
    expect words == "only sawdust"
    return
  }

  inside = @parts.filter(part => wood.holds(place_of(part)))
  fields = words.split_text(", ")
  (kind, name) = fields[0].cut(' ')
  if kind == "part" {
    [part] = inside else panic("{words} is one part")
    expect wood == place_of(part) and name == "{part.label} {part.design.name}"
    expect read_size(fields[1]) == (part.design.length, part.design.width)
    @outcome.labels.push(part.label)
    return @count("parts", wood.area())
  }

  expect read_size(fields[1]) == wood.size() and inside.is_empty() == (kind != "piece")
  if name is some(numbered) {
    expect not @numbers_used.has(numbered)
    @numbers_used.add(numbered)
  }

  match kind {
    "piece" => {
      expect fields[2] == "with {inside.map(part => part.label).join(" ")}"
      @to_cut[name else panic("it has a number")] = wood
    }
    "leftover" => {
      @outcome.leftovers.push(wood.size())
      @count("leftovers", wood.area())
    }
    "scrap" => @count("scrap", wood.area())
    else => panic("there's no such thing as {words}")
  }
}

fn Workbench.count(edit self, use: Str, area: Int) { @outcome.areas.get_or_insert(use, 0) += area }

fn Workbench.follow_step(edit self, lines: [Str], kerf: Int) {
  name = between(lines[0], " piece ", " (")
  wood = @to_cut.swap_remove(name) else panic("piece {name} is waiting to be cut")
  expect read_size(between(lines[0], "(", ")")) == wood.size()

  fence = read_length(between(lines[0], "Fence at ", ". "))
  (fenced, beyond) = wood.saw(between(lines[0], "), ", " edge to the fence."), fence, kerf)
  expect wood.holds(fenced) and fenced != wood
  expect between(split(lines[0], "Fence at ").1, ". ", " piece")
    == if fenced.size().0 == wood.size().0 { "Rip" } else { "Crosscut" }

  @put_down(fenced, split(lines[1], "At the fence: ").1)
  @put_down(beyond, split(lines[2], "Beyond: ").1)
  @count("sawdust", wood.area() - fenced.area() - if beyond.is_empty() { 0 } else { beyond.area() })
  waiting = if lines.get(3) is some(line) {
    split(line, "still to cut: ").1.split_text(", ")
  } else {
    []
  }

  expect waiting.map(piece => copy piece).sorted() == @to_cut.keys().sorted()
}

// Follows the list for a project whose parts are all on its one sheet, which she has to buy,
// and which takes some cutting.
pub fn follow(list: Str, parts: [Part]) -> Outcome {
  paragraphs = list.split_text("\n\n")
  heading = paragraphs[2]
  (length, width) = read_size(split(paragraphs[1], "To buy:\n  1 sheet of birch, ").1)
  expect read_size(between(heading, ": birch ", "\n")) == (length, width)
  kerf = read_length(between(heading, "Blade ", ". "))

  var bench = Workbench { parts, to_cut: Map() }
  bench.to_cut["1"] = Wood { left: 0, right: length, top: 0, bottom: width }
  for done, step in paragraphs[3..paragraphs.size - 1] {
    expect step.starts_with("{done + 1}. ")
    bench.follow_step(step.lines(), kerf)
  }

  expect bench.to_cut.is_empty()

  (terms, total) = split(paragraphs[paragraphs.size - 1], " = ")
  (sum, unit_name) = split(total.trim(), " sq ")
  unit = if unit_name == "in" { inch * inch } else { millimeter * millimeter }
  listed = Map.of(
    terms.split_text(" + "),
    term => (copy split(term, " ").0, amount(split(term, " ").1, unit)),
  )
  expect listed == bench.outcome.areas and amount(sum, unit) == length * width
  bench.outcome
}
