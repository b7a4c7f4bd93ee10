// Lengths and areas: how they're stored, typed and shown. Nothing here ever rounds.

// Lengths are counted in ticks, of which a 64th of an inch and a tenth of a millimeter are both
// whole numbers.
pub const millimeter = 320
pub const inch = 8128

// This is far beyond any sheet, and keeps areas well inside an Int.
pub const max_length = 100_000 * millimeter

pub type Length = Int where 1 <= it <= max_length

pub table Units | ticks: Length {
  inches        | inch
  millimeters   | millimeter
}

pub type BadLength = unreadable | bare_fraction | too_fine | zero | too_long

pub table hint(bad: BadLength, units: Units) -> Str {
  :unreadable    | :inches      => `write it like 23 1/2, 23.5 or 600mm`
  :unreadable    | :millimeters => `write it like 600, 23.5 or 24"`
  :bare_fraction | _            => `add " or mm to a fraction`
  :too_fine      | _            => "use 64ths of an inch or tenths of a millimeter"
  :zero          | _            => "it has to be more than 0"
  :too_long      | _            => "it can't be over 100 meters"
}

const suffixes = [("mm", Units.millimeters), ("in", Units.inches), (`"`, Units.inches)]

// Reads a length such as `23 1/2`, `23-1/2`, `23.5`, `3/4"` or `600mm`. A bare number is in
// `units`. In millimeters a bare fraction is refused, since it's likely to mean inches.
pub fn parse(text: Str, units: Units) -> Length {
  // **A fraction is taken as millimeters only if she wrote mm.**
  claim every parse_number(number, read_as) returned _ {
    if read_as is :millimeters and number.has('/') { text.trim().ends_with("mm") }
  }

  trimmed = text.trim()
  for (suffix, named) in suffixes {
    if trimmed.strip_suffix(suffix) is some(number) { return parse_number(number.trim(), named) }
  }

  is_fraction = trimmed.has('/') and parse_ratio(trimmed) is not none
  if is_fraction and units is :millimeters { fail BadLength.bare_fraction }
  parse_number(trimmed, units)
}

fn parse_number(text: Str, units: Units) -> Length {
  (numerator, denominator) = parse_ratio(text) else fail BadLength.unreadable
  if numerator == 0 { fail BadLength.zero }
  scaled = numerator * i128(units.ticks)
  if scaled > denominator * i128(max_length) { fail BadLength.too_long }
  if scaled % denominator != 0 { fail BadLength.too_fine }
  Int(scaled / denominator)
}

// Returns a decimal, a fraction or a mixed number as a numerator and a positive denominator.
fn parse_ratio(text: Str) -> (i128, i128)? {
  if text.cut('/') is (above, some(below)) {
    // A hyphen has to touch a digit on each side, since `24 - 1/8` could as well mean 23 7/8.
    numbers = if above.has('-') { above.trim_end().split('-').list() } else { above.words().list() }
    (whole, numerator) = match numbers {
      [top] => (i128(0), try parse_digits(top))
      [first, top] => (try parse_digits(first), try parse_digits(top))
      else => return none
    }

    denominator = try parse_digits(below)
    return if denominator > 0 { (whole * denominator + numerator, denominator) } else { none }
  }

  (whole, after_point) = text.cut('.')
  places = after_point else ""
  (try parse_digits(whole + places), i128(try 10.checked_pow(places.size)))
}

// Refuses more than 15 digits, so that products of these can't overflow.
fn parse_digits(text: Str) -> i128? {
  number = try text.parse_digits(10)
  if number < 1_000_000_000_000_000 { i128(number) } else { none }
}

// Shows a length with its unit. One that isn't a whole number of 64ths is shown in millimeters,
// whatever `units` is, because a rounded fence setting would make a part the wrong size.
pub fn show(ticks: Size, units: Units) -> Text {
  if units is :inches and ticks % (inch / 64) == 0 { return mixed_number(ticks, inch) + `"` }
  "{decimal(ticks, millimeter)}mm"
}

pub fn show_size(length: Size, width: Size, units: Units) -> Text {
  "{show(length, units)} × {show(width, units)}"
}

// Shows an area exactly, without its unit.
pub fn show_area(square_ticks: Size, units: Units) -> Text {
  match units {
    :inches => mixed_number(square_ticks, inch * inch)
    :millimeters => decimal(square_ticks, millimeter * millimeter)
  }
}

pub table area_unit(units: Units) -> Str {
  :inches      => "sq in"
  :millimeters => "sq mm"
}

fn mixed_number(numerator: Size, denominator: Size) -> Text {
  (whole, rest) = (numerator / denominator, numerator % denominator)
  if rest == 0 { return "{whole}" }
  common = rest.gcd(denominator)
  fraction = "{rest / common}/{denominator / common}"
  if whole == 0 { fraction } else { "{whole} {fraction}" }
}

// The digits come to an end because a millimeter's ticks have no prime factors but 2 and 5.
fn decimal(numerator: Size, denominator: Size) -> Text {
  var text = "{numerator / denominator}", rest = numerator % denominator
  if rest != 0 { text.add(".") }
  while rest != 0 {
    text.add_int(rest * 10 / denominator)
    rest = rest * 10 % denominator
  }

  text
}
