// Numbers as a planner writes them. Each is kept as a whole number of its smallest unit, so that
// steps are exact, together with a style that gives back its spelling.

// Any number of this many digits fits in 64 bits.
pub const max_digits = 18

pub type DigitCount = Int where 0 <= it <= max_digits

pub data Style {
  places: DigitCount = 0,      // The unit is 10 to the power -places.
  min_places: DigitCount = 0,  // Zeros at the end are dropped, down to this many places.
  width: DigitCount = 0,       // The whole part is padded with zeros to this many digits.
} where min_places <= places

// A number in the style of its own spelling. For example, 02.50 is 250, with two places and a width
// of two.
pub data Numeral { value: Int, style: Style }

const digits = ascii_set("0123456789")

// Returns where the unsigned number that starts at `start` ends.
pub fn end_of(text: [u8], start: Size) -> Size {
  require start <= text.size

  end = text.skip(start, digits)
  has_fraction = end + 1 < text.size and text[end] == '.' and text[end + 1].is_digit()
  if has_fraction { text.skip(end + 1, digits) } else { end }
}

// Reads an unsigned number that `end_of` found. Returns none if it has too many digits.
pub fn read(text: [u8]) -> Numeral? {
  (whole, after_point) = text.cut('.')
  fraction = after_point else []
  if whole.size + fraction.size > max_digits { return none }

  var value = 0
  for digit in text {
    if digit != '.' { value = value * 10 + Int(digit - '0') }
  }

  width = if whole.size > 1 and whole[0] == '0' { whole.size } else { 0 }
  Numeral { value, style: Style { places: fraction.size, min_places: fraction.size, width } }
}

pub fn Style.write(self, value: Int, edit out: List<u8>) {
  if value < 0 { out.push('-') }
  magnitude = if value < 0 { u64(0) -% u64.wrap(value) } else { u64(value) }
  if self == Style {} {
    out.extend("{magnitude}")
    return
  }

  unit = u64(10.pow(@places))
  out.extend("{magnitude / unit}".pad_start(@width, '0'))

  var fraction = Int(magnitude % unit), places: Int = @places
  while places > @min_places and fraction % 10 == 0 {
    fraction /= 10
    places -= 1
  }

  if places > 0 { out.extend(".{fraction.zero_pad(places)}") }
}

// Returns this number in the units of `style`, if that style spells it the same way.
pub fn Numeral.in_style(self, style: Style) -> Int? {
  if style == @style { return @value }
  if style.places < @style.places { return none }

  scaled = try @value.checked_mul(10.pow(style.places - @style.places))
  var spelled = List<u8>(), respelled = List<u8>()
  @style.write(@value, edit spelled)
  style.write(scaled, edit respelled)
  if spelled == respelled { scaled } else { none }
}

// All that decides which styles can spell a number.
data Spelling { style: Style, whole_digits: Int, ends_in_zero: Bool }

fn Numeral.spelling(self) -> Spelling {
  var whole_digits = 1, rest = @value / 10.pow(@style.places) / 10
  while rest != 0 {
    whole_digits += 1
    rest /= 10
  }

  Spelling { style: @style, whole_digits, ends_in_zero: @value % 10 == 0 }
}

fn Spelling.suits_width(self, width: DigitCount) -> Bool {
  if @style.width > 0 { width == @style.width } else { width <= @whole_digits }
}

fn Spelling.suits_min_places(self, min_places: DigitCount) -> Bool {
  if @ends_in_zero { min_places == @style.places } else { min_places <= @style.places }
}

// Each place makes every stored number longer. So a style takes only a few more places for the sake
// of rare numbers, which are at most one in `rarity`.
const spare_places = 3
const rarity = 16

// Numbers come in stretches if at most one in this many is lone.
const lone_share = 8

// A number is lone unless the one before it or the one after it has as many places.
data Tally { spelling: Spelling, count: Int = 0, lone: Int = 0 }

// Looks at the numbers in one argument of many commands, to find a style that suits most of them.
// Then 12.5, 15 and 17.5 can be steps of one loop, even if another is written as 020.00.
pub type Survey {
  tallies: List<Tally> = [],
  last: Size? = none,  // Which tally has the last number.
  is_last_lone: Bool = false,
}

pub fn Survey.new() -> Survey { Survey {} }

pub fn Survey.add(edit self, numeral: Numeral) {
  spelling = numeral.spelling()
  at = @tallies.find_where(each => each.spelling == spelling) else @tallies.size
  if at == @tallies.size { @tallies.push(Tally { spelling }) }

  var is_lone = true
  if @last is some(last) and @tallies[last].spelling.style.places == numeral.style.places {
    @tallies[last].lone -= Int(@is_last_lone)
    is_lone = false
  }

  @tallies[at].count += 1
  @tallies[at].lone += Int(is_lone)
  (@last, @is_last_lone) = (at, is_lone)
}

// Whether the planner may have used more than one number of places, as for one panorama in whole
// degrees and another in tenths. Either no style suits them all, as with 5 and 13.0, or two kinds
// each come in stretches. Neither is true of 12.5, 15 and 17.5.
pub fn Survey.has_mixed_places(self) -> Bool {
  min_places = @style().min_places
  all_places = Set.of(@tallies.map(tally => tally.spelling.style.places))
  @tallies.any(tally => not tally.spelling.suits_min_places(min_places))
    or all_places.count(places => @comes_in_stretches(places)) > 1
}

fn Survey.comes_in_stretches(self, places: DigitCount) -> Bool {
  alike = @tallies.filter(tally => tally.spelling.style.places == places)
  lone_share * alike.sum(tally => tally.lone) <= alike.sum(tally => tally.count)
}

// Requires that a number has been added.
pub fn Survey.style(self) -> Style {
  seen = @tallies.map(tally => tally.spelling)
  (widths, all_places) = (seen.map(each => each.style.width), seen.map(each => each.style.places))
  width = widths.max_by(n => (@count(each => each.suits_width(n)), n)) else panic("no numbers")
  min_places =
    all_places.max_by(n => (@count(each => each.suits_min_places(n)), n)) else panic("no numbers")

  total = @tallies.sum(tally => tally.count)
  var places = min_places
  for spelling in seen {
    nearly_as_fine = @count(each => each.style.places + spare_places >= spelling.style.places)
    is_rare = rarity * nearly_as_fine <= total
    if spelling.suits_width(width) and spelling.suits_min_places(min_places) and not is_rare {
      places = max(places, spelling.style.places)
    }
  }

  Style { places, min_places, width }
}

fn Survey.count(self, is_counted: fn(Spelling) -> Bool) -> Int {
  @tallies.sum(tally => if is_counted(tally.spelling) { tally.count } else { 0 })
}
