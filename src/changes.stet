// Describes how a value in the warehouse differs from the one in the source.
import time
import unicode

pub type ColumnKind = number | time | other
pub data Column { name: Text, kind: ColumnKind = :other }

pub type Change =
  | became_null
  | was_null
  | spacing
  | letter_case
  | cut_short
  | rounded
  | scaled(power_of_ten: Int)
  | offset(amount: Text)
  | other

pub fn Change.describe(self) -> Text {
  match self {
    :became_null => "null in the warehouse"
    :was_null => "null in the source"
    :spacing => "different spaces at the ends"
    :letter_case => "different letter case"
    :cut_short => "cut short"
    :rounded => "rounded"
    :scaled(power) =>
      "{if power > 0 { "multiplied" } else { "divided" }} by 1{"0".repeat(power.abs())}"
    :offset(amount) => "off by {amount}"
    :other => "different"
  }
}

// Returns none if the values are the same.
pub fn between(kind: ColumnKind, source: Text?, warehouse: Text?) -> Change? {
  claim (result is none) == (source == warehouse)

  if source == warehouse { return none }
  original = source else return :was_null
  copied = warehouse else return :became_null
  change = match kind {
    :number => number_change(original, copied)
    :time => time_change(original, copied)
    :other => text_change(original, copied)
  }

  change else Change.other
}

fn text_change(original: Str, copied: Str) -> Change? {
  if unicode.trim(original) == unicode.trim(copied) { return :spacing }
  if unicode.lower(original) == unicode.lower(copied) { return :letter_case }
  if original.starts_with(copied) { :cut_short } else { none }
}

// A time is in UTC, as in "2027-01-09 06:30:00.25", and a date is the first part of that.
fn time_change(original: Str, copied: Str) -> Change? {
  shift = (try parse_time(copied)) - (try parse_time(original))
  if copied.size < original.size and -1s < shift < 1s { return :rounded }
  if shift == 0s { return none }

  // Whole hours are what a wrong time zone looks like.
  amount = if shift.micros() % 1h.micros() == 0 { "{shift.seconds() / 3600}h" } else { "{shift}" }
  :offset(if shift > 0s { "+{amount}" } else { amount })
}

fn parse_time(text: Str) -> Moment? {
  (date, time_of_day) = text.cut(' ')
  time.parse("{date}T{time_of_day else "00:00:00"}Z")
}

const max_places = 18

// Its value is `digits` divided by ten to the power of `places`.
data Number { digits: Int, places: Int } where 0 <= places <= max_places

// A number with an exponent or too many digits is none, and so is only described as different.
fn parse_number(text: Str) -> Number? {
  (whole, after_point) = text.cut('.')
  fraction = after_point else ""
  if fraction.size > max_places { return none }
  Number { digits: try "{whole}{fraction}".to_int(), places: fraction.size }
}

fn Number.digits_at(self, places: Int) -> i128 { i128(@digits) * 10.pow(places - @places) }

fn number_change(original_text: Str, copied_text: Str) -> Change? {
  original = try parse_number(original_text)
  copied = try parse_number(copied_text)
  places = max(original.places, copied.places)
  before = original.digits_at(places)
  after = copied.digits_at(places)
  if before == after { return none }

  last_place = 10.pow(places - copied.places)
  if -last_place < after - before < last_place { return :rounded }
  if power_of_ten_from(before, after) is some(power) { return :scaled(power) }
  if power_of_ten_from(after, before) is some(power) { return :scaled(-power) }
  :offset(signed_decimal(after - before, places))
}

// How many zeros have to be added to `small` to get `large`.
fn power_of_ten_from(small: i128, large: i128) -> Int? {
  zeros = try "{large}".strip_prefix("{small}")
  if zeros.bytes.all(digit => digit == '0') { zeros.size } else { none }
}

fn signed_decimal(digits: i128, places: Int) -> Text {
  padded = "{max(digits, -digits)}".pad_start(places + 1, '0')
  point = padded.size - places
  var fraction = copy padded[point..]
  while fraction.ends_with("0") { _ = fraction.pop() }
  "{if digits < 0 { "-" } else { "+" }}{padded[..point]}{if fraction.is_empty() { "" } else { "." }}{fraction}"
}
