// Reads what a clerk has typed. Text that can't be read is a mistake, and is never taken for blank.
import time { Date }
import unicode
import ./delivery {
  BagCount, Figure, Kilograms, Tenths, heaviest_bag, is_likely_weight, lightest_bag, max_bags,
}
import ./spelling { looks_blank }

pub data Mistake { message: Text }

// Text that can't be left blank, without the spaces at its ends.
pub fn required(text: Str, label: Str) -> Text {
  claim if succeeds { not looks_blank(result) and unicode.trim(result) == result }

  trimmed = unicode.trim(text)
  if looks_blank(trimmed) { fail Mistake { message: "{label} can't be blank." } }
  trimmed
}

pub fn date(text: Str, label: Str) -> Date {
  Date.parse(text.trim()) else fail Mistake { message: "{label} needs a date, such as 2027-03-01." }
}

pub fn bags(text: Str) -> BagCount {
  BagCount.of(ungrouped(text).to_int() else 0)
    else fail Mistake { message: "Bags must be a whole number from 1 to {max_bags.with_commas()}." }
}

pub fn weight(text: Str, count: BagCount) -> Kilograms {
  if plain_number(text) is some(number) and is_likely_weight(count, number) { return number }
  (least, most) = ((count * lightest_bag).with_commas(), (count * heaviest_bag).with_commas())
  fail Mistake {
    message: "Net weight must be a number from {least} to {most}, with at most one decimal place. "
      + "Bags must average from {lightest_bag} to {heaviest_bag} kg.",
  }
}

pub fn tenths(text: Str, label: Str, most: Int) -> Tenths {
  if plain_number(text) is some(number) and number.units <= most * 10 { return number }
  fail Mistake {
    message: "{label} must be a number from 0 to {most.with_commas()}, with at most one decimal place.",
  }
}

// Returns none for a blank.
pub fn figure(text: Str, label: Str, most: Int) -> Figure? {
  if text.is_blank() { none } else { Figure(tenths(text, label, most)) }
}

// Tenths.read would also take an exponent, which here can only be a slip.
fn plain_number(text: Str) -> Tenths? {
  digits = ungrouped(text)
  if digits.bytes.all(byte => byte is '0'..='9' | '.') { Tenths.read(digits) } else { none }
}

// Drops the commas from "5,012.0", but not from "7,5", which would then be read as 75.
fn ungrouped(text: Str) -> Text {
  (whole, fraction) = text.trim().cut('.')
  bare = whole.replace(",", "")
  digits: Text = if bare.to_int()?.with_commas() == whole { bare } else { whole }
  if fraction is some(places) { "{digits}.{places}" } else { digits }
}

test "a number is read as the page writes it, or else refused" {
  expect tenths(" 5,012.5 ", "Weight", 9999) == 5012.5
  expect tenths("7.50", "Moisture", 100) == 7.5
  expect figure(" ", "Moisture", 100) is none
  expect figure("0", "Moisture", 100) == some(0.0)
  for text in ["7,5", "7.55", "-1", "100.1", "dry", "1e1"] {
    expect figure(text, "Moisture", 100) fails Mistake { .. }
  }
}

test "a decimal comma with three places isn't taken for a thousands mark" {
  expect tenths(each("5012,500", "0,075"), "Weight", 10_000_000) fails Mistake { .. }
}

test "a comma is taken just where the page would write one" {
  for size in 1..=8 {
    for code in 0..Int(3).pow(size) {
      text = List.filled_by(size, at => ["0", "1", ","][code / Int(3).pow(at) % 3]).join("")
      number = text.replace(",", "").to_int() else continue
      taken = some(tenths(text, "Weight", 99_999_999).units) catch _ { none }
      is_well_written = not text.has(',') or text == number.with_commas()
      expect (text, taken) == (text, if is_well_written { some(number * 10) } else { none })
    }
  }
}

test "a space of no width is still blank" {
  expect required("\u{200b}", "Number") fails Mistake { message: "Number can't be blank." }
}
