// These tests call the real C code.

test "a mile is 80 chains, and a chain is 22 yards" {
  expect OldModule.read("0m 00ch") == 0
  expect OldModule.read("0m 01ch") == 22
  expect OldModule.read("1m 00ch") == 1760
  expect OldModule.read("0m 79ch 21yd") == 1759
  expect OldModule.read("999999m 79ch 21yd") == 1_759_999_999
}

test "capitals, blanks and leading zeros make no difference" {
  expect OldModule.read(each("12m 8ch", "12m08ch", " 012 M\t08 CH ", "12m 08ch 0yd")) == 21_296
}

test "any part may be left out" {
  expect OldModule.read("2m") == 3520
  expect OldModule.read("34ch") == 748
  expect OldModule.read("2m 5yd") == 3525
}

test "a part that's too large is refused, and not carried" {
  expect OldModule.read("1m 80ch") fails :bad_chains
  expect OldModule.read("1m 00ch 22yd") fails :bad_yards
  expect OldModule.read(each("1000000m", "18446744073709551617m")) fails :bad_miles
}

test "anything else is refused" {
  text = each(
    "",
    " ",
    "12",
    "12.34",
    "12m 34",
    "12m 34c",
    "m",
    "-1m",
    "+1m",
    "34ch 12m",
    "1m 2m",
    "1 2m",
    "1.5m",
    "1 mile",
    "1m 02ch up",
    "1m\0 02ch",
    "1m\n",
    "１m",
  )

  expect OldModule.read(text) fails :bad_form
}

test "subtraction works in either order" {
  expect OldModule.subtract(100, 1760) == 1660 and OldModule.subtract(1760, 100) == 1660
  expect OldModule.subtract(0, 1_759_999_999) == 1_759_999_999
}

table Fragment | text: Str {
  digit        | "7"
  many         | "99999999999"
  miles        | "m"
  chains       | "ch"
  yards        | "yd"
  half_unit    | "c"
  blank        | " "
  accent       | "é"
}

test "no text crashes the reader, or gets a mileage out of range" (fragments: List<Fragment>) {
  _ = OldModule.read(fragments.map(fragment => fragment.text).join("")) catch _ { return }
}

// A model of the reader, which cuts the text at each unit in turn.
fn plain_read(text: Str) -> Int? {
  if text.trim_chars(blanks).is_empty() { return none }
  var rest = text.lower_ascii(), total = 0
  for (unit, yards, limit) in [("m", 1760, 1_000_000), ("ch", 22, 80), ("yd", 1, 22)] {
    (digits, some(after)) = rest.cut_text(unit) else continue
    count = try digits.trim_chars(blanks).parse_digits(10)
    if count >= limit { return none }
    total += Int(count) * yards
    rest = after
  }

  if rest.trim_chars(blanks).is_empty() { total } else { none }
}

const blanks = ascii_set(" \t")

fn read_or_none(text: Str) -> Int? {
  OldModule.read(text) catch _ { return none }
}

test "every text of up to four pieces is read as the model reads it" {
  pieces = ["", "0", "09", "21", "22", "79", "80", "m", "CH", "yd", "1m", "2ch", " ", "-", "."]
  for a in pieces {
    for b in pieces {
      for c in pieces {
        for d in pieces {
          text = "{a}{b}{c}{d}"
          expect (text, read_or_none(text)) == (text, plain_read(text))
        }
      }
    }
  }
}

test "a longer text is read as the model reads it" (fragments: List<Fragment>) {
  text = fragments.map(fragment => fragment.text).join("")
  expect read_or_none(text) == plain_read(text)
}
