// What the parts `year`, `month` and `lower` give, as a user sees it. domains.tests has `domain`.

import unicode
import ./helpers { label_for }

test "a year and a month come from a real date at the start of the value" {
  (value, expected) = each(
    ("2026-12-31T23:30:00-05:00", "2026 12"),
    (" 2028-02-29 noon", "2028 02"),
    ("2000-02-29Z", "2000 02"),
    ("0987-01-01é", "0987 01"),
    ("0000-01-01", "0000 01"),
    ("9999-12-31", "9999 12"),
  )

  expect label_for(`{d|year} {d|month}`, [("d", value)]) == expected
}

test "nothing else is a date" {
  value = each(
    "2026-02-29",
    "1900-02-29",
    "2026-04-31",
    "2026-13-01",
    "2026-00-10",
    "2026-01-00",
    "2026-01-011",
    "2026-01-01\u{200b}1",
    "2026-01-01٣",
    "12026-01-01",
    "2026-1-01",
    "2026-01-1",
    "2026-01-1é",
    "2026-01",
    "2026/01/01",
    "20260101",
    "+026-01-01",
    "on 2026-01-01",
    "٢٠٢٦-01-01",
  )

  expect label_for(each(`{d|year}`, `{d|month}`), [("d", value)]) fails :missing_part("d")
}

test "lower follows Unicode's default rules" {
  expect label_for(`{a|lower}`, [("a", "Straße ΟΔΟΣ İI")]) == "straße οδος i\u{307}i"
}

test "lower and domain compose accents again" {
  (given, expected) = each(
    ("J\u{30c}", "\u{1f0}"),
    ("\u{1f0}", "\u{1f0}"),
    ("Α\u{342}", "\u{1fb6}"),
    ("İ\u{331}", "i\u{331}\u{307}"),
  )

  expect label_for(`{a|lower} {b|domain}`, [("a", given), ("b", "x@{given}")])
    == "{expected} {expected}"
}

test "in all of Unicode, lower leaves no letter and mark uncomposed" {
  set_time_limit(120s)
  chars = List.filled_by(0x110000, code => Char.of(u32(code))).filter_map(c => c)
  capitals = chars.filter(c => unicode.lower_char(c) != c)
  marks = chars.filter(c => unicode.category(c) is :nonspacing_mark)
  for mark in marks {
    value = capitals.map(capital => "{capital}{mark}").join("")
    expect label_for(`{a|lower}`, [("a", value)]) == unicode.nfc(unicode.lower(unicode.nfc(value)))
  }
}
