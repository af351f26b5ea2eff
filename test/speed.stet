// Times rules on text that has characters outside ASCII, against the same rules on plain text.

import filing { FieldTest, Filer, Item, Preview, Rule, RuleSet }

const prose = "The quick brown fox jumps over the lazy dog. "
const accented_letter = "\u{1ecd}\u{300}"  // This takes two Chars even when it's composed.

// Items with this body, which the tests all send to `home`.
data Load { tests: List<FieldTest>, body: Text, count: Size, home: Text }

data WrongAnswer {}

fn time_of(load: Load) -> Duration {
  rules = List.filled_by(load.tests.size, at => Rule {
    name: "{at}",
    when: :field("body", load.tests[at]),
    then: [:move_to("Spam")],
  })

  filer = Filer.new(RuleSet { default_place: "Inbox", rules })
  items = List.filled_by(load.count, at => Item { id: "{at}", fields: [("body", load.body)] })
  start = Clock.monotonic()
  if Preview.new(filer, items).places.keys() != [load.home] { fail WrongAnswer {} }
  Clock.monotonic() - start
}

// The loads take turns and each one's best time counts, so that a busy machine doesn't decide this.
fn keeps_pace(name: Str, load: Load, plain: Load, times: Int, margin: Duration = 0ms) -> Bool {
  var best = 1h, best_plain = 1h
  for _ in 0..5 {
    best_plain = min(best_plain, time_of(plain))
    best = min(best, time_of(load))
    if best <= best_plain * times + margin {
      Console.print("{name}: {best}, against {best_plain}")
      return true
    }
  }

  Console.print("TOO SLOW: {name}: {best}, against {best_plain}")
  false
}

fn spam_patterns() -> List<FieldTest> {
  words = "casino lottery winner bitcoin million bonus prize dating rolex replica poker roulette "
    + "forex credit urgent discount miracle profit dollars pills"
  words.words().map(word => FieldTest.matches("*{word.split_in(ascii_set("aeiou")).join("?")}*"))
}

fn mail(apostrophe: Str) -> Load {
  body = "It{apostrophe}s here. " + prose.repeat(450)
  Load { tests: spam_patterns(), body, count: 2000, home: "Inbox" }
}

fn long_value(first: Str) -> Load {
  pattern = "*" + "?".repeat(1000) + "x"
  Load {
    tests: [:matches(pattern)],
    body: first + "a".repeat(1_000_000) + "x",
    count: 1,
    home: "Spam",
  }
}

// Each kind of test on text, and each shape of pattern. They all find the end of `long_mail`.
fn tests_for(letter: Str) -> List<FieldTest> {
  many = "?".repeat(200)
  [
    :exists,
    :contains("zebra"),
    :ends_with("zebra end"),
    :matches("the*"),
    :matches("*zebra*"),
    :matches("*z?bra*"),
    :matches("*z?bra?end"),
    :matches("*q?ick*o?er*z?bra*"),
    :matches("*e?{letter}?z*"),
    :matches("*{many}zebra*"),
    :matches("*{many}d"),
    :matches("*o{many}zebra*"),
  ]
}

fn long_mail(field_test: FieldTest, letter: Str) -> Load {
  body = "{prose.repeat(45)}{letter}".repeat(10) + "o" + "-".repeat(196) + "e {letter} zebra end"
  Load { tests: List.filled(20, field_test), body, count: 10, home: "Spam" }
}

fn main() -> u8 {
  var verdicts = List<Bool>()
  for letter in ["\u{2019}", "é", accented_letter] {
    verdicts.push(keeps_pace("2,000 mails with {letter}", mail(letter), mail("'"), 2))
    verdicts.push(keeps_pace("1 MB after {letter}", long_value(letter), long_value("e"), 2, 20ms))
  }

  for letter in ["\u{2019}", "É", "e\u{301}", accented_letter, "İ", "\u{1f600}"] {
    for at, field_test in tests_for(letter) {
      plain = long_mail(tests_for("#")[at], "#")
      name = "test {at} with {letter}"
      verdicts.push(keeps_pace(name, long_mail(field_test, letter), plain, 3, 5ms))
    }
  }

  if verdicts.has(false) { 1 } else { 0 }
}
