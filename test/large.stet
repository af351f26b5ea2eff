// Runs large inputs through the package, checks the answers and prints how long each took.

import filing { Branch, Condition, Filer, Item, Preview, Rule, RuleSet, Step }

fn filer_with(take rules: List<Rule>, max_slot_bytes: Int? = none) -> Filer {
  Filer.new(RuleSet { default_place: "Inbox", rules, max_slot_bytes })
}

fn large_batch() -> Bool {
  filer = filer_with(List.filled_by(200, n => Rule {
    name: "team {n}",
    when: :all_of([:field("from", :ends_with("@team{n}.example")), :field("size", :above(0.0))]),
    then: [:label("team"), :move_to("Team {n}"), :copy_to("Backup")],
  }))

  items = List.filled_by(100_000, n => Item {
    id: "{n}",
    fields: [("From", "Ann@Team{n % 250}.example"), ("Subject", "Report {n}"), ("Size", "1200")],
  })

  places = Preview.new(filer, items).places
  places.size == 202
    and places.get("Backup")?.size == 80_000
    and places.get("Inbox")?.size == 20_000
}

// Each rule only runs because of the label that the one before it added.
fn long_chain() -> Bool {
  filer = filer_with(List.filled_by(100_000, n => Rule {
    name: "rule {n}",
    when: :has_label("{n}"),
    then: [:label("{n + 1}"), :move_to("{n}"), :copy_to("{n}")],
    priority: n,
  }))

  plan = filer.plan(Item { id: "1", labels: ["0"] })
  plan.home == "99999" and plan.destinations().size == 100_000 and plan.decisions.size == 300_000
}

fn deep_nesting() -> Bool {
  var when = Condition.always, step = Step.move_to("Deep")
  for _ in 0..10_000 {
    when = :none_of([when])
    step = :first_match([Branch { when: :always, then: [step] }])
  }

  filer_with([Rule { name: "deep", when, then: [step] }]).plan(Item { id: "1" }).home == "Deep"
}

// Only the last part of the innermost group tests anything, so a check has to read all of them.
fn deep_discard() -> Bool {
  var when = Condition.always, step = Step.discard
  for _ in 0..10_000 {
    when = :none_of([:any_of([]), when])
    step = :first_match([Branch { when: :always, then: [step] }])
  }

  filer_with([Rule { name: "deep", when, then: [step] }]).plan(Item { id: "1" }).home is none
}

fn large_field() -> Bool {
  rule = Rule {
    name: "find",
    when: :field("body", :matches("*é*é*é*END")),
    then: [:move_to("Found")],
  }

  item = Item { id: "1", fields: [("body", "Café ".repeat(2_000_000) + "end")] }
  filer_with([rule]).plan(item).home == "Found"
}

fn large_filled_batch() -> Bool {
  step = Step.move_to_filled(`Clients/{client}/{date|year}`)
  items = List.filled_by(100_000, n => Item {
    id: "{n}",
    fields: [("Client", "Client {n % 200}"), ("Date", "{2022 + n / 20_000}-03-04T05:06:07Z")],
  })

  places =
    Preview.new(filer_with([Rule { name: "file", when: :always, then: [step] }]), items).places
  places.size == 1000 and places.get("Clients/Client 7/2026")?.size == 100
}

// Each rule fills its own place twice, in two spellings, from one of the item's 100,000 fields.
fn many_filled_places() -> Bool {
  filer = filer_with(List.filled_by(100_000, n => Rule {
    name: "rule {n}",
    when: :always,
    then: [:copy_to_filled("A/\{f{n}}"), :copy_to_filled("a/\{f{n}|lower}/")],
  }))

  plan = filer.plan(Item { id: "1", fields: List.filled_by(100_000, n => ("f{n}", "Place {n}")) })
  plan.copies.size == 100_000 and plan.decisions.size == 200_000
}

fn large_template() -> Bool {
  rule = Rule { name: "r", when: :always, then: [:move_to_filled(`{a}/{{`.repeat(500_000))] }
  filer_with([rule]).plan(Item { id: "1", fields: [("a", ".")] }).home == `_/{`.repeat(500_000)
}

fn large_filled_value() -> Bool {
  rule = Rule { name: "r", when: :always, then: [:move_to_filled(`{body|lower}`)] }
  item = Item { id: "1", fields: [("body", "Cafe\u{301}/".repeat(1_750_000))] }
  filer_with([rule]).plan(item).home == "café_".repeat(1_750_000)
}

fn large_cut_batch() -> Bool {
  rule = Rule { name: "file", when: :always, then: [:move_to_filled(`Mail/{subject}`)] }
  items = List.filled_by(100_000, n => Item {
    id: "{n}",
    fields: [("Subject", "{n % 10} " + "請".repeat(100))],
  })

  places = Preview.new(filer_with([rule], 255), items).places
  places.size == 10 and places.get("Mail/7 " + "請".repeat(84))?.size == 10_000
}

// The cut has to go back over 10 MB of accents, and then over 1 MB of spaces.
fn large_cut_value() -> Bool {
  rule = Rule { name: "r", when: :always, then: [:move_to_filled(`{body}`)] }
  body = "a" + " ".repeat(1_000_000) + "x" + "\u{301}".repeat(5_500_000)
  filer_with([rule], 11_000_000).plan(Item { id: "1", fields: [("body", body)] }).home == "a"
}

fn large_label() -> Bool {
  rule = Rule { name: "r", when: :has_label("É".repeat(2_000_000)), then: [:move_to("Found")] }
  item = Item { id: "1", labels: ["e\u{200d}\u{301}".repeat(2_000_000)] }
  filer_with([rule]).plan(item).home == "Found"
}

fn many_addresses() -> Bool {
  rule = Rule { name: "r", when: :always, then: [:move_to_filled(`{to|domain}`)] }
  item = Item { id: "1", fields: [("to", "ann@Ü.com, ".repeat(1_000_000))] }
  filer_with([rule]).plan(item).home == "ü.com"
}

// The pattern nearly fits at every letter, and each letter takes two Chars.
fn long_pattern() -> Bool {
  letter = "ọ\u{300}"
  pattern = "*{letter}" + "?".repeat(10_000) + `\\*`
  rule = Rule { name: "r", when: :field("body", :matches(pattern)), then: [:move_to("Found")] }
  item = Item { id: "1", fields: [("body", letter.repeat(200_000) + `\`)] }
  filer_with([rule]).plan(item).home == "Found"
}

data WrongAnswer { name: Text }

fn check_case<E>(name: Str, is_right: fn() -> Bool fails E) {
  start = Clock.monotonic()
  if not is_right() { fail WrongAnswer { name } }
  Console.print("{name}: {Clock.monotonic() - start}")
}

fn main() {
  check_case("100,000 items under 200 rules", () => large_batch())
  check_case("100,000 rules that all apply", () => long_chain())
  check_case("10,000 levels of nesting", () => deep_nesting())
  check_case("10,000 levels around a discard", () => deep_discard())
  check_case("a field of 12 MB", () => large_field())
  check_case("100,000 items filed by one template", () => large_filled_batch())
  check_case("100,000 filled places for one item", () => many_filled_places())
  check_case("a template with 500,000 slots", () => large_template())
  check_case("a slot's value of 12 MB", () => large_filled_value())
  check_case("100,000 subjects that are cut", () => large_cut_batch())
  check_case("a cut in a value of 12 MB", () => large_cut_value())
  check_case("a label of 12 MB", () => large_label())
  check_case("1,000,000 addresses in a value", () => many_addresses())
  check_case("a pattern of 10,000 letters on 1 MB of accented ones", () => long_pattern())
}
