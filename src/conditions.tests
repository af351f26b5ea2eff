fn holds_for(condition: Condition, item: Item) -> Bool {
  var tested_fields = Set<Text>()
  prepared = condition.prepared(edit tested_fields)
  prepared.holds(Facts.of(item, UsedFields { tested: tested_fields }))
}

fn passes(field_test: FieldTest, value: Str) -> Bool {
  holds_for(:field("f", field_test), Item { id: "1", fields: [("f", value)] })
}

fn message() -> Item {
  Item {
    id: "1",
    fields: [("To", "ann@example.com"), ("TO", "bob@example.org"), ("Size", "large")],
    labels: ["Work"],
  }
}

test "each text test looks at its own part of the value" {
  expect passes(:equals("Re: Tea"), "RE: tea") and not passes(:equals("tea"), "re: tea")
  expect passes(:contains("E: T"), "Re: tea") and not passes(:contains(" re"), "re: tea")
  expect passes(:starts_with("RE"), "Re: tea") and not passes(:starts_with("tea"), "re: tea")
  expect passes(:ends_with("TEA"), "Re: tea") and not passes(:ends_with("re"), "re: tea")
  expect passes(:matches("R?:*A"), "Re: tea") and not passes(:matches("r?:"), "re: tea")
  expect passes(:matches(`why\?`), "Why?") and not passes(:matches(`why\?`), "Why!")
  expect passes(:exists, "")
}

test "case and the encoding of accents don't matter, but accents do" {
  expect passes(:equals("CAFÉ"), "cafe\u{301}") and passes(:matches("caf?"), "cafe\u{301}")
  expect passes(:contains("ΟΔΟΣ"), "η οδος")
  expect not passes(:contains("cafe"), "cafe\u{301}")
}

test "numbers are compared by value" {
  expect passes(:below(10.0), "9.5") and not passes(:below(10.0), "10")
  expect passes(:at_most(10.0), "10.0") and not passes(:at_most(10.0), "100")
  expect passes(:at_least(0.1), " 0.1 ") and not passes(:at_least(0.1), "-3")
  expect passes(:above(9.0), "1E1") and not passes(:above(9.0), "9")
}

test "a value that isn't a finite number can't be compared with one" {
  value = each("", "12 kB", "1,000", "nan", "inf", "1e999")
  expect passes(:above(1.0), value) fails NotANumber { field: "f" }
}

test "one bad number fails the test, even after a value that passes" {
  item = Item { id: "1", fields: [("n", "5"), ("n", "many")] }
  expect holds_for(:field("n", :above(1.0)), item) fails NotANumber { .. }
}

test "any value of a repeated field can pass, and names ignore case" {
  expect holds_for(:field("to", :ends_with(each(".com", ".org"))), message())
  expect holds_for(:has_label("WORK"), message()) and not holds_for(:has_label("home"), message())
}

test "a missing field passes no test" (field_test: FieldTest) {
  expect not holds_for(:field("cc", field_test), message())
}

test "groups combine their parts" (a: Bool, b: Bool) {
  parts = [a, b].map(is_true => Condition.has_label(if is_true { "work" } else { "home" }))
  expect holds_for(:all_of(parts), message()) == (a and b)
  expect holds_for(:any_of(parts), message()) == (a or b)
  expect holds_for(:none_of([:all_of(parts), :none_of(parts)]), message()) == (a != b)
}

test "a group stops once its answer is known, so one part can guard the next" {
  is_large = Condition.field("size", :above(9.0))
  expect not holds_for(:all_of([:has_label("home"), is_large]), message())
  expect holds_for(:any_of([:always, is_large]), message())
  expect holds_for(:none_of([is_large, :always]), message()) fails NotANumber { field: "size" }
}
