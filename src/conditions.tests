import ./facts { UsedFields }
import ./items { Item }

fn holds_for(condition: Condition, item: Item) -> Bool {
  var tested_fields = Set<Text>()
  prepared = condition.prepared(edit tested_fields)
  prepared.holds(Facts.of(item, UsedFields { tested: tested_fields }))
}

fn message() -> Item {
  Item {
    id: "1",
    fields: [("To", "ann@example.com"), ("TO", "bob@example.org"), ("Size", "large")],
    labels: ["Work"],
  }
}

test "any value of a repeated field can pass, and names ignore case" {
  expect holds_for(:field("to", :ends_with(each(".com", ".org"))), message())
  expect holds_for(:has_label("WORK"), message()) and not holds_for(:has_label("home"), message())
}

test "a missing field passes no test" (field_test: FieldTest) {
  expect not holds_for(:field("cc", field_test), message())
}

test "groups combine their parts" (a: Bool, b: Bool) {
  parts = [a, b].map(is_true => Condition.has_label(if is_true { "work" } else { "home" }))
  expect holds_for(:all_of(parts), message()) == (a and b)
  expect holds_for(:any_of(parts), message()) == (a or b)
  expect holds_for(:none_of([:all_of(parts), :none_of(parts)]), message()) == (a != b)
}

test "a group stops once its answer is known, so one part can guard the next" {
  is_large = Condition.field("size", :above(9.0))
  expect not holds_for(:all_of([:has_label("home"), is_large]), message())
  expect holds_for(:any_of([:always, is_large]), message())
  expect holds_for(:none_of([is_large, :always]), message()) fails NotANumber { field: "size" }
}
