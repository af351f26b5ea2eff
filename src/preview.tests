import ./filer { RuleSet }
import ./rules { Rule }

fn uploads() -> Filer {
  Filer.new(RuleSet {
    default_place: "Inbox",
    rules: [
      Rule { name: "empty", when: :field("size", :at_most(0.0)), then: [:discard] },
      Rule {
        name: "large",
        when: :field("size", :above(9.0)),
        then: [:label("big"), :move_to("Cold")],
      },
      Rule {
        name: "back up",
        when: :has_label("big"),
        then: [:copy_to("Backup"), :copy_to("Cold")],
      },
    ],
  })
}

fn upload(id: Str, size: Str) -> Item { Item { id, fields: [("size", size)] } }

test "a preview lists what lands where, and one item's labels or failure don't reach the next" {
  items = [
    upload("a", "10"),
    upload("b", "5"),
    upload("c", "?"),
    upload("d", "0"),
    upload("e", "99"),
  ]
  preview = Preview.new(uploads(), items)
  expect preview.places.keys() == ["Cold", "Backup", "Inbox"]
  expect preview.places.values() == [["a", "e"], ["a", "e"], ["b", "c"]]
  expect preview.discarded() == ["d"] and preview.failed() == ["c"]
  expect preview.plans.values() == items.map(item => uploads().plan(item))
}

test "a preview lists its items in the order of the batch" {
  items = [upload("z", "0"), upload("y", "?"), upload("a", "0"), upload("b", "?"), upload("m", "0")]
  preview = Preview.new(uploads(), items)
  expect preview.plans.keys() == ["z", "y", "a", "b", "m"]
  expect preview.discarded() == ["z", "a", "m"] and preview.failed() == ["y", "b"]
}

expect Preview.new(uploads(), []).places.is_empty()

test "a batch that has an id twice is refused" {
  items = [upload("a", "0"), upload("b", "1"), upload("a", "2")]
  expect Preview.new(uploads(), items) fails RepeatedId { id: "a" }
  expect "{RepeatedId { id: "m1" }}" == `two items have the id "m1"`
}
