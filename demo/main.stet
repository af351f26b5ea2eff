// Sorts a morning's mail: it previews where each message would land, and explains why.

import filing { Branch, Filer, Item, Precedence, Preview, Rule, RuleSet }

fn mail_rules() -> RuleSet {
  RuleSet {
    default_place: "Inbox",
    precedence: Precedence { kind: :move_wins, order: :earlier_wins },
    rules: [
      Rule {
        name: "family",
        when: :field("from", :ends_with("@family.example")),
        then: [:label("family"), :stop],
      },
      Rule {
        name: "spot bills",
        when: :any_of([
          :field("subject", :contains("invoice")),
          :field("subject", :matches("*bill*due*")),
        ]),
        then: [:label("bill"), :copy_to("Bills")],
      },
      Rule { name: "spam", when: :field("spam score", :at_least(5.0)), then: [:discard] },
      Rule {
        name: "file bills",
        when: :has_label("bill"),
        then: [
          :first_match([
            Branch { when: :field("amount", :above(500.0)), then: [:move_to("Approvals")] },
            Branch { when: :always, then: [:move_to("Bills")] },
          ]),
        ],
      },
    ],
  }
}

fn mail() -> List<Item> {
  [
    Item { id: "picnic", fields: [("from", "gran@family.example"), ("spam score", "6")] },
    Item { id: "water", fields: [("subject", "Your bill is due"), ("amount", "41.50")] },
    Item {
      id: "roof",
      fields: [("subject", "INVOICE 88"), ("amount", "2400"), ("spam score", "5.5")],
    },
    Item { id: "prize", fields: [("subject", "You have won!"), ("spam score", "9.9")] },
    Item { id: "phone", fields: [("subject", "Invoice"), ("amount", "see attachment")] },
  ]
}

fn main() {
  preview = Preview.new(Filer.new(mail_rules()), mail())
  for place, ids in preview.places { Console.print("{place}: {ids.join(", ")}") }
  Console.print("Discarded: {preview.discarded().join(", ")}")

  for id, plan in preview.plans {
    Console.print("\n{id}")
    for decision in plan.decisions { Console.print("  {decision}") }
    if plan.failure is some(failure) { Console.print("  kept, because {failure}") }
  }
}
