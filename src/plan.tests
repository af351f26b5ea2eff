import ./facts { UsedFields }
import ./items { Item }

// Reconciles one request from each of the rules r0, r1 and so on, for an item labeled "old".
fn reconciled(actions: [Action]) -> Plan {
  requests =
    List.filled_by(actions.size, at => Request { rule: "r{at}", priority: 0, action: actions[at] })
  reconcile(
    requests,
    "Inbox",
    Precedence {},
    Facts.of(Item { id: "1", labels: ["old"] }, UsedFields {}),
  )
}

fn Plan.outcomes(self) -> List<Outcome> { @decisions.map(decision => decision.outcome) }

expect reconciled([]).destinations() == ["Inbox"]

test "labels and copies leave the item in the default place" {
  plan = reconciled([:label("a"), :copy_to("Backup")])
  expect plan.home == "Inbox" and plan.labels == ["a"]
  expect plan.destinations() == ["Inbox", "Backup"]
}

test "the losers of a clash name the winner, and deliver nothing" {
  plan = reconciled([:discard, :move_to("A"), :move_to("B"), :move_to("A")])
  expect plan.destinations() == ["A"]
  expect plan.outcomes() == [:overruled("r1"), :planned, :overruled("r1"), :merged("r1")]
  expect plan.decisions[2]
    == Decision { rule: "r2", action: :move_to("B"), outcome: :overruled("r1") }
}

test "a copy merges with an earlier copy, and with a move that comes later" {
  plan = reconciled([:copy_to("A"), :copy_to("B"), :copy_to("B"), :move_to("A")])
  expect plan.destinations() == ["A", "B"]
  expect plan.outcomes() == [:merged("r3"), :planned, :merged("r1"), :planned]
}

test "a copy doesn't merge with a move that lost" {
  expect reconciled([:move_to("A"), :move_to("B"), :copy_to("B")]).destinations() == ["A", "B"]
}

test "a copy to the default place is only made if the item leaves it" {
  stays = reconciled([:copy_to("Inbox")])
  expect stays.destinations() == ["Inbox"] and stays.outcomes() == [:already_so]
  expect reconciled([:copy_to("Inbox"), :move_to("A")]).destinations() == ["A", "Inbox"]
}

test "a label is added once, as it was first spelled" {
  plan = reconciled([:label("Café"), :label("CAFE\u{301} "), :label("Old")])
  expect plan.labels == ["Café"]
  expect plan.outcomes() == [:planned, :merged("r0"), :already_so]
}

test "a discard cancels labels, unless a copy is there to carry them" {
  lost = reconciled([:label("a"), :discard, :discard])
  expect lost.destinations().is_empty() and lost.labels.is_empty()
  expect lost.outcomes() == [:nothing_to_label("r1"), :planned, :merged("r1")]

  copied = reconciled([:label("a"), :discard, :copy_to("Backup")])
  expect copied.home is none and copied.destinations() == ["Backup"] and copied.labels == ["a"]
}

test "a decision says in words what became of its action" {
  expect "{reconciled([:label("old")]).decisions[0]}" == `label old (rule "r0"): not needed`

  canceled = reconciled([:label("a"), :discard]).decisions[0]
  expect "{canceled}" == `label a (rule "r0"): canceled, since "r1" discards the item`
}
