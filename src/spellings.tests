fn respelled_actions(actions: [Action]) -> List<Action> {
  requests = actions.map(action => Request { rule: "r", priority: 0, action })
  respelled(requests, Map.of_pairs([(place_key("Inbox"), "Inbox")])).map(request => request.action)
}

test "a place takes its plain spelling, even from a request that comes first" {
  expect respelled_actions([:copy_to("INBOX/"), :move_to("Inbox")])
    == [:copy_to("Inbox"), :move_to("Inbox")]
}

test "any other place takes the spelling of its first move or copy" {
  expect respelled_actions([:copy_to("a//B"), :move_to("c"), :move_to("A/b/"), :copy_to("C")])
    == [:copy_to("a//B"), :move_to("c"), :move_to("a//B"), :copy_to("c")]
}

test "a label neither takes a place's spelling nor gives one" {
  actions: List<Action> = [:label("INBOX"), :label("A"), :discard, :move_to("a")]
  expect respelled_actions(actions) == actions
}
