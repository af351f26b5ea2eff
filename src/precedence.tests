fn asks(action: Action, priority: Int = 0) -> Request { Request { rule: "rule", priority, action } }

expect Precedence {}.find_winner([]) is none

test "by default a move beats a discard, whichever comes first" {
  expect Precedence {}.find_winner([asks(:discard), asks(:move_to("A"))]) == 1
  expect Precedence {}.find_winner([asks(:move_to("A")), asks(:discard)]) == 0
}

test "a discard wins if that's declared" {
  precedence = Precedence { kind: :discard_wins, order: each(OrderPrecedence.all) }
  expect precedence.find_winner([asks(:move_to("A")), asks(:discard), asks(:move_to("B"))]) == 1
}

test "order settles what's left" {
  moves = [asks(:move_to("A")), asks(:move_to("B")), asks(:discard)]
  expect Precedence {}.find_winner(moves) == 0
  expect Precedence { order: :later_wins }.find_winner(moves) == 1
  expect Precedence { kind: :neither, order: :later_wins }.find_winner(moves) == 2
  expect Precedence { kind: :neither }.find_winner([asks(:discard), asks(:move_to("A"))]) == 0
}

test "priority comes before kind and order" (precedence: Precedence) {
  lowest = asks(:move_to("A"), Int.min_value())
  highest = asks(:discard, Int.max_value())
  expect precedence.find_winner([lowest, highest, asks(:move_to("B"))]) == 1
  expect precedence.find_winner([asks(:discard, -1), asks(:move_to("A")), asks(:discard, -1)]) == 1
}
