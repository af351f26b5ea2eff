// What rules can ask for, and which request wins when an item can't go both ways.

pub type Action = label(Text) | move_to(Text) | copy_to(Text) | discard

Action is Shown {
  fn text(self) -> Text {
    match self {
      :label(label) => "label {label}"
      :move_to(place) => "move to {place}"
      :copy_to(place) => "copy to {place}"
      :discard => "discard"
    }
  }
}

// An action that a rule asked for, with that rule's name and priority.
internal data Request { rule: Text, priority: Int, action: Action }

// Settles a clash between rules of the same priority. `kind` is asked first, and then `order`.
pub data Precedence { kind: KindPrecedence = :move_wins, order: OrderPrecedence = :earlier_wins }

pub type KindPrecedence = move_wins | discard_wins | neither
pub type OrderPrecedence = earlier_wins | later_wins

// Whether this action says where the item itself goes. Only one such action can survive.
internal fn Action.decides_home(self) -> Bool { self is :move_to(_) | :discard }

// Returns the position of the move or discard that beats all the others, if any was requested.
internal fn Precedence.find_winner(self, requests: [Request]) -> Size? {
  claim (result is none) == every request in requests { not request.action.decides_home() }
  claim if result is some(winner) { @is_winner(requests, winner) }

  var best: Size? = none
  for at, request in requests {
    invariant (best is none)
      == every earlier in requests[..at] { not earlier.action.decides_home() }

    // Precedence is a total order, so a request that beats the leader beats all before it.
    invariant if best is some(winner) { @is_winner(requests[..at], winner) }

    if not request.action.decides_home() { continue }
    if best is some(leader) and not @later_beats(requests[leader], request) { continue }
    best = at
  }

  best
}

fn Precedence.later_beats(self, earlier: Request, later: Request) -> Bool {
  if later.priority != earlier.priority { return later.priority > earlier.priority }

  is_later_a_discard = later.action is :discard
  if is_later_a_discard != (earlier.action is :discard) {
    match @kind {
      :move_wins => return not is_later_a_discard
      :discard_wins => return is_later_a_discard
      :neither => {}
    }
  }

  @order is :later_wins
}

// What winning means, for the claims. It's kept apart from `later_beats`, which it checks.
internal spec fn Precedence.is_winner(self, requests: [Request], winner: Int) -> Bool {
  0 <= winner < requests.size
    and requests[winner].action is :move_to(_) | :discard
    and every at, rival in requests {
      if at != winner and rival.action is :move_to(_) | :discard {
        @outranks(requests[winner], winner, rival, at)
      }
    }
}

spec fn Precedence.outranks(self, a: Request, a_at: Int, b: Request, b_at: Int) -> Bool {
  is_favored_by_order = if @order is :earlier_wins { a_at < b_at } else { a_at > b_at }

  a.priority > b.priority
    or (a.priority == b.priority and @favors(a.action) and not @favors(b.action))
    or (a.priority == b.priority and @favors(a.action) == @favors(b.action) and is_favored_by_order)
}

spec fn Precedence.favors(self, action: Action) -> Bool {
  (@kind is :move_wins and action is :move_to(_)) or (@kind is :discard_wins and action is :discard)
}
