// Gives each place in an item's requests one spelling, so that a plan can compare places exactly.

import ./places { place_key }
import ./precedence { Action, Request }

// How each place was first spelled, by its `place_key`.
internal type Spellings = Map<Text, Text>

// A place takes the spelling that it has in `plain`, or else that of its first request.
internal fn respelled(requests: [Request], plain: Spellings) -> List<Request> {
  var filled = Spellings(), settled = List<Request>()
  for request in requests {
    action: Action = match request.action {
      :move_to(place) => :move_to(settle(place, plain, edit filled))
      :copy_to(place) => :copy_to(settle(place, plain, edit filled))
      :label(_) | :discard => request.action
    }

    settled.push(Request { ..request, action })
  }

  settled
}

fn settle(place: Text, plain: Spellings, edit filled: Spellings) -> Text {
  key = place_key(place)
  if plain.get(key) is some(spelling) { return spelling }
  filled.get_or_insert(key, place)
}
