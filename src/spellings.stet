// Which places are spellings of one place. Each place in an item's requests is given one spelling,
// so that a plan can compare places exactly.

import unicode
import ./names { is_invisible }
import ./precedence { Action, Request }

// Two places that aren't blank have the same key if they're spellings of one place. The key of "/"
// is empty.
internal fn place_key(place: Str) -> Text {
  // Invisible characters go first, since one could hide a run of slashes, or part a letter from its
  // accent.
  var path = ""
  for c in place.chars {
    if is_invisible(c) or (c == '/' and path.ends_with("/")) { continue }
    path.push_char(c)
  }

  (trimmed, _) = unicode.split_suffix_where(path, c => c == '/' or c.is_space())
  unicode.name_key(trimmed)
}

// How each place was first spelled, by its `place_key`.
internal type Spellings = Map<Text, Text>

// A place takes the spelling that it has in `plain`, or else that of its first request.
internal fn respelled(requests: [Request], plain: Spellings) -> List<Request> {
  claim result == spec_respelled(requests, plain)

  var filled = Spellings(), settled = List<Request>()
  for at, request in requests {
    invariant every key: Text {
      plain.has(key) or filled.get(key) == first_spelling(requests, at, key)
    }

    invariant settled.size == at
      and every i, done in settled { done == with_one_spelling(requests[i], requests, plain) }

    proof first_spelling_lasts(requests, at + 1, requests.size)
    action: Action = match request.action {
      :move_to(place) => :move_to(settle(place, plain, edit filled))
      :copy_to(place) => :copy_to(settle(place, plain, edit filled))
      :label(_) | :discard => request.action
    }

    settled.push(Request { ..request, action })
  }

  settled
}

fn settle(place: Text, plain: Spellings, edit filled: Spellings) -> Text {
  key = place_key(place)
  if plain.get(key) is some(spelling) { return spelling }
  filled.get_or_insert(key, place)
}

// What spellings mean, for the claims. It's kept apart from the code that it checks.

// A proof allows that building the key may run out of memory. This has a value even then.
internal spec fn spec_place_key(place: Text) -> Text {
  if place_key(place) returns _ { place_key(place) } else { place }
}

internal spec fn are_two_spellings(a: Text, b: Text) -> Bool {
  a != b and spec_place_key(a) == spec_place_key(b)
}

internal spec fn is_keyed(spellings: Spellings) -> Bool {
  every key, place in spellings { key == spec_place_key(place) }
}

internal spec fn has_spelling(spellings: Spellings, place: Text) -> Bool {
  spellings.get(spec_place_key(place)) == place
}

internal spec fn spec_respelled(requests: [Request], plain: Spellings) -> [Request] {
  opaque
  requests.map(request => with_one_spelling(request, requests, plain))
}

spec fn with_one_spelling(request: Request, requests: [Request], plain: Spellings) -> Request {
  match request.action {
    :move_to(place) => Request { ..request, action: :move_to(spelling_of(place, requests, plain)) }
    :copy_to(place) => Request { ..request, action: :copy_to(spelling_of(place, requests, plain)) }
    :label(_) | :discard => request
  }
}

spec fn spelling_of(place: Text, requests: [Request], plain: Spellings) -> Text {
  key = spec_place_key(place)
  plain.get(key) else first_spelling(requests, requests.size, key) else place
}

// The first place with this key, among the first `count` requests.
spec fn first_spelling(requests: [Request], count: Int, key: Text) -> Text? {
  claim if result is some(place) {
    place.size <= Size.max_items() and spec_place_key(place) == key
  }

  if not 0 < count <= requests.size { return none }
  if first_spelling(requests, count - 1, key) is some(place) { return place }
  :move_to(last) | :copy_to(last) = requests[count - 1].action else return none
  if spec_place_key(last) == key { last } else { none }
}

// The two differ in no more than how a place is spelled.
internal spec fn is_same_action(a: Action, b: Action) -> Bool {
  match (a, b) {
    (:move_to(x), :move_to(y)) | (:copy_to(x), :copy_to(y)) =>
      spec_place_key(x) == spec_place_key(y)
    else => a == b
  }
}

proof fn first_spelling_lasts(requests: [Request], few: Int, more: Int) {
  require 0 < few <= more <= requests.size

  claim if requests[few - 1].action is :move_to(place) | :copy_to(place) {
    first_spelling(requests, few, spec_place_key(place)) is not none
      and first_spelling(requests, more, spec_place_key(place))
        == first_spelling(requests, few, spec_place_key(place))
  }

  if few < more { first_spelling_lasts(requests, few, more - 1) }
}

// Requests keep their rules and their meaning, and one with a plain place doesn't change at all.
internal proof fn changes_only_spellings(requests: [Request], plain: Spellings) {
  require is_keyed(plain)

  spec settled = spec_respelled(requests, plain)

  claim settled.size == requests.size and every at, request in requests {
    settled[at].rule == request.rule
      and is_same_action(settled[at].action, request.action)
      and if is_plain(request.action, plain) { settled[at] == request }
  }
}

spec fn is_plain(action: Action, plain: Spellings) -> Bool {
  if action is :move_to(place) | :copy_to(place) { has_spelling(plain, place) }
}

internal proof fn leaves_one_spelling(requests: [Request], plain: Spellings) {
  require is_keyed(plain)

  claim has_one_spelling(spec_respelled(requests, plain), plain)

  prove every at in 0..requests.size {
    if requests[at].action is :move_to(place) | :copy_to(place) {
      first_spelling(requests, requests.size, spec_place_key(place)) is not none
    }
  } by {
    first_spelling_lasts(requests, at + 1, requests.size)
  }
}

// No request has another spelling of a plain place, or of another request's.
spec fn has_one_spelling(requests: [Request], plain: Spellings) -> Bool {
  every request in requests {
    if request.action is :move_to(a) | :copy_to(a) {
      (if plain.get(spec_place_key(a)) is some(b) { a == b }) and every other in requests {
        if other.action is :move_to(b) | :copy_to(b) { not are_two_spellings(a, b) }
      }
    }
  }
}
