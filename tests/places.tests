// Which places are two spellings of one, as a user sees it.

import filing { Decision, InvalidRules }
import random
import ./folder_model { draw_folder, folder_names, spell_folder }
import ./helpers { invisibles, move_and_copy, plan_with, refusal_of, rule }

fn two_spellings(first: Str, second: Str) -> InvalidRules {
  :in_rule(1, "b", :place_spelled_two_ways(first, second))
}

test "slashes at the end or in a run don't make another place" {
  second = each("Bills/2026/", "Bills//2026", "bills/2026 / ")
  expect refusal_of(move_and_copy("Bills/2026", second)) == two_spellings("Bills/2026", second)
}

test "a slash at the start makes another place" {
  expect plan_with(move_and_copy("Bills/2026", "/Bills/2026")).destinations()
    == ["Bills/2026", "/Bills/2026"]
}

test "an invisible character doesn't make another place" {
  expect refusal_of([rule("a", [:copy_to("In\u{200b}box")])])
    == :in_rule(0, "a", :place_spelled_two_ways("Inbox", "In\u{200b}box"))
}

test "Turkish letters get no special case" {
  plan = plan_with([rule("r", [:move_to("Işık"), :copy_to("IŞIK")])])
  expect plan.destinations() == ["Işık", "IŞIK"]
}

test "a place that's spelled one way is given as it was written" {
  plan = plan_with(move_and_copy("Bills/", "Bills/"))
  expect plan.destinations() == ["Bills/"]
  expect plan.decisions[1]
    == Decision { rule: "b", action: :copy_to("Bills/"), outcome: :merged("a") }
}

test "no folder gets an item twice, and two folders both get it" (seed: u64) {
  var rng = random.new(seed)
  for first_row in 0..folder_names.size {
    folder = draw_folder(edit rng, first_row)
    other = if rng.below(3) == 0 { folder } else { draw_folder(edit rng, first_row) }
    first = spell_folder(edit rng, folder)
    second = spell_folder(edit rng, other)
    if folder != other {
      expect plan_with(move_and_copy(first, second)).destinations() == [first, second]
    } else if first != second {
      expect refusal_of(move_and_copy(first, second)) == two_spellings(first, second)
      expect refusal_of([rule("a", [:copy_to(second)])], first)
        == :in_rule(0, "a", :place_spelled_two_ways(first, second))
    }

    expect plan_with(move_and_copy(first, first)).destinations() == [first]
    expect plan_with([], default_place: first).destinations() == [first]
  }
}

test "no other character in Unicode is ignored inside a place" {
  set_time_limit(120s)
  var ignored = List<Text>()
  for code in 0..=0x10ffff {
    c = Char.of(u32(code)) else continue
    if refusal_of(move_and_copy("12", "1{c}2")) is not none { ignored.push("{c}") }
  }

  expect ignored == invisibles
}

test "whitespace beside a slash counts, unless it's at an end" {
  pairs: List<(Text, Text)> = [("a/b", "a /b"), ("a/b", "a/ b"), ("a/b", "a/ /b"), ("/a", "/ /a")]
  (first, second) = each(pairs)
  expect plan_with(move_and_copy(first, second)).destinations() == [first, second]
}
