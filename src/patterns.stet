// Matching a pattern by whole letters.

import glob
import ./letters { ends_with, letter_end, splits_letter, start_within, starts_with }
import ./pattern_scan { scan }
import ./pattern_syntax { Segment, Token, segments_of }

// The pattern must have no stray backslash.
internal fn matches(value: Str, pattern: Str) -> Bool {
  // glob takes an accent for a letter, so its answer is only final for ASCII.
  if value.is_ascii() { return glob.matches_wildcard(pattern, value) }

  // It's still the quickest way to rule a value out, once each ? has a * after it to take the
  // letter's accents. That never rules out a true match, since a * may match nothing. It's safe
  // after a backslash too, which still escapes the ?: `\?*` is a real question mark and any text.
  glob.matches_wildcard(pattern.replace("?", "?*"), value) and fits(value, segments_of(pattern))
}

// The first and last segments can only be at the value's ends. Each of the others takes the first
// position where it fits, which leaves the most room for those after it.
fn fits(value: Str, segments: [Segment]) -> Bool {
  proved require segments.size > 0

  var rest = strip_start(value, segments[0]) else return false
  if segments.size == 1 { return rest.is_empty() }
  rest = strip_end(rest, segments[segments.size - 1]) else return false
  for segment in segments[1..segments.size - 1] {
    rest = after_first_fit(rest, segment) else return false
  }

  true
}

// Returns what's left of the text, if it starts with the tokens.
fn strip_start(text: Str, tokens: [Token]) -> Str? {
  from text

  var rest = text
  for token in tokens {
    size = match token {
      :any_letter if not rest.is_empty() => letter_end(rest, 0)
      :literal(literal) if starts_with(rest, literal) => literal.size
      else => return none
    }

    rest = rest.last_bytes(rest.size - size)
  }

  rest
}

fn strip_end(text: Str, tokens: [Token]) -> Str? {
  from text

  var rest = text
  for token in reverse tokens {
    rest = match token {
      :any_letter if not rest.is_empty() => start_within(rest, rest.size - 1)
      :literal(literal) if ends_with(rest, literal) => rest.first_bytes(rest.size - literal.size)
      else => return none
    }
  }

  rest
}

// Returns what follows the first position in the text where the segment fits.
fn after_first_fit(text: Str, segment: [Token]) -> Str? {
  from text

  // The ?s at the segment's ends fit any letters, so they're left out of the search.
  var start: Size = 0, end = segment.size
  while start < end and segment[start] is :any_letter { start += 1 }
  while start < end and segment[end - 1] is :any_letter { end -= 1 }
  rest = try strip_start(text, segment[..start])
  strip_start(try search(rest, segment[start..end]), segment[end..])
}

// The same, for tokens that have no ? at either end.
fn search(text: Str, tokens: [Token]) -> Str? {
  from text

  [:literal(opening), ..] = tokens else return text
  start = try text.bytes.find_bytes(opening)

  // The first try often fits, and needs no tables.
  if not splits_letter(text, start)
      and strip_start(text.last_bytes(text.size - start), tokens) is some(rest) {
    return rest
  }

  end = try scan(text, start, opening, tokens)
  text.last_bytes(text.size - end)
}
