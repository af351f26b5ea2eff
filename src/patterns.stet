// Matching a pattern by whole letters. In a pattern, * is any letters, ? is one and \ escapes.

import glob
import ./letters { ends_with, letter_end, splits_letter, start_within, starts_with }

// The pattern must have no stray backslash.
internal fn matches(value: Str, pattern: Str) -> Bool {
  // glob takes an accent for a letter. Where there may be accents, it's still the quickest way to
  // rule a value out.
  if value.is_ascii() { return glob.matches_wildcard(pattern, value) }
  glob.matches_wildcard(pattern.replace("?", "?*"), value) and fits(value, parts_of(pattern))
}

type Piece = any_letter | literal(Literal)

// The text between wildcards, with its escapes read.
type Literal = Text where it.size > 0

// What a pattern has before, between or after its stars.
type Part = List<Piece>

fn parts_of(pattern: Str) -> List<Part> {
  claim result.size > 0

  var parts = List<Part>(), part = Part(), is_escaped = false
  for c in pattern.chars {
    if is_escaped or c is not '*' | '?' | '\\' {
      if edit part.last() is some(:literal(text)) {
        text.push_char(c)
      } else {
        part.push(:literal("{c}"))
      }
    } else if c == '*' {
      parts.push(replace(edit part, []))
    } else if c == '?' {
      part.push(:any_letter)
    }

    is_escaped = c == '\\' and not is_escaped
  }

  parts.push(part)
  parts
}

// The first and last parts can only be at the value's ends. Each of the others takes the first
// place where it fits, which leaves the most room for those after it.
fn fits(value: Str, parts: [Part]) -> Bool {
  proved require parts.size > 0

  var rest = strip_start(value, parts[0]) else return false
  if parts.size == 1 { return rest.is_empty() }
  rest = strip_end(rest, parts[parts.size - 1]) else return false
  for part in parts[1..parts.size - 1] { rest = after_first_fit(rest, part) else return false }

  true
}

// Returns what's left of the text, if it starts with the pieces.
fn strip_start(text: Str, pieces: [Piece]) -> Str? {
  from text

  var rest = text
  for piece in pieces {
    size = match piece {
      :any_letter if not rest.is_empty() => letter_end(rest, 0)
      :literal(literal) if starts_with(rest, literal) => literal.size
      else => return none
    }

    rest = rest.last_bytes(rest.size - size)
  }

  rest
}

fn strip_end(text: Str, pieces: [Piece]) -> Str? {
  from text

  var rest = text
  for piece in reverse pieces {
    rest = match piece {
      :any_letter if not rest.is_empty() => start_within(rest, rest.size - 1)
      :literal(literal) if ends_with(rest, literal) => rest.first_bytes(rest.size - literal.size)
      else => return none
    }
  }

  rest
}

// Returns what follows the first place in the text where the part fits.
fn after_first_fit(text: Str, part: [Piece]) -> Str? {
  from text

  // The ?s at the part's ends fit any letters, so they're left out of the search.
  var start: Size = 0, end = part.size
  while start < end and part[start] is :any_letter { start += 1 }
  while start < end and part[end - 1] is :any_letter { end -= 1 }
  rest = try strip_start(text, part[..start])
  strip_start(try search(rest, part[start..end]), part[end..])
}

// The same, for pieces that have no ? at either end.
fn search(text: Str, pieces: [Piece]) -> Str? {
  from text

  [:literal(opening), ..] = pieces else return text
  start = try text.bytes.find_bytes(opening)

  // The first try often fits, and needs no tables.
  if not splits_letter(text, start)
      and strip_start(text.last_bytes(text.size - start), pieces) is some(rest) {
    return rest
  }

  end = try scan(text, start, opening, pieces)
  text.last_bytes(text.size - end)
}

// Returns where the first fit at or after `start` ends. This is the Shift-And search, which tries
// every position at once, and so reads the text just once. The pieces become a row of steps, one
// for each ? and each byte of a literal. A step is reached while the text that's been read ends
// with all the steps up to that one.
fn scan(text: Str, start: Size, opening: Literal, pieces: [Piece]) -> Size? {
  var (blocks, last_step) = blocks_of(pieces)
  var at = start
  while at < text.size {
    decreases text.size - at

    if blocks.all(block => block.reached == 0) { at += try text.bytes[at..].find(opening[0]) }
    byte = text[at]
    is_new_letter = byte < 0x80 or is_between_letters(text, at)
    var carry: u64 = 1, last_reached: u64 = 0
    for edit block in blocks {
      next_carry = block.reached >> 63
      block.advance(carry, byte, is_new_letter)
      (carry, last_reached) = (next_carry, block.reached)
    }

    at += 1
    if (last_reached & last_step) != 0 and is_between_letters(text, at) { return at }
  }

  none
}

fn is_between_letters(text: Str, at: Int) -> Bool {
  text.is_boundary(at) and not splits_letter(text, at)
}

// Up to 64 steps, with a bit for each.
type Block {
  by_byte: [u64; 256] = [0; 256],  // For each byte, the steps of literals that are that byte.
  letter_starts: u64 = 0,          // The steps of literals that start a letter.
  any_letters: u64 = 0,            // The steps that are a ?.
  reached: u64 = 0,
}

// Also returns the bit that the last step has in the last block.
fn blocks_of(pieces: [Piece]) -> (List<Block>, u64) {
  var blocks = List<Block>(), step: u64 = 0
  for piece in pieces {
    step_count = if piece is :literal(literal) { literal.size } else { 1 }
    for at in 0..step_count {
      step = step <<% 1
      if step == 0 {
        blocks.push(Block {})
        step = 1
      }

      edit block = blocks.last() else panic("the first step adds a block")
      match piece {
        :any_letter => block.any_letters |= step
        :literal(text) => {
          block.by_byte[text[at]] |= step
          if is_between_letters(text, at) { block.letter_starts |= step }
        }
      }
    }
  }

  (blocks, step)
}

// Reads one more byte of text. `carry` is the bit that the step before this block's first had.
fn Block.advance(edit self, carry: u64, byte: u8, is_new_letter: Bool) {
  next = (@reached <<% 1) | carry
  @reached = if is_new_letter {
    next & ((@by_byte[byte] & @letter_starts) | @any_letters)
  } else {
    // A ? stays reached for the rest of its letter.
    (next & @by_byte[byte] & ~@letter_starts) | (@reached & @any_letters)
  }
}
