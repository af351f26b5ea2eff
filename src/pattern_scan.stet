// Finds a segment of a pattern in a text, by tables of bits. This is the Shift-And search, which
// tries every position at once, and so reads the text just once. The tokens become a row of states,
// one for each ? and each byte of a literal. A state is reached while the text that's been read
// ends with all the states up to that one.

import ./letters { splits_letter }
import ./pattern_syntax { Literal, Token }

// Returns where the first fit at or after `start` ends. `opening` is the first token's text.
internal fn scan(text: Str, start: Size, opening: Literal, tokens: [Token]) -> Size? {
  var (blocks, last_state) = blocks_of(tokens)
  var at = start
  while at < text.size {
    decreases text.size - at

    if blocks.all(block => block.reached == 0) { at += try text.bytes[at..].find(opening[0]) }
    byte = text[at]
    is_new_letter = byte < 0x80 or is_between_letters(text, at)
    var carry: u64 = 1, last_reached: u64 = 0
    for edit block in blocks {
      next_carry = block.reached >> 63
      block.advance(carry, byte, is_new_letter)
      (carry, last_reached) = (next_carry, block.reached)
    }

    at += 1
    if (last_reached & last_state) != 0 and is_between_letters(text, at) { return at }
  }

  none
}

fn is_between_letters(text: Str, at: Int) -> Bool {
  text.is_boundary(at) and not splits_letter(text, at)
}

// Up to 64 states, with a bit for each.
type Block {
  by_byte: [u64; 256] = [0; 256],  // For each byte, the states of literals that are that byte.
  letter_starts: u64 = 0,          // The states of literals that start a letter.
  any_letters: u64 = 0,            // The states that are a ?.
  reached: u64 = 0,
}

// Also returns the bit that the last state has in the last block.
fn blocks_of(tokens: [Token]) -> (List<Block>, u64) {
  var blocks = List<Block>(), state: u64 = 0
  for token in tokens {
    state_count = if token is :literal(literal) { literal.size } else { 1 }
    for at in 0..state_count {
      state = state <<% 1
      if state == 0 {
        blocks.push(Block {})
        state = 1
      }

      edit block = blocks.last() else panic("the first state adds a block")
      match token {
        :any_letter => block.any_letters |= state
        :literal(text) => {
          block.by_byte[text[at]] |= state
          if is_between_letters(text, at) { block.letter_starts |= state }
        }
      }
    }
  }

  (blocks, state)
}

// Reads one more byte of text. `carry` is the bit that the state before this block's first had.
fn Block.advance(edit self, carry: u64, byte: u8, is_new_letter: Bool) {
  next = (@reached <<% 1) | carry
  @reached = if is_new_letter {
    next & ((@by_byte[byte] & @letter_starts) | @any_letters)
  } else {
    // A ? stays reached for the rest of its letter.
    (next & @by_byte[byte] & ~@letter_starts) | (@reached & @any_letters)
  }
}
