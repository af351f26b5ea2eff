// Compares the tests on text with a model that works on lists of letters. The model never looks
// inside a letter, so it can't take one apart.

import filing { Filer, Item, Rule, RuleSet }
import random { Rng }
import unicode
import ./helpers { passes }

// The spellings in a row are one letter, and each row is a different letter.
const alphabet: List<List<Text>> = [
  ["i", "I"],
  ["İ", "I\u{307}", "i\u{307}"],
  ["í", "I\u{301}"],
  ["ọ", "O\u{323}"],
  ["ọ\u{300}", "Ò\u{323}", "o\u{323}\u{300}"],
  ["ọ\u{300}\u{304}"],
  ["α", "Α"],
  ["ι", "Ι"],
  ["ᾳ", "ᾼ", "α\u{345}"],
  ["\u{9af}"],
  ["\u{9df}", "\u{9af}\u{9bc}"],
  ["*"],
  ["?"],
  [`\`],
]

// A letter goes by its row in the alphabet.
type Token = any_text | any_letter | letter(Int)

fn model_fits(tokens: [Token], word: [Int]) -> Bool {
  first = tokens.first() else return word.is_empty()
  match first {
    :any_text => model_fits(tokens[1..], word) or (word.size > 0 and model_fits(tokens, word[1..]))
    :any_letter => word.size > 0 and model_fits(tokens[1..], word[1..])
    :letter(row) => word.first() == row and model_fits(tokens[1..], word[1..])
  }
}

// Three rows that are next to each other, so that their letters are alike and often repeat.
fn draw_word(edit rng: Rng, first_row: Int, size: Int) -> List<Int> {
  List.filled_by(size, _ => (first_row + rng.below(3)) % alphabet.size)
}

fn spell_word(edit rng: Rng, word: [Int]) -> Text {
  word.map(row => alphabet[row][rng.below(alphabet[row].size)]).join("")
}

fn spell_pattern(edit rng: Rng, tokens: [Token]) -> Text {
  var pattern = ""
  for token in tokens {
    match token {
      :any_text => pattern.add("*")
      :any_letter => pattern.add("?")
      :letter(row) => {
        letter = spell_word(edit rng, [row])
        if `*?\`.contains(letter) { pattern.add(`\`) }
        pattern.add(letter)
      }
    }
  }

  pattern
}

test "a pattern matches by whole letters" (seed: u64) {
  var rng = random.new(seed)
  for first_row in 0..alphabet.size {
    word = draw_word(edit rng, first_row, rng.below(7))
    tokens = draw_word(edit rng, first_row, rng.below(6)).map(row => match rng.below(4) {
      0 => Token.any_text
      1 => Token.any_letter
      else => Token.letter(row)
    })

    expect passes(:matches(spell_pattern(edit rng, tokens)), spell_word(edit rng, word))
      == model_fits(tokens, word)
  }
}

// The pattern is made from the word, so that it fits or only just misses.
test "a long pattern matches by whole letters" (seed: u64) {
  var rng = random.new(seed)
  for first_row in 0..alphabet.size {
    block = draw_word(edit rng, first_row, 1 + rng.below(5))
    var word = List.filled_by(1 + rng.below(200), at => block[at % block.size])
    var tokens = word.map(row => if rng.below(3) == 0 { Token.any_letter } else { :letter(row) })
    for _ in 0..rng.below(3) { tokens[rng.below(tokens.size)] = :any_text }
    if rng.below(2) == 0 { word[rng.below(word.size)] = first_row }
    if rng.below(4) > 0 {
      tokens = [Token.any_text] + tokens + [Token.any_text]
      word = block + word + draw_word(edit rng, first_row, rng.below(3))
    }

    expect passes(:matches(spell_pattern(edit rng, tokens)), spell_word(edit rng, word))
      == model_fits(tokens, word)
  }
}

test "a search finds whole letters" (seed: u64) {
  var rng = random.new(seed)
  for first_row in 0..alphabet.size {
    word = draw_word(edit rng, first_row, rng.below(7))
    sought = draw_word(edit rng, first_row, 1 + rng.below(2))
    value = spell_word(edit rng, word)
    text = spell_word(edit rng, sought)
    tokens = sought.map(row => Token.letter(row))
    rest: List<Token> = [:any_text]
    expect passes(:equals(text), value) == model_fits(tokens, word)
    expect passes(:starts_with(text), value) == model_fits(tokens + rest, word)
    expect passes(:ends_with(text), value) == model_fits(rest + tokens, word)
    expect passes(:contains(text), value) == model_fits(rest + tokens + rest, word)
  }
}

// Unicode encodes a few of these as a character and a mark that isn't an accent (see NOTES.md).
fn may_be_two_characters(c: Char) -> Bool {
  is_musical = c is '\u{1d100}'..='\u{1d1ff}'
  (unicode.script(c) is :hebrew | :tibetan or is_musical) and unicode.nfc("{c}").char_count() > 1
}

test "every character in Unicode is one ?" {
  set_time_limit(120s)
  rules = [Rule { name: "r", when: :field("f", :matches("?")), then: [:move_to("Found")] }]
  filer = Filer.new(RuleSet { default_place: "Inbox", rules })
  var missed = List<Char>()
  for code in 0..=0x10ffff {
    c = Char.of(u32(code)) else continue
    if may_be_two_characters(c) { continue }
    if filer.plan(Item { id: "1", fields: [("f", "{c}")] }).home != "Found" { missed.push(c) }
  }

  expect missed == []
}

// The first and last code of each run of accents. The first block has a gap, at U+034F.
const accent_ranges: List<(Int, Int)> = [
  (0x300, 0x34e),
  (0x350, 0x36f),
  (0x1ab0, 0x1aff),
  (0x1dc0, 0x1dff),
  (0xfe20, 0xfe2f),
  (0x93c, 0x93c),
  (0x9bc, 0x9bc),
  (0xa3c, 0xa3c),
  (0xb3c, 0xb3c),
]

fn t_and(code: Int) -> Text {
  c = Char.of(u32(code)) else panic("these codes are all characters")
  "t{c}"
}

test "every accent in every block is one character with its letter" {
  (first, last) = each(accent_ranges)
  value = t_and(each(first..=last))
  expect not passes(:contains("t"), value) and passes(:matches("?"), value)
}

test "what's just outside a block of accents is a character of its own" {
  (first, last) = each(accent_ranges)
  value = t_and(each(first - 1, last + 1))
  expect passes(:contains("t"), value) and passes(:matches("??"), value)
}
