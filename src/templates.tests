test "a slot has a field, and may have a part and a fallback" {
  expect parse_template(`Clients/{ Client }/{date|year?Undated}`) == [
    :literal("Clients/"),
    :slot(Slot { field: "client" }),
    :literal("/"),
    :slot(Slot { field: "date", part: :year, fallback: "Undated" }),
  ]
}

test "a fallback is all that follows the first question mark, once it's cleaned" {
  expect parse_template("\{a? \u{200b} Who?|lower Cafe\u{ad}\u{301} }")
    == [:slot(Slot { field: "a", fallback: "Who?|lower Caf\u{e9}" })]
}

test "two braces outside a slot are a real one" {
  expect parse_template(`{{{dc:creator}}}`)
    == [:literal(`{`), :slot(Slot { field: "dc:creator" }), :literal(`}`)]
}

test "a part has to be written exactly" {
  part = each("", "day", "Year", " year", "year ", "year|lower", "ye\u{200b}ar")
  expect parse_template("\{date|{part}}") fails :unknown_part(part)
}

// The model reads a template by its grammar, from a position that it's given.

fn is_well_formed(text: Str, at: Int, has_slot: Bool) -> Bool {
  if at == text.size { return has_slot }
  c = text[at]
  if c is not '{' | '}' { return is_well_formed(text, at + 1, has_slot) }
  if text.get(at + 1) == c { return is_well_formed(text, at + 2, has_slot) }
  for end in at + 1..text.size {
    if c == '{' and text[end] == '}' and is_slot(text.bytes[at + 1..end]) {
      return is_well_formed(text, end + 1, true)
    }
  }

  false
}

fn is_slot(inside: [u8]) -> Bool {
  question = inside.find_or_end('?')
  bar = inside[..question].find_or_end('|')
  not inside.any(c => c is '{' | '}')
    and inside[..bar].any(c => c != ' ')
    and (bar == question or inside[bar..question] == "|year".bytes)
    and (question == inside.size or inside[question + 1..].any(c => c != ' '))
}

fn is_accepted(text: Str) -> Bool {
  _ = parse_template(text) catch _ { return false }
  true
}

test "every short template is accepted or refused as the grammar says" {
  tokens: List<Text> = [`{`, `}`, "|", "?", " ", "year"]
  var texts: List<Text> = [""]
  for _ in 0..7 {
    texts = texts.flat_map(text => tokens.map(token => text + token))
    for text in texts { expect is_accepted(text) == is_well_formed(text, 0, false) }
  }
}
