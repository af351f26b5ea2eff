// Reads templates such as "Clients/{client}/{date|year?Undated}".

import unicode
import ./names { is_blank }
import ./parts { Part }
import ./values { SlotText, cleaned }

internal type Template = List<Piece>

internal type Piece = literal(Text) | slot(Slot)

// `field` is the `unicode.name_key` of the field's name, and `fallback` has been cleaned.
internal data Slot { field: Text, part: Part? = none, fallback: SlotText? = none }

pub type TemplateSlip =
  | no_slot
  | unclosed_slot
  | brace_in_slot
  | lone_closing_brace
  | blank_field_name
  | unknown_part(Text)
  | empty_fallback

TemplateSlip is Shown {
  fn text(self) -> Text {
    match self {
      :no_slot => "no slot"
      :unclosed_slot => "an unclosed slot"
      :brace_in_slot => `a "{" inside a slot`
      :lone_closing_brace => `a lone "}"`
      :blank_field_name => "a blank field name"
      :unknown_part(part) => "the unknown part \"{part}\""
      :empty_fallback => "an empty fallback"
    }
  }
}

const braces = ascii_set("\{}")

internal fn parse_template(text: Str) -> Template fails TemplateSlip {
  claim if succeeds {
    any piece in result { piece is :slot(_) }
  }

  var pieces = Template(), rest = text
  while not rest.is_empty() {
    decreases rest.size

    if rest.strip_prefix(`{{`) is some(after) {
      pieces.push(:literal(`{`))
      rest = after
    } else if rest.strip_prefix(`}}`) is some(after) {
      pieces.push(:literal(`}`))
      rest = after
    } else if rest.strip_prefix(`{`) is some(opened) {
      (inside, after) = opened.cut('}')
      rest = after else fail :unclosed_slot
      pieces.push(:slot(parse_slot(inside)))
    } else {
      (literal, _) = rest.cut_in(braces)
      if literal.is_empty() { fail :lone_closing_brace }
      pieces.push(:literal(literal))
      rest = rest.last_bytes(rest.size - literal.size)
    }
  }

  if not pieces.any(piece => piece is :slot(_)) { fail :no_slot }
  pieces
}

fn parse_slot(inside: Str) -> Slot fails TemplateSlip {
  if inside.has('{') { fail :brace_in_slot }
  (wanted, fallback) = inside.cut('?')
  (field, part) = wanted.cut('|')
  if is_blank(field) { fail :blank_field_name }

  var slot = Slot { field: unicode.name_key(field) }
  if part is some(name) {
    slot.part = Part.from_name(name) else fail :unknown_part(name)
  }

  if fallback is some(text) { slot.fallback = cleaned(text) else fail :empty_fallback }
  slot
}
