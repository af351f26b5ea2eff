// How a pattern is written. In a pattern, * is any letters, ? is one and \ escapes.

import ./validity { spec_has_stray_backslash }

internal type Token = any_letter | literal(Literal)

// The text between wildcards, with its escapes read.
internal type Literal = Text where it.size > 0

// What a pattern has before, between or after its stars.
internal type Segment = List<Token>

internal fn segments_of(pattern: Str) -> List<Segment> {
  claim result.size > 0

  var segments = List<Segment>(), segment = Segment(), is_escaped = false
  for c in pattern.chars {
    if is_escaped or c is not '*' | '?' | '\\' {
      if edit segment.last() is some(:literal(text)) {
        text.push_char(c)
      } else {
        segment.push(:literal("{c}"))
      }
    } else if c == '*' {
      segments.push(replace(edit segment, []))
    } else if c == '?' {
      segment.push(:any_letter)
    }

    is_escaped = c == '\\' and not is_escaped
  }

  segments.push(segment)
  segments
}

internal fn has_stray_backslash(pattern: Str) -> Bool {
  claim result == spec_has_stray_backslash(pattern)

  var is_in_escape = false
  for byte in pattern.bytes {
    if is_in_escape and byte is not '*' | '?' | '\\' { return true }
    is_in_escape = byte == '\\' and not is_in_escape
  }

  is_in_escape
}

internal fn is_only_stars(pattern: Str) -> Bool {
  not pattern.is_empty() and pattern.bytes.all(byte => byte == '*')
}
