// Why a rule failed on an item, and the words that say so.

pub data Failure { rule: Text, cause: Cause }

pub type Cause =
  | not_a_number(Text)  // The rule compared this field with a number, and it held something else.
  | aborted(Text)
  | missing_value(Text)  // A slot with no fallback reads this field, which is absent or empty.
  | missing_part(Text)   // A slot with no fallback takes a part that this field's value lacks.

Failure is Shown {
  fn text(self) -> Text {
    match @cause {
      :not_a_number(field) => "rule \"{@rule}\" failed: the field \"{field}\" isn't a number"
      :aborted(reason) => "rule \"{@rule}\" failed: {reason}"
      :missing_value(field) => "rule \"{@rule}\" failed: the field \"{field}\" is missing a value"
      :missing_part(field) =>
        "rule \"{@rule}\" failed: the field \"{field}\" is missing the part that a slot takes"
    }
  }
}
