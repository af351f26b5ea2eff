// Rules, as a user writes them.

import ./conditions { Condition }

// In a clash, the move or discard of the rule with the higher priority wins. Priority doesn't
// change the order that rules run in.
pub data Rule { name: Text, when: Condition, then: List<Step>, priority: Int = 0 }

pub type Step =
  | label(Text)
  | move_to(Text)
  | copy_to(Text)
  | discard
  | first_match(List<Branch>)  // Runs the first branch that holds. For an "else", use `:always`.
  | stop                       // Skips the rest of this rule and all later rules.
  | abort(Text)                // Fails with this reason, so that the item is simply kept.
  // These fill in a template from the item, and then do as the plain step does.
  | label_filled(Text)
  | move_to_filled(Text)
  | copy_to_filled(Text)

pub data Branch { when: Condition, then: List<Step> }
