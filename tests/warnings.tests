// What README.md warns of, so that its warnings stay true.

import filing { RuleSet }
import json { Json }

data Settings { filing: RuleSet }

Settings is Json

test "rules inside a caller's own JSON aren't checked for unknown members" {
  rule = `{"name": "r", "when": "always", "then": [], "priorty": 5}`
  text = `{"filing": {"default_place": "Inbox", "rules": [` + rule + "]}}"
  expect json.decode<Settings>(text).filing.rules[0].priority == 0
}
