// Runs ordered filing rules over an item, and returns one consistent plan for it. The package
// performs nothing itself.

pub module

must only panic explicitly

import ./src/conditions
import ./src/failures
import ./src/filer
import ./src/items
import ./src/mistakes
import ./src/plan
import ./src/precedence
import ./src/preview
import ./src/rules
import ./src/templates

pub type Filer = filer.Filer
pub type RuleSet = filer.RuleSet
pub type Rule = rules.Rule
pub type Step = rules.Step
pub type Branch = rules.Branch
pub type InvalidRules = mistakes.InvalidRules
pub type Mistake = mistakes.Mistake
pub type TemplateSlip = templates.TemplateSlip

pub type Item = items.Item
pub type Condition = conditions.Condition
pub type FieldTest = conditions.FieldTest

pub type Action = precedence.Action
pub type Precedence = precedence.Precedence
pub type KindPrecedence = precedence.KindPrecedence
pub type OrderPrecedence = precedence.OrderPrecedence

pub type Plan = plan.Plan
pub type Decision = plan.Decision
pub type Outcome = plan.Outcome
pub type Failure = failures.Failure
pub type Cause = failures.Cause

pub type Preview = preview.Preview
pub type RepeatedId = preview.RepeatedId
