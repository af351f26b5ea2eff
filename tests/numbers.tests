// What a test on a number reads as one, as a user sees it.

import filing { Failure, Plan }
import ./helpers { holds, passes, plan_with, rule }

test "numbers are compared by value" {
  expect passes(:below(10.0), "9.5") and not passes(:below(10.0), "10")
  expect passes(:at_most(10.0), "10.0") and not passes(:at_most(10.0), "100")
  expect passes(:at_least(0.1), " 0.1 ") and not passes(:at_least(0.1), "-3")
  expect passes(:above(9.0), "1E1") and not passes(:above(9.0), "9")
}

test "a value that isn't a finite number can't be compared with one" {
  value = each("", "12 kB", "1,000", "nan", "inf", "1e999")
  expect passes(:above(1.0), value) fails :not_a_number("f")
}

fn plan_for_number(value: Str) -> Plan {
  plan_with([rule("r", [:move_to("Small")], when: :field("n", :at_most(3.0)))], [("n", value)])
}

test "a number may have a sign, and a dot at either end" {
  expect plan_for_number(each("+3", "3.", ".5", "-0")).destinations() == ["Small"]
}

test "hexadecimal, an underscore and a digit that isn't ASCII fail the rule" {
  plan = plan_for_number(each("0x1", "1_0", "\u{663}"))
  expect plan.failure == Failure { rule: "r", cause: :not_a_number("n") }
  expect plan.destinations() == ["Inbox"]
}

test "a raised digit isn't read as a digit" {
  expect passes(:above(1.0), "2")
  expect passes(:above(1.0), "10²") fails :not_a_number("f")
}

test "one bad number fails the test, even after a value that passes" {
  expect holds(:field("n", :above(1.0)), [("n", "5"), ("n", "many")]) fails :not_a_number("n")
}

test "a dot in a number is a decimal point" { expect passes(:at_most(1.0), "1.000") }

test "a value that's read as a number may have any whitespace at its ends" {
  space = each(" ", "\t", "\r\n", "\u{a0}", "\u{3000}")
  value = "{space}5{space}"
  expect passes(:at_least(5.0), value) and passes(:at_most(5.0), value)
}

test "numbers of 15 digits are told apart" {
  expect passes(:above(999_999_999_999_998.0), "999999999999999")
  expect not passes(:above(999_999_999_999_999.0), "999999999999999")
}

test "longer numbers are rounded, and :equals still tells them apart" {
  expect passes(:at_most(9_007_199_254_740_992.0), "9007199254740993")
  expect not passes(:equals("9007199254740992"), "9007199254740993")
}

test "a failure names the field in lower case, and doesn't quote its value" {
  rules = [rule("later", [:move_to("Found")], when: :field(" HÖHE", :above(1.0)))]
  failure = plan_with(rules, [("Höhe", "secret")]).failure else panic("it's no number")
  expect failure == Failure { rule: "later", cause: :not_a_number("höhe") }
  expect "{failure}" == `rule "later" failed: the field "höhe" isn't a number`
}
