import terrain { BadRule, Rule, RuleSet, audit }
import ./coast

test "a catch-all hides the gaps, unless it's marked as a fallback" {
  marked = audit(coast.unbordered(coast.rules()))
  expect marked.gaps.map(gap => coast.names[gap.terrain]) == ["grass"; 8]
  expect marked.unreachable.is_empty() and not marked.has_more_gaps

  unmarked = coast.changing("todo", todo => Rule { ..todo, is_fallback: false })
  expect "{audit(coast.unbordered(unmarked))}" == "no gaps"
}

test "a fallback that the ordinary rules hide is still unreachable" {
  rules = coast.rules() + [Rule { name: "lawn", pattern: "grass", tiles: [1] }]
  expect audit(coast.unbordered(rules)).unreachable.map(each => each.rule.name) == ["todo"]
}

fn todo_at(priority: Int) -> List<Rule> {
  coast.changing("todo", todo => Rule { ..todo, priority })
}

test "a fallback has to be tried last, by priority and then position" {
  expect coast.unbordered(todo_at(0)) succeeds
  expect coast.unbordered(todo_at(-1).reversed()) succeeds
  expect coast.unbordered(todo_at(1)) fails BadRule {
    rule: 5,
    name: "todo",
    problem: :early_fallback,
  }

  first = todo_at(0)[5..] + coast.without(["todo"])
  expect coast.unbordered(first) fails BadRule { rule: 0, name: "todo", problem: :early_fallback }
}

type Rank = lowest | low | high | highest
data Mark { rank: Rank, is_fallback: Bool }

test "the first listed fallback that's tried before an ordinary rule is named" (marks: List<Mark>) {
  rules = marks.map(mark => Rule {
    name: "a rule",
    pattern: "*",
    tiles: [1],
    priority: [Int.min_value(), 0, 1, Int.max_value()][Int(mark.rank)],
    is_fallback: mark.is_fallback,
  })

  order = List.filled_by(marks.size, i => i).sorted_by(i => -Int(marks[i].rank))
  before_last = order[..order.find_last_where(i => not marks[i].is_fallback) else 0]
  if before_last.filter(i => marks[i].is_fallback).min() is some(early) {
    expect RuleSet(["a"], rules) fails BadRule { rule, problem: :early_fallback, .. }
      and rule == early
  } else {
    expect RuleSet(["a"], rules) succeeds
  }
}
