// A small tile set for a coast, which several files of tests use.

import terrain { Rule, RuleSet }
import ./helpers { rule }

pub const names: [Str] = ["water", "sand", "grass"]

pub fn rules() -> List<Rule> {
  [
    rule("sea", "water"),
    rule("meadow", "!water !water !water / !water grass !water / !water !water !water"),
    rule("beach", "!water !water !water / !water sand !water / !water !water !water"),
    Rule { ..rule("shore", "water / sand / *"), symmetry: :rotate },
    Rule { ..rule("corner", "water * * / * sand * / * * *"), symmetry: :rotate },
    Rule { ..rule("todo", "*"), priority: -1, is_fallback: true },
  ]
}

pub fn without(left_out: [Str]) -> List<Rule> {
  rules().filter(each => not left_out.has(each.name))
}

// Returns the rules, with a change to the one that has this name.
pub fn changing(name: Str, change: fn(Rule) -> Rule) -> List<Rule> {
  rules().map(each => if each.name == name { change(each) } else { each })
}

pub fn bordered(written: [Rule]) -> RuleSet {
  RuleSet(names, written, [("water", "sand"), ("sand", "grass")])
}

// Lets every terrain touch every other.
pub fn unbordered(written: [Rule]) -> RuleSet { RuleSet(names, written) }
