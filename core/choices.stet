// Turns a cell's winning candidate into a tile.

import ./matcher { Winner }
import ./orientation { Orientation }
import ./rules { RuleSet }

// What to draw in a cell, and why. `rule` is a position in the list of rules that was given.
pub data Choice { tile: u32, orientation: Orientation, rule: u32 }

pub type Choices { choices: List<Choice?> }

pub fn Choices.new(rules: RuleSet) -> Choices {
  var choices = List<Choice?>()
  for candidate in rules.candidates {
    tile = rules.rules[candidate.rule].tiles[0]
    choices.push(Choice { tile, orientation: candidate.orientation, rule: u32(candidate.rule) })
  }

  choices.push(none)
  Choices { choices }
}

pub fn Choices.pick(self, winner: Winner) -> Choice? { @choices[winner] }
