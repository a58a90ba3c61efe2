// What a map keeps of its rules for a survey, which isn't needed to choose tiles.

import ./borders { Borders }
import ./choices { Choice }
import ./palette { Palette }
import ./rules { RuleSet }

pub data Legend { palette: Palette, borders: Borders, is_fallback: List<Bool> }

pub spec fn Legend.is_of(self, rules: RuleSet) -> Bool {
  identical(@palette, rules.palette)
    and identical(@borders, rules.borders)
    and @is_fallback.size == rules.rules.size
    and every rule, art in rules.rules { @is_fallback[rule] == art.is_fallback }
}

pub fn Legend.new(rules: RuleSet) -> Legend {
  claim result.is_of(rules)

  Legend {
    palette: rules.palette,
    borders: rules.borders,
    is_fallback: rules.rules.map(art => art.is_fallback),
  }
}

pub fn Legend.is_bare(self, tile: Choice?) -> Bool {
  choice = tile else return true
  @is_fallback[choice.rule]
}
