// Times the audits of large tile sets. Each has to get the right verdicts in 10 seconds.
// test/audit_time.sh builds and runs this.

import terrain { Audit, Rule }
import ../bench/samples

data Fault { title: Text, problem: Text }

fn timed(title: Str, terrain_count: Size, rules: [Rule]) -> Audit {
  set = samples.rule_set(terrain_count, rules)
  start = Clock.monotonic()
  report = terrain.audit(set)
  took = Clock.monotonic() - start
  Console.print("{title}, {rules.size} rules for {terrain_count} terrains: {took}")

  if took > 10s { fail Fault { title, problem: "it took {took}" } }
  report
}

// The last `hidden` rules, and no others, have to be unreachable.
fn check(title: Str, terrain_count: Size, rules: [Rule], has_gaps: Bool, hidden: Size) -> Audit {
  report = timed(title, terrain_count, rules)
  if report.gaps.is_empty() == has_gaps { fail Fault { title, problem: "the gaps are wrong" } }
  if report.unreachable.map(each => each.rule.index)
      != List.filled_by(hidden, i => rules.size - hidden + i) {
    fail Fault { title, problem: "the wrong rules are unreachable" }
  }

  report
}

fn check_layers() {
  for count in [32, 40, 64, 100] {
    rules = samples.layers(count) + samples.plain_edges(count)
    _ = check("layers and plain edges", count, rules, has_gaps: true, hidden: 3)
  }

  reachable = samples.layers(32) + samples.plain_edges(32)[..93]
  _ = check("without the last three", 32, reachable, has_gaps: true, hidden: 0)

  complete = samples.layers(100) + samples.layer_middles(100)
  _ = check("layers and their middles", 100, complete, has_gaps: false, hidden: 0)

  over_t0 = samples.layers(64) + samples.plain_edges(64, "t0")[3..]
  _ = check("layers and plain edges over t0", 64, over_t0, has_gaps: true, hidden: 189)
}

// Each of the last rules has to be hidden by just the one that `hiders` has for it.
fn check_hidden(title: Str, terrain_count: Size, rules: [Rule], has_gaps: Bool, hiders: [Int]) {
  report = check(title, terrain_count, rules, has_gaps, hidden: hiders.size)
  for i, hidden in report.unreachable {
    if hidden.hidden_by.map(other => other.index) != [hiders[i]] {
      fail Fault { title, problem: "rule {hidden.rule.index} is hidden by the wrong rules" }
    }
  }
}

fn check_pairs() {
  pairs = samples.pairs(64)
  todo = [Rule { name: "todo", pattern: "*", tiles: [0], priority: 1 }]
  check_hidden("a catch-all and pairs", 64, todo + pairs, false, List.filled(pairs.size, 0))
  check_hidden(
    "blobs and pairs",
    64,
    samples.blobs(64) + pairs,
    false,
    samples.blob_positions_of_pairs(64),
  )

  few = samples.pairs(32)
  check_hidden("pairs listed twice", 32, few + few, true, List.filled_by(few.size, i => i))

  // Plain edges hide six of the shapes for each pair of different terrains.
  title = "plain edges and pairs"
  if timed(title, 64, samples.plain_edges(64) + pairs).unreachable.size != 6 * 64 * 63 {
    fail Fault { title, problem: "the wrong rules are unreachable" }
  }
}

fn main() {
  check_layers()
  check_pairs()
}
