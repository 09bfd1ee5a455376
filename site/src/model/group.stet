// The groups of volunteers, and what each has agreed to. A group's homes are alike, and are
// scattered over every district of the town.
import ./clock { Step, at }
import ./home { Allowance, Bulk, Leak }

// A group may be called between `opens` and `closes`, for `max_steps` in all.
pub data Terms { opens: Step, closes: Step, max_steps: Size, max_calls: Size }

fn terms(opens_hour: Int, closes_hour: Int, hours: Size, calls: Size) -> Terms {
  Terms {
    opens: at(opens_hour),
    closes: at(closes_hour),
    max_steps: hours * clock.steps_per_hour,
    max_calls: calls,
  }
}

pub table Group | label: Str | kind: Str | homes: Int | terms: Terms | allowance: Allowance
    | leak: Leak | bulk: Bulk {
  bluebonnet | "Bluebonnet" | "Brick ranch houses"       | 7200 | terms(13, 20, 3, 2) | 4000 | 13 | 5
  mesquite   | "Mesquite"   | "Drafty old bungalows"     | 6000 | terms(12, 21, 2, 2) | 4000 | 18 | 4
  pecan      | "Pecan"      | "Shaded two-story homes"   | 4800 | terms(14, 21, 4, 1) | 4000 | 10 | 7
  armadillo  | "Armadillo"  | "Tight new builds"         | 6000 | terms(15, 22, 4, 1) | 4000 | 9  | 6
  roadrunner | "Roadrunner" | "Commuters, out until six" | 7200 | terms(12, 18, 3, 2) | 6000 | 14 | 5
  yucca      | "Yucca"      | "Garden apartments"        | 9600 | terms(14, 22, 3, 2) | 4000 | 12 | 3
  live_oak   | "Live Oak"   | "Retirees, gently"         | 3600 | terms(15, 19, 1, 1) | 2000 | 12 | 5
  firefly    | "Firefly"    | "Night-shift households"   | 4800 | terms(17, 22, 3, 1) | 5000 | 14 | 5
}
