// The utility's generators. Outputs are in kilowatts.

// The desk tries to keep this much to spare.
pub const reserve = 15_000

// What the plants that can't be lost give, along with the utility's standing contracts.
const firm_supply = 640_000

pub table Generator | label: Str   | kilowatts: Int {
  peaker            | "Sandy Draw" | 15_000
  turbine           | "Red Bluff"  | 30_000
  steam_unit        | "Big Lake"   | 60_000
}

pub fn available(lost: [Generator]) -> Int {
  firm_supply + Generator.all.filter(unit => not lost.has(unit)).sum(unit => unit.kilowatts)
}

expect available([]) == 745_000
expect available([:peaker, :steam_unit]) == 670_000
