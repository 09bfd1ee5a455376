// A group's homes are simulated by a block of twelve, each of which stands for hundreds.
import ./group { Group }
import ./home { Heat, Home }

pub const homes_per_block = 12

// Each home's setpoint in degrees, and its leak as a percentage of the group's usual one.
const builds: List<(Int, Int)> = [
  (75, 100), (73, 112), (76, 84), (74, 124), (77, 92), (75, 76),
  (72, 104), (76, 116), (74, 88), (75, 132), (78, 96), (74, 80),
]

pub type Block { pub readonly group: Group, pub readonly homes: List<Home> }
  // Each home's comfort limit is the one that its group agreed to.
  claim @homes.size == homes_per_block
  claim every sample in @homes { sample.limit == sample.setpoint + @group.allowance }

pub fn Block.new(group: Group) -> Block {
  claim result.group == group and result.is_undisturbed()

  homes = builds.map(((degrees, percent)) => {
    Home(degrees * home.degree, group.allowance, (group.leak * percent + 50) / 100, group.bulk)
  })

  Block { group, homes }
}

// Whether every home is at its setpoint, and isn't being called.
pub spec fn Block.is_undisturbed(self) -> Bool {
  every sample in @homes {
    sample.mode == :normal and sample.temperature == sample.setpoint
  }
}

// Whether this is `earlier` after ten minutes, with every home called or with none.
pub spec fn Block.follows(self, earlier: Block, heat: Heat, is_called: Bool) -> Bool {
  @group == earlier.group
    and every i in 0..homes_per_block { @homes[i] == earlier.homes[i].after(heat, is_called) }
}

pub fn Block.advance(edit self, heat: Heat, is_called: Bool) {
  claim @follows(old self, heat, is_called)
  claim every sample in @homes { (sample.mode != :normal) == is_called }
  claim if (old self).is_undisturbed() and not is_called { @is_undisturbed() }

  for edit sample in @homes { sample.advance(heat, is_called) }
}

// How many real homes each of the block's stands for.
pub fn Block.weight(self) -> Int {
  claim result * @homes.size == @group.homes

  @group.homes / homes_per_block
}

pub fn Block.kilowatts(self) -> Int {
  claim 0 <= @homes.sum(sample => sample.watts()) * @weight() - result * 1000 < 1000

  @homes.sum(sample => sample.watts()) * @weight() / 1000
}

// The rebound that's still to come, in kilowatts for one step. It errs high, since a house that's
// warmer takes in a little less heat.
pub fn Block.cooling_owed(self) -> Int {
  claim 0 <= result * 1000 - @homes.sum(sample => sample.cooling_owed()) * @weight() < 1000

  (@homes.sum(sample => sample.cooling_owed()) * @weight()).ceil_div(1000)
}

// How far the warmest home is above its setpoint.
pub fn Block.most_warming(self) -> Int {
  claim result <= @group.allowance
  claim every sample in @homes { sample.temperature - sample.setpoint <= result }
  claim any sample in @homes { sample.temperature - sample.setpoint == result }

  @homes.map(sample => sample.warming()).max() else 0
}

pub fn Block.resumed_count(self) -> Int { @homes.count(sample => sample.mode == :resumed) }

expect builds.size == homes_per_block
expect Group.all.all(each_group => each_group.homes % homes_per_block == 0)

test "a block's rebound is a little less than it owed, and less than it eased" (group: Group) {
  var called = Block(group), alone = Block(group), eased = 0, rebound = 0
  for _ in 0..4 {
    called.advance(110_000, true)
    alone.advance(110_000, false)
    eased += alone.kilowatts() - called.kilowatts()
  }

  owed = called.cooling_owed()
  for _ in 0..30 {
    called.advance(110_000, false)
    alone.advance(110_000, false)
    rebound += called.kilowatts() - alone.kilowatts()
  }

  expect owed * 9 / 10 < rebound <= owed < eased
  expect called == alone
}
