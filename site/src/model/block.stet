// A group's homes are simulated by a block of twelve, each of which stands for hundreds.
import ./group { Group }
import ./home { Heat, Home }

pub const homes_per_block = 12

// Each home's setpoint in degrees, and its leak as a percentage of the group's usual one.
const builds: List<(Int, Int)> = [
  (75, 100), (73, 112), (76, 84), (74, 124), (77, 92), (75, 76),
  (72, 104), (76, 116), (74, 88), (75, 132), (78, 96), (74, 80),
]

pub data Block { group: Group, homes: List<Home> }

pub fn Block.new(group: Group) -> Block {
  homes = builds.map(((degrees, percent)) => {
    Home(degrees * home.degree, group.allowance, (group.leak * percent + 50) / 100, group.bulk)
  })

  Block { group, homes }
}

pub fn Block.advance(edit self, heat: Heat, is_called: Bool) {
  for edit sample in @homes { sample.advance(heat, is_called) }
}

// How many real homes each of the block's stands for.
pub fn Block.weight(self) -> Int { @group.homes / homes_per_block }

pub fn Block.kilowatts(self) -> Int { @homes.sum(sample => sample.watts()) * @weight() / 1000 }

// The rebound that's still to come, in kilowatts for one step. It errs high, since a house that's
// warmer takes in a little less heat.
pub fn Block.cooling_owed(self) -> Int {
  (@homes.sum(sample => sample.cooling_owed()) * @weight()).ceil_div(1000)
}

// How far the warmest home is above its setpoint.
pub fn Block.most_warming(self) -> Int { @homes.map(sample => sample.warming()).max() else 0 }

pub fn Block.resumed_count(self) -> Int { @homes.count(sample => sample.mode == :resumed) }

expect builds.size == homes_per_block
expect Group.all.all(each_group => each_group.homes % homes_per_block == 0)

test "a block's rebound is a little less than it owed, and less than it eased" (group: Group) {
  var called = Block(group), alone = Block(group), eased = 0, rebound = 0
  for _ in 0..4 {
    called.advance(110_000, true)
    alone.advance(110_000, false)
    eased += alone.kilowatts() - called.kilowatts()
  }

  owed = called.cooling_owed()
  for _ in 0..30 {
    called.advance(110_000, false)
    alone.advance(110_000, false)
    rebound += called.kilowatts() - alone.kilowatts()
  }

  expect owed * 9 / 10 < rebound <= owed < eased
  expect called == alone
}
