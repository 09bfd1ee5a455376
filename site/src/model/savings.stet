// The energy that calls save, in kilowatts for one step. Homes buy back most of what they went
// without, so there's no way to make a Savings that leaves out the rebound.
import ./group { Group }
import ./outlook { Point }

// `rebound` has been drawn already. `owed` is the heat that's still in the houses, and is charged
// at once, so a call that's in progress doesn't look better than it will turn out.
pub type Savings {
  pub readonly eased: Int,
  pub readonly rebound: Int,
  pub readonly owed: Int,
  pub readonly net: Int,
}
  claim @net == @eased - @rebound - @owed

// Compares a group's load at each step with what it drew when it was left alone.
pub fn Savings.between(alone: [Int], managed: [Int], owed: Int) -> Savings {
  require alone.size == managed.size

  // Every step counts, whether it's during a call or after one.
  claim result.net == alone.sum() - managed.sum() - owed
  claim result.eased == range_list(0, alone.size).sum(step => max(alone[step] - managed[step], 0))
  claim result.owed == owed and result.rebound >= 0

  var eased = 0, rebound = 0
  for step in 0..alone.size {
    eased += max(alone[step] - managed[step], 0)
    rebound += max(managed[step] - alone[step], 0)
  }

  Savings { eased, rebound, owed, net: eased - rebound - owed }
}

// This goes by the volunteers' thermostats and not the districts' meters, so a missing reading
// can't be counted as a saving.
pub fn Savings.of_group(group: Group, alone: [Point], managed: [Point]) -> Savings {
  claim result.net == saved_by(group, alone, managed)
  claim result.owed == owed_by(group, managed)

  Savings.between(
    alone.map(point => point.blocks[Int(group)].kilowatts()),
    managed.map(point => point.blocks[Int(group)].kilowatts()),
    if managed.last() is some(latest) { latest.blocks[Int(group)].cooling_owed() } else { 0 },
  )
}

// All that a group would have drawn, less all that it drew, less what its houses still owe.
spec fn saved_by(group: Group, alone: [Point], managed: [Point]) -> Int {
  drawn_by(group, alone) - drawn_by(group, managed) - owed_by(group, managed)
}

spec fn drawn_by(group: Group, course: [Point]) -> Int {
  course.sum(point => point.blocks.get(Int(group))?.kilowatts() else 0)
}

spec fn owed_by(group: Group, course: [Point]) -> Int {
  course.last()?.blocks.get(Int(group))?.cooling_owed() else 0
}

// Groups are added up one at a time, so that one's easing doesn't hide another's rebound.
pub fn Savings.of_town(alone: [Point], managed: [Point]) -> Savings {
  claim result.net == Group.all.sum(each_group => saved_by(each_group, alone, managed))
  claim result.owed == Group.all.sum(each_group => owed_by(each_group, managed))

  var total = Savings { eased: 0, rebound: 0, owed: 0, net: 0 }
  for each_group in Group.all {
    total = total.plus(Savings.of_group(each_group, alone, managed))
  }

  total
}

fn Savings.plus(self, other: Savings) -> Savings {
  claim result.net == @net + other.net and result.owed == @owed + other.owed
  claim result.eased == @eased + other.eased

  Savings {
    eased: @eased + other.eased,
    rebound: @rebound + other.rebound,
    owed: @owed + other.owed,
    net: @net + other.net,
  }
}

// The same savings in tenths of a megawatt-hour, rounded so that the parts still add up.
pub fn Savings.in_tenths(self) -> Savings {
  claim (result.net * 600 - @net).abs() <= 300 and (result.eased * 600 - @eased).abs() <= 300
  claim (result.rebound * 600 - @rebound).abs() < 600 and (result.owed * 600 - @owed).abs() < 600

  (eased, after_rebound, net) = (tenths(@eased), tenths(@eased - @rebound), tenths(@net))
  Savings { eased, rebound: eased - after_rebound, owed: after_rebound - net, net }
}

// A tenth of a megawatt-hour is 600 kilowatts for one step.
pub fn tenths(energy: Int) -> Int { (energy + 300).floor_div(600) }
