// Plays whole days of random moves, and checks the brief's rules against what the homes and the
// meters went through. It doesn't look at the schedules, so it covers the code that feeds the
// rules.
import ./clock { steps_per_day }
import ./day { Day }
import ./group { Group }
import ./proposal
import ./savings { Savings }
import ./schedule { Call }
import ./supply { Generator }
import ./weather { Scenario }

type Move =
  | wait(u8)
  | call(Group, delay: u8, length: u8)
  | release(Group)
  | take_proposal
  | call_everyone
  | storm
  | toggle(Generator)
  | toggle_radio

fn make(edit today: Day, move: Move) {
  match move {
    :wait(steps) => for _ in 0..=Int(steps) % 18 { today.advance() }
    :call(who, delay, length) => {
      start = min(today.now + Int(delay) % 24, steps_per_day - 1)
      call = Call { start, end: min(start + 1 + Int(length) % 26, steps_per_day) }
      today.revise(who, today.schedule_of(who).swapping(none, call)) catch _ {}
    }
    :release(who) => {
      begun = today.schedule_of(who).begun(today.now)
      today.revise(who, begun.map(call => Call {
        start: call.start,
        end: min(call.end, today.now),
      }))
    }
    :take_proposal => if proposal.propose(today) is some(plan) { today.adopt(plan.schedules) }
    :call_everyone => if proposal.all_at_once(today) is some(plan) { today.adopt(plan.schedules) }
    :storm => today.add_storm()
    :toggle(unit) => today.set_lost(unit, not today.lost.has(unit))
    :toggle_radio => today.set_radio_down(not today.is_radio_down)
  }
}

fn expect_terms_kept(today: Day, who: Group) {
  blocks = today.managed.map(record => record.blocks[Int(who)])
  held = List
    .filled_by(steps_per_day, step => step)
    .filter(step => blocks[step].homes.any(it => it.mode != :normal))
  expect held.size <= who.terms.max_steps
  expect held.all(step => who.terms.opens <= step < who.terms.closes)
  expect held.count(step => not held.has(step - 1)) <= who.terms.max_calls
  expect blocks.all(homes => homes.most_warming() <= who.allowance)
}

test "no day breaks the rules" (scenario: Scenario, moves: List<Move>) {
  set_time_limit(120s)
  var today = Day(scenario), untouched = Day(scenario)
  for move in moves[..min(moves.size, 16)] {
    make(edit today, move)
    if move is :wait(_) | :storm | :toggle(_) | :toggle_radio { make(edit untouched, move) }
  }

  reported = Savings.of_town(today.course_left_alone()[..today.now], today.course([])[..today.now])
  for _ in 0..steps_per_day {
    today.advance()
    untouched.advance()
  }

  for who in Group.all { expect_terms_kept(today, who) }
  expect today.alone == untouched.managed

  // No saving that was reported is later taken back by a rebound, beyond a kilowatt's rounding.
  final = Savings.of_town(today.course_left_alone(), today.course([]))
  expect reported.net <= final.net + steps_per_day
}
