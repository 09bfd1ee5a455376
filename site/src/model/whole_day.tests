// Plays whole days of random moves. It checks SPEC.md's rules against what the homes and the meters
// went through, buying against a plain model of the line, and Undo against copies of the day.
import ./buyer
import ./clock { at, steps_per_day }
import ./day { Day }
import ./group { Group }
import ./helpers { demands, metered_demands, replan }
import ./history { History, record_by_hand }
import ./proposal
import ./purchases { Blocks, Hour, Lot }
import ./savings { Savings }
import ./schedule { Call }
import ./supply { Generator }
import ./weather { Scenario }

type Move =
  | wait(u8)
  | call(Group, delay: u8, length: u8)
  | release(Group)
  | take_proposal
  | call_everyone
  | storm
  | toggle(Generator)
  | toggle_radio

fn make(edit today: Day, move: Move) {
  match move {
    :wait(steps) => for _ in 0..=Int(steps) % 18 { today.advance() }
    :call(who, delay, length) => {
      start = min(today.now + Int(delay) % 24, steps_per_day - 1)
      call = Call { start, end: min(start + 1 + Int(length) % 26, steps_per_day) }
      today.revise(who, today.schedule_of(who).swapping(none, call)) catch _ {}
    }
    :release(who) => {
      begun = today.schedule_of(who).begun(today.now)
      today.revise(who, begun.map(call => Call {
        start: call.start,
        end: min(call.end, today.now),
      }))
    }
    :take_proposal => replan(edit today)
    :call_everyone => if proposal.all_at_once(today) is some(plan) { today.adopt(plan.schedules) }
    :storm => today.add_storm()
    :toggle(unit) => today.set_lost(unit, not today.lost.has(unit))
    :toggle_radio => today.set_radio_down(not today.is_radio_down)
  }
}

// It goes by the homes and not by the schedules, so it covers the code that feeds the rules.
fn expect_terms_kept(today: Day, who: Group) {
  blocks = today.managed.map(record => record.blocks[Int(who)])
  held = List
    .filled_by(steps_per_day, step => step)
    .filter(step => blocks[step].homes.any(it => it.mode != :normal))
  expect held.size <= who.terms.max_steps
  expect held.all(step => who.terms.opens <= step < who.terms.closes)
  expect held.count(step => not held.has(step - 1)) <= who.terms.max_calls
  expect blocks.all(homes => homes.most_warming() <= who.allowance)
}

test "no day breaks the rules" (scenario: Scenario, moves: List<Move>) {
  set_time_limit(120s)
  var today = Day(scenario), untouched = Day(scenario)
  for move in moves[..min(moves.size, 16)] {
    make(edit today, move)
    if move is :wait(_) | :storm | :toggle(_) | :toggle_radio { make(edit untouched, move) }
  }

  reported = Savings.of_town(today.course_left_alone()[..today.now], today.course([])[..today.now])
  for _ in 0..steps_per_day {
    today.advance()
    untouched.advance()
  }

  for who in Group.all { expect_terms_kept(today, who) }
  expect today.alone == untouched.managed

  // No saving that was reported is later taken back by a rebound, beyond a kilowatt's rounding.
  final = Savings.of_town(today.course_left_alone(), today.course([]))
  expect reported.net <= final.net + steps_per_day
}

type Deal =
  | order(Hour, blocks: Blocks)
  | overorder(Hour)
  | rush(blocks: Blocks)
  | take_advice
  | other(Move)

// The line as README.md words it, in megawatts at each step. `fresh` was rushed since the clock
// last moved.
data Line {
  ordered: List<Int> = List.filled(90, 0),
  rushed: List<Int> = List.filled(90, 0),
  fresh: Int = 0,
}

fn is_open(hour: Int, now: Int) -> Bool { hour >= 14 and now <= at(hour - 1, minute: 30) }

fn Line.order(edit self, hour: Int, megawatts: Int, now: Int) -> Bool {
  if megawatts == @ordered[at(hour)] { return true }
  if not is_open(hour, now) or megawatts > 40 { return false }
  @ordered[at(hour)..at(hour + 1)].fill(megawatts)
  true
}

fn Line.rush(edit self, megawatts: Int, now: Int) -> Bool {
  if @ordered[now] + @rushed[now] - @fresh + megawatts > 40 { return false }
  for step in now..(now / 6 + 1) * 6 { @rushed[step] += megawatts - @fresh }
  @fresh = megawatts
  true
}

// It starts each purchase from nothing, and adds a block at a time.
fn Line.take_advice(edit self, today: Day) {
  (now, demand) = (today.now, demands(today.course(today.schedules)))
  spares = demand.map(kilowatts => today.own_supply_now() - kilowatts)
  _ = @rush(0, now)
  while spares[now] + (@ordered[now] + @rushed[now]) * 1000 < 5000 {
    if not @rush(@fresh + 5, now) { break }
  }

  for hour in 14..24 {
    if not is_open(hour, now) { continue }
    _ = @order(hour, 0, now)
    while spares[at(hour)..at(hour + 1)].any(spare => spare + @ordered[at(hour)] * 1000 < 5000) {
      if not @order(hour, @ordered[at(hour)] + 5, now) { break }
    }
  }
}

// A megawatt for one step costs $100 if it's ordered, and $500 if it's rushed.
fn expect_same_line(today: Day, line: Line) {
  (bought, now) = (today.purchases, today.now)
  expect List.filled_by(90, step => bought.ordered(step)) == line.ordered.map(power => power * 1000)
  expect List.filled_by(90, step => bought.rushed(step)) == line.rushed.map(power => power * 1000)
  expect bought.energy() == (line.ordered.sum() + line.rushed.sum()) * 1000
  expect bought.bill() == line.ordered.sum() * 100 + line.rushed.sum() * 500
  var refundable = line.fresh * (6 - now % 6) * 500
  for hour in 14..24 {
    if is_open(hour, now) { refundable += line.ordered[at(hour)] * 600 }
  }

  expect bought.firm_part(now).bill() == bought.bill() - refundable
}

fn tries_to_buy(edit today: Day, lot: Lot, blocks: Size) -> Bool {
  today.buy(today.purchases.having(lot, blocks)) catch _ { return false }
  true
}

test "buying agrees with a plain model of the line, and changes nothing else" (
  scenario: Scenario,
  deals: List<Deal>,
) {
  set_time_limit(120s)
  var today = Day(scenario), unbought = Day(scenario), line = Line {}
  for deal in deals[..min(deals.size, 24)] {
    now = today.now
    if today.is_over() { break }
    match deal {
      :order(hour, blocks) =>
        expect tries_to_buy(edit today, :order(hour), blocks) == line.order(hour, blocks * 5, now)
      :overorder(hour) => expect not tries_to_buy(edit today, :order(hour), 9)
      :rush(blocks) =>
        expect tries_to_buy(edit today, :rush(now), blocks) == line.rush(blocks * 5, now)
      :take_advice => {
        before = copy line
        line.take_advice(today)
        advice = buyer.advise(today)
        expect (advice is none) == (line == before)
        if advice is some(given) { today.buy(given.purchases) }
      }
      :other(move) => {
        make(edit today, move)
        make(edit unbought, move)
        if today.now > now { line.fresh = 0 }
      }
    }

    expect_same_line(today, line)
  }

  for _ in 0..steps_per_day {
    today.advance()
    unbought.advance()
  }

  line.fresh = 0
  expect_same_line(today, line)
  expect (today.schedules, today.managed, today.alone)
    == (unbought.schedules, unbought.managed, unbought.alone)
  expect today.reckoning()?.alone == unbought.reckoning()?.alone

  (demand, own) = (metered_demands(today, today.managed), unbought.supplies())
  flows = List.filled_by(90, step => (line.ordered[step] + line.rushed[step]) * 1000)
  expect today.supplies() == List.filled_by(90, step => own[step] + flows[step])
  expect today.reckoning()?.needed
    == List.filled_by(90, step => (demand[step] - own[step]).clamp(0, flows[step])).sum()
}

// Makes a deal, and records it if it's a change.
fn make_recorded(edit today: Day, edit history: History, deal: Deal) {
  (schedules, bought) = (copy today.schedules, copy today.purchases)
  match deal {
    :order(hour, blocks) => _ = tries_to_buy(edit today, :order(hour), blocks)
    :overorder(hour) => _ = tries_to_buy(edit today, :order(hour), 9)
    :rush(blocks) => _ = tries_to_buy(edit today, :rush(min(today.now, 89)), blocks)
    :take_advice => if buyer.advise(today) is some(given) { today.buy(given.purchases) }
    :other(move) => make(edit today, move)
  }

  record_by_hand(edit history, :to_calls(:edited_a_call, schedules, today.schedules))
  record_by_hand(edit history, :to_purchases(:took_the_advice, bought, today.purchases))
}

test "Undo goes back through copies of the day, and keeps to the past and to firm power" (
  scenario: Scenario,
  deals: List<Deal>,
) {
  set_time_limit(120s)
  var today = Day(scenario), history = History(), copies = List<Day>()
  for deal in deals[..min(deals.size, 16)] {
    before = copy today
    make_recorded(edit today, edit history, deal)
    if (today.schedules, today.purchases) == (before.schedules, before.purchases) { continue }
    var at_once = copy today, rest = copy history
    expect rest.undo(edit at_once)?.leftovers == [] and at_once == before
    copies.push(before)
  }

  ended = copy today
  var is_whole = true
  for was in reverse copies {
    undone = history.undo(edit today) else panic("a change was forgotten")
    is_whole = is_whole and undone.leftovers.is_empty()
    if is_whole or was.now == today.now {
      expect (today.schedules, today.purchases) == (was.schedules, was.purchases)
    }

    expect today.purchases.firm_part(today.now) == ended.purchases.firm_part(today.now)
    for i, plan in today.schedules {
      for step in 0..today.now {
        expect plan.is_called(step) == ended.schedules[i].is_called(step)
      }
    }
  }

  expect history.undo(edit today) is none
  expect today.purchases == ended.purchases.firm_part(today.now)
}
