// A game is a seed and a list of moves. That's all that is saved, and it lets a year be run again.
import json { Json }
import ./calendar { days_in_lease, days_in_year }
import ./decisions { Decision, can_be_undone, carry_out, costs_its_price, is_allowed, price_of }
import ./line { Round }
import ./outcome { Outcome, outcome_of }
import ./proved_rules {
  has_no_loose_ends, is_fair_day, is_fair_decision, is_in_order, is_untouched, nobody_has_looked,
}
import ./settling { day_leaves_no_loose_ends }
import ./shop { Shop }

// Add one to this with each change that could make a save play differently. README.md says how.
pub const present_rules = 3

pub data Move { day: Int, decision: Decision }

// `rules` is the `present_rules` that it was played by. The first saves didn't say, and count as 0.
pub data Saved { rules: Int = 0, seed: Int, day: Int, moves: List<Move> }
  where 0 <= day <= days_in_lease

Saved is Json

// What an Undo would take back.
pub data Refund { decision: Decision, amount: Int }

pub type Game {
  pub readonly shop: Shop,
  // The shop as it stood before this year's first move.
  pub readonly new_year: Shop,
  pub readonly earlier_years: List<Outcome> = [],
  earlier_moves: List<Move> = [],
  moves_this_year: List<Move> = [],
  // The game before its last move, for as long as that can be undone. It isn't saved, since playing
  // the moves again brings it back.
  before_last_move: Frozen<Game>? = none,
}
  claim @shop.day >= 0 and is_in_order(@shop) and is_in_order(@new_year)
  claim has_no_loose_ends(@shop)
  // However a game was made, loaded or played, fair days and its own moves can lead to its shop.
  claim is_fairly_reached(@shop, @earlier_moves + @moves_this_year)
  // An Undo goes back by just one move, and by no day. It refunds just what has left the cash
  // since, and nobody has seen a shelf for that money.
  claim if @before_last_move is some(before) {
    @moves_this_year.last() is some(move)
      and @moves_this_year == before.moves_this_year + [move]
      and @shop.day == before.shop.day
      and @shop.accounts.cash()
        == before.shop.accounts.cash() - price_of(before.shop, move.decision)
      and @shop.accounts.cash() < before.shop.accounts.cash()
      and nobody_has_looked(before.shop, @shop)
  }

// The shop has come from its opening by fair days, and by just these moves.
spec fn is_fairly_reached(shop: Shop, moves: [Move]) -> Bool {
  decreases max(shop.day, 0) + moves.size

  if moves.is_empty() and is_untouched(shop) { return true }
  by_a_day = shop.day > 0 and any was: Shop {
    was.day == shop.day - 1 and is_fair_day(was, shop) and is_fairly_reached(was, moves)
  }

  by_a_move = moves.last() is some(move) and any was: Shop {
    was.day == shop.day
      and is_fair_move(was, shop, move)
      and is_fairly_reached(was, moves[..moves.size - 1])
  }

  by_a_day or by_a_move
}

spec fn is_fair_move(was: Shop, now: Shop, move: Move) -> Bool {
  opaque
  move.day == was.day and is_fair_decision(was, now, move.decision)
}

proof fn reached_by_a_day(was: Shop, now: Shop, moves: [Move]) {
  require is_fairly_reached(was, moves) and was.day >= 0 and is_fair_day(was, now)
  require has_no_loose_ends(was)
  claim is_fairly_reached(now, moves) and has_no_loose_ends(now)

  day_leaves_no_loose_ends(was, now)
}

proof fn reached_by_a_move(was: Shop, now: Shop, moves: [Move], move: Move) {
  require is_fairly_reached(was, moves) and is_fair_move(was, now, move)
  require has_no_loose_ends(was)
  claim is_fairly_reached(now, moves + [move]) and has_no_loose_ends(now)
}

pub fn Game.new(seed: Int) -> Game { Game { shop: Shop(seed), new_year: Shop(seed) } }

// Time stops at the end of the year, until the shopkeeper decides to go on. A call that's waiting
// is declined, since older saves left calls unanswered. The page goes through `trade_for` instead.
pub fn Game.pass_days(edit self, days: Int) {
  spec days_left = max(old @shop.year * days_in_year - old @shop.day, 0)
  claim @shop.day == old @shop.day + min(max(days, 0), days_left)
  claim if @shop.day == old @shop.day {
    identical(self, old self)
  } else {
    @before_last_move is none
  }

  claim if @shop.day == old @shop.day + 1 { is_fair_day(old @shop, @shop) }

  for passed in 0..days {
    invariant @shop.year == old @shop.year
      and @shop.day == old @shop.day + passed
      and passed <= days_left
    invariant if passed == 0 { identical(self, old self) } else { @before_last_move is none }
    invariant if passed == 1 { is_fair_day(old @shop, @shop) }

    if @shop.is_year_over() { return }
    @before_last_move = none
    spec was = @shop
    @shop.pass_day()
    proof reached_by_a_day(was, @shop, @earlier_moves + @moves_this_year)
  }
}

// Passes days as the page does, and returns true if it has stopped for a builder. No day passes
// while one waits for an answer.
pub fn Game.trade_for(edit self, days: Int) -> Bool {
  // A builder who is waiting holds the day, and so does one who calls on the way.
  claim if (old @shop).calls.last()?.status == :waiting { identical(self, old self) }
  claim every call in @shop.calls[(old @shop).calls.size..] { call.status == :waiting }

  // Nothing else does, apart from a forfeit and the year's end.
  claim if result {
    @shop.calls.last()?.status is some(:waiting | :broken)
  } else {
    @shop.is_year_over() or @shop.day == old @shop.day + max(days, 0)
  }

  if @shop.waiting_call() is not none { return true }
  for _ in 0..days {
    @pass_days(1)
    if @shop.calls.last() is some(call) and call.stops_clock_on(@shop.day) { return true }
  }

  false
}

// A decision that isn't allowed changes nothing.
pub fn Game.decide(edit self, decision: Decision) {
  claim if is_allowed(old @shop, decision) {
    is_fair_decision(old @shop, @shop, decision) and costs_its_price(old @shop, @shop, decision)
  } else {
    identical(self, old self)
  }

  // An investment can then be undone, back to this very game. Any other decision ends the offer.
  claim if is_allowed(old @shop, decision) {
    if decision is :open_line(_) | :buy(_) | :extend {
      @before_last_move is some(before)
        and identical(before.value, old self)
        and @moves_this_year.last()?.decision == decision
    } else {
      @before_last_move is none
    }
  }

  if not is_allowed(@shop, decision) { return }
  @before_last_move = if can_be_undone(decision) { Frozen.of(copy self) } else { none }
  if decision is :next_year { @earlier_years.push(outcome_of(@new_year, @shop)) }
  carry_out(edit @shop, decision)
  proof reached_by_a_move(old @shop, @shop, @earlier_moves + @moves_this_year, Move {
    day: @shop.day,
    decision,
  })

  @moves_this_year.push(Move { day: @shop.day, decision })
  if decision is :next_year {
    @earlier_moves.append(replace(edit @moves_this_year, []))
    @new_year = @shop
  }
}

// This is none if there's nothing to undo.
pub fn Game.refund(self) -> Refund? {
  before = try @before_last_move
  move = try @moves_this_year.last()
  Refund { decision: move.decision, amount: price_of(before.shop, move.decision) }
}

pub fn Game.undo(edit self) {
  claim identical(self, if old @before_last_move is some(before) { before.value } else { old self })
  claim if (old self).refund() is some(refund) {
    refund.amount > 0 and @shop.accounts.cash() == old @shop.accounts.cash() + refund.amount
  } else {
    identical(self, old self)
  }

  claim nobody_has_looked(@shop, old @shop)

  if @before_last_move.take() is some(before) { self = before.into_owned() }
}

pub fn Game.saved(self) -> Saved {
  Saved {
    rules: present_rules,
    seed: @shop.seed,
    day: @shop.day,
    moves: @earlier_moves + @moves_this_year,
  }
}

// Plays a save by the present rules, whatever its own were, and leaves out any move that they
// refuse.
pub fn restore(saved: Saved) -> Game {
  var game = Game(saved.seed)
  for move in saved.moves {
    game.pass_days(move.day.clamp(0, saved.day) - game.shop.day)
    game.decide(move.decision)
  }

  game.pass_days(saved.day - game.shop.day)
  game
}

// Follows a save from another tab. Usually only days have passed, so it needn't start from the
// seed.
pub fn Game.catch_up(edit self, saved: Saved) {
  if saved.day >= @shop.day and saved == Saved { ..@saved(), rules: saved.rules, day: saved.day } {
    @pass_days(saved.day - @shop.day)
  } else {
    self = restore(saved)
  }
}

// Runs this year again, with the same customers and investments, and one counting round for every
// line in place of the shopkeeper's own counting. An investment goes ahead even if cash is short.
pub fn Game.rerun_with(self, round: Round) -> Shop {
  var shop = copy @new_year
  for edit line in shop.lines { line.round = round }
  for move in @moves_this_year {
    while shop.day < move.day { shop.pass_day() }
    if move.decision is not :count(_) | :hunt(_) | :set_round(_, _) {
      carry_out(edit shop, move.decision)
    }
  }

  while shop.day < @shop.day { shop.pass_day() }
  shop
}
