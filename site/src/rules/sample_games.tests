// Games for tests to start from. Each has seed 1, unless it's given another.
import ./builders { Call, call_on, morning_in }
import ./game { Game }
import ./gear { Gear }
import ./line { Round }
import ./products { Product }

pub fn game_on(day: Int) -> Game {
  var game = Game(1)
  game.pass_days(day)
  game
}

// This shop bought the equipment on Jan 1. With seed 1 and the desk, a builder calls on day 7 for
// 15 hinges on day 11.
pub fn game_with(gear: Gear, day: Int = 0, seed: Int = 1) -> Game {
  var game = Game(seed)
  game.decide(:buy(gear))
  game.pass_days(day)
  game
}

pub fn count_every_line(edit game: Game, round: Round) {
  for product in copy game.shop.on_sale {
    if game.shop.line(product).round != round { game.decide(:set_round(product, round)) }
  }
}

// This shop stocked any new lines on Jan 1, and then put every line on the round.
pub fn game_counting(round: Round, new_lines: [Product] = [], day: Int = 0, seed: Int = 1) -> Game {
  var game = Game(seed)
  for product in new_lines { game.decide(:open_line(product)) }
  count_every_line(edit game, round)
  game.pass_days(day)
  game
}

// This shop stocked padlocks, counted every four weeks, and did nothing else for these years.
pub fn padlock_shop_after(years: Int) -> Game {
  var game = game_counting(:four_weekly, new_lines: [:padlocks], day: 364)
  for _ in 1..years {
    game.decide(:next_year)
    game.pass_days(364)
  }

  game
}

// Finds a shop that gets such a call in this period, and promises it.
pub fn promising(period: Int, is_wanted: fn(Call) -> Bool) -> Game {
  opening_lines = Game(0).shop.on_sale
  for seed in 0..10_000 {
    day = morning_in(seed, period)
    if not is_wanted(call_on(seed, day, opening_lines) else panic("it's his morning")) { continue }

    var game = game_with(:builders_desk, day: day, seed: seed)
    game.decide(:promise)
    return game
  }

  panic("no builder made such a call")
}

// The first year of a shop that buys the desk at once, counts every four weeks, and promises every
// lot but the year's second.
pub fn year_with_builders() -> Game {
  var game = game_with(:builders_desk)
  count_every_line(edit game, :four_weekly)
  for _ in 0..364 {
    if game.shop.calls.size != 2 { game.decide(:promise) }
    game.pass_days(1)
  }

  game
}
