import ./sample_games { game_counting }

test "a saved game comes back exactly as it was" (seed: u32, steps: List<(Decision, u8)>) {
  set_time_limit(120s)
  var game = Game(seed)
  for (decision, days) in steps {
    game.decide(decision)
    game.pass_days(Int(days) % 10)
  }

  expect restore(json.decode<Saved>(json.encode(game.saved()))) == game
}

test "a save tells the end of one year from the start of the next" {
  var game = Game(1)
  game.pass_days(1000)
  expect game.shop.day == 364 and restore(game.saved()).shop.is_year_over()
  game.decide(:next_year)
  game.decide(:next_year)
  game.decide(:count(:hinges))
  expect game.shop.year == 2 and restore(game.saved()) == game
}

test "a save whose moves are out of order, far off or not allowed loads as a game that saves" (
  saved: Saved,
) {
  set_time_limit(120s)
  game = restore(saved)
  expect game.shop.day <= saved.day and restore(game.saved()) == game
}

test "a rerun with the shopkeeper's own round is the year that really happened" {
  var game = game_counting(:quarterly, day: 50, seed: 5)
  game.decide(:open_line(:tapes))
  game.decide(:set_round(:tapes, :quarterly))
  game.decide(:set_level(:hinges, 20))
  game.pass_days(400)
  rerun = game.rerun_with(:quarterly)
  expect rerun.accounts == game.shop.accounts and rerun.diaries == game.shop.diaries
}

test "a rerun leaves out the shopkeeper's own counting" {
  var game = Game(5)
  game.decide(:set_round(:hinges, :weekly))
  game.decide(:count(:hammers))
  game.decide(:hunt(:hinges))
  game.pass_days(364)
  expect game.rerun_with(:no_round).accounts.wages == 0
  expect game.rerun_with(:quarterly).accounts.wages == 4 * (20 + 25 + 25 + 15)
}

fn cash_over_ten_games(round: Round) -> Int {
  var total = 0
  for seed in 0..10 {
    var game = Game(seed)
    game.pass_days(364)
    total += game.rerun_with(round).accounts.cash()
  }

  total
}

test "counting is a real choice: every four weeks beats both never and weekly" {
  expect cash_over_ten_games(:four_weekly) > cash_over_ten_games(each(Round.no_round, Round.weekly))
}

fn hinges_in(game: Game) -> (Int, Int, Int) {
  stock = game.shop.line(:hinges).stock
  (stock.recorded, stock.shelf, stock.misplaced)
}

test "a delivery scanner that's bought on the first day saves the first box of hinges" {
  var idle = Game(1), scanned = Game(1)
  scanned.decide(:buy(:dock_scanner))
  idle.pass_days(14)
  scanned.pass_days(14)
  expect hinges_in(idle) == (12, 0, 12)
  expect hinges_in(scanned) == (11, 11, 0) and scanned.shop.accounts.cash() == 420
}

test "a box of hinges that's already lost isn't found by buying the scanner" {
  var game = Game(1)
  game.pass_days(14)
  game.decide(:buy(:dock_scanner))
  game.pass_days(14)
  expect game.shop.gear == [:dock_scanner] and hinges_in(game) == (12, 0, 12)
}

test "a purchase that's undone leaves the opening story, and all else, as if it was never made" {
  var idle = Game(1), game = Game(1)
  game.decide(:buy(:dock_scanner))
  expect game.refund() == Refund { decision: :buy(:dock_scanner), amount: 2400 }
  game.undo()
  expect game == idle and game.refund() is none
  game.pass_days(14)
  expect hinges_in(game) == (12, 0, 12)
}

test "undoing the reopening of a line keeps its settings, its slips and its lost box" {
  var game = Game(1)
  game.decide(:set_level(:hinges, 20))
  game.pass_days(30)
  game.decide(:drop_line(:hinges))
  game.pass_days(3)
  before = copy game
  game.decide(:open_line(:hinges))
  expect game.shop.on_sale.has(:hinges) and hinges_in(game).2 > 0
  game.undo()
  expect game == before
}

test "a look at the shelf is never refunded, and ends the offer before it" {
  var game = Game(1)
  game.pass_days(30)
  if each(false, true) { game.decide(:count(:hinges)) }
  game.decide(:buy(:silence_alarm))
  game.decide(each(Decision.count(:hammers), Decision.hunt(:hinges), Decision.drop_line(:hinges)))
  looked = copy game
  game.undo()
  expect looked.refund() is none and game == looked
}

test "a new year's first purchase is undone into that year, and no further" {
  var game = Game(1)
  game.pass_days(363)
  game.decide(:buy(:till_scanner))
  game.pass_days(1)
  expect game.refund() is none
  game.decide(:next_year)
  opened = copy game
  game.decide(:buy(:silence_alarm))
  expect game.refund()?.amount == 400
  for _ in 0..2 { game.undo() }
  expect game == opened
}
