import ./sample_games { game_counting }
import ./trade { Today }

// A shop that sells only hinges, and never counts them.
fn hinge_shop() -> Game {
  var game = Game(1)
  for product in [Product.short_screws, Product.long_screws, Product.hammers] {
    game.decide(:drop_line(product))
  }

  game
}

fn finish_year(edit game: Game) -> Review {
  game.pass_days(364)
  review_of(game) else panic("the year is over")
}

test "there's no review until the year's last day is done" {
  var game = Game(1)
  game.pass_days(363)
  expect review_of(game) is none
  game.pass_days(1)
  expect review_of(game) is not none
  game.decide(:next_year)
  expect review_of(game) is none
}

test "once the first dozen hinges are gone, every customer is a missed sale at $14" {
  var game = hinge_shop()
  hinges = finish_year(edit game).worst_line() else panic("hinges were on sale")
  customers = List.filled_by(50, day => Today { seed: 1, day }.customers_for(:hinges)).sum()
  expect hinges.product == :hinges and hinges.unseen_by(49) == (customers - 12) * 14
}

test "profit, less investments, is what the shop's worth has grown by" {
  var game = Game(2)
  game.decide(:buy(:till_scanner))
  first = finish_year(edit game)
  expect first.worth == 2500 + 336 + first.outcome.profit - 900
  expect first.outcome.unseen == first.lines.sum(line => line.unseen())
  game.decide(:next_year)
  second = finish_year(edit game)
  expect second.worth == first.worth + second.outcome.profit
}

test "a better round is named only if it beats the shopkeeper" {
  var idle = Game(1)
  best = finish_year(edit idle).better_round() else panic("counting beats never counting")
  var careful = game_counting(best.round)
  review = finish_year(edit careful)
  expect review.outcome == best.outcome and review.better_round() is none
}

test "a line that was dropped is in the review, for the days that it was on sale" {
  var game = Game(1)
  game.pass_days(10)
  game.decide(:drop_line(:hinges))
  hinges = finish_year(edit game).lines[0]
  expect hinges.closing_on(9) is not none and hinges.closing_on(10) is none
}
