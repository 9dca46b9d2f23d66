import test_tabs { css }
import ../helpers { missed_in, numbers, open_game }
import ../rules/line { Round }
import ../rules/products { Product }
import ../rules/sample_games { count_every_line, game_counting, game_on, year_with_builders }

with test_tabs

// The shop begins with $2,500, and stock that cost $336.
fn profit_with(round: Round) -> Int {
  shop = game_counting(round, day: 364).shop
  shop.accounts.cash() + shop.lines.sum(line => line.stock.shelf * line.product.cost) - 2836
}

test "each bar is the profit of really playing the year with that round" {
  tab = open_game(game_counting(:weekly, day: 364))
  profits = [profit_with(:weekly)] + Round.all.map(profit_with)
  expect numbers(tab, ".verdict li b") == profits
  for i, profit in profits {
    bar = css(".verdict li:nth-child({i + 1}) rect")
    expect tab.attribute(bar, "width") == "{profit.abs()}"
    expect tab.attribute(bar, "x") == "{min(profit, 0)}"
  }

  best = Round.all.max_by(profit_with) else panic("there are rounds")
  gain = (profit_with(best) - profits[0]).with_commas()
  expect tab.is_visible(
    "Counting each line {best.label.lower_ascii()} would have made you ${gain} more."
  )
}

test "a round that no other would have beaten was well judged" {
  expect open_game(game_counting(:four_weekly, day: 364)).texts(css(".verdict .answer, .total dd"))
    == ["You judged it well. No single round for the whole shop would have made more.", "$5,284"]
}

test "a shop that sells only hammers would have lost less by never counting" {
  var game = game_on(0)
  for product in [Product.hinges, :short_screws, :long_screws] { game.decide(:drop_line(product)) }
  count_every_line(edit game, :weekly)
  game.pass_days(364)
  tab = open_game(game)
  expect tab.texts(css(".verdict .answer, .total dd"))
    == ["With no counting rounds, you'd have made $776 more.", "−$3,347"]
  expect tab.has_text(css(".verdict li:nth-child(2)"), "Never")
  expect numbers(tab, ".verdict li b")[..2] == [-3347, -2571]
}

test "the accounts add up to the profit" {
  game = game_counting(:weekly, day: 364)
  sums = numbers(open_game(game), ".accounts dd")
  expect sums[..6].sum() == sums[6] and sums[6] == profit_with(:weekly)
  expect (sums[3], sums[5], sums[7], sums[8]) == (-52 * 85, -52 * 90, 0, game.shop.accounts.cash())
}

test "the table puts the worst line first, and its columns add up to the year" {
  game = game_counting(:quarterly, day: 364)
  tab = open_game(game)
  unseen = numbers(tab, ".line-results td b")
  expect unseen.size == 4 and unseen == unseen.sorted().reversed()
  expect tab.has_text(css(".headline"), "Another ${unseen.sum().with_commas()} walked")
  expect numbers(tab, ".line-results tbody tr > :nth-child(2)").sum() == game.shop.accounts.sales
  sold_out = game.shop.on_sale.sum(
    product => product.price * game.shop.diary(product).closings.sum(it => it.trade.missed_sold_out)
  )
  expect numbers(tab, ".line-results tbody tr > :nth-child(4)").sum() == sold_out
  expect numbers(tab, ".line-results tbody tr > :nth-child(6)").sorted() == [60, 80, 100, 100]
}

test "each bar is labeled with its own wages and missed sales" {
  labels = open_game(game_counting(:weekly, day: 364)).texts(css(".verdict li small"))
  for i, wages in ["$0", "$340", "$1,105", "$2,210", "$4,420"] {
    missed = missed_in(game_counting(Round.all[i], day: 364))
    expect labels[i + 1] == "{wages} in wages, ${missed.with_commas()} missed"
  }

  expect labels[0] == labels[5]
}

test "the table and the chart's legend give the days on which stock was only on the books" {
  game = game_counting(:quarterly, day: 364)
  days =
    game.shop.diary(:hinges).closings.count(it => it.audit.recorded > 0 and it.audit.shelf == 0)
  tab = open_game(game)
  row = tab.texts(css(".line-results tbody tr > :nth-child(1)"))
      .filter(it => it != "")
      .find("Hinges")
    else panic("no hinges")
  expect numbers(tab, ".line-results tbody tr > :nth-child(5)")[row] == days
  tab.click(css(".real .bay-hinges"))
  expect tab.texts(css(".for-phantom, .for-count"))
    == ["In stock, but not there: {days} days", "4 counts"]
}

test "the small print says that a rerun invests even when it's short of cash" {
  tab = open_game(game_on(364))
  expect tab.has_text(
    css(".verdict > small"),
    "hunts. Your investments stay on their own days, even where the rerun was short of cash.",
  )
}

// Of this year's promises, the kept ones paid $2,460. One for $315 was broken with the lot on the
// record, and the others that were broken came to $2,094.
test "builders count at their own price, in the accounts and in each figure for sales" {
  game = year_with_builders()
  tab = open_game(game)
  sums = numbers(tab, ".accounts dd")
  expect tab.texts(css(".accounts dt"))[4] == "Forfeits to builders" and sums[4] == -315 - 2094
  worth = game.shop.accounts.cash() + game.shop.lines.sum(it => it.stock.shelf * it.product.cost)
  expect sums[..7].sum() == sums[7] and sums[7] == worth + 2000 - 2836

  var sold = 2460, sold_out = 2094
  for product in game.shop.on_sale {
    sold += product.price * game.shop.diary(product).closings.sum(it => it.trade.sold)
    sold_out += product.price
      * game.shop.diary(product).closings.sum(it => it.trade.missed_sold_out)
  }

  unseen = missed_in(game) + 315
  expect sums[0] == sold and numbers(tab, ".line-results tbody tr > :nth-child(2)").sum() == sold
  expect numbers(tab, ".line-results tbody tr > :nth-child(4)").sum() == sold_out
  expect numbers(tab, ".line-results td b").sum() == unseen
  expect tab.has_text(css(".headline"), "Another ${unseen.with_commas()} walked")
  tab.type("Day of the replay", "363")
  expect numbers(tab, "#missed-so-far") == [unseen] and numbers(tab, ".missed b").sum() == unseen

  // Its own round was every four weeks.
  labels = tab.texts(css(".verdict li small"))
  expect labels[0] == "$1,105 in wages, ${unseen.with_commas()} missed" and labels[3] == labels[0]
  expect tab.has_text(
    css(".verdict > small"),
    "the same builders' calls and your answers, but their own shelves settle each promise.",
  )
}
