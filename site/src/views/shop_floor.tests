// Two games that have the same books and different shelves have to look alike, until someone pays.
import test_tabs { BrowserTab, css }
import ../helpers { open_game }
import ../rules/books { books_of }
import ../rules/builders { Status, call_on }
import ../rules/game { Game }
import ../rules/mistakes { Cause }
import ../rules/products { Product }

with test_tabs

fn shop_selling(products: [Product], seed: Int, days: Int) -> Game {
  var game = Game(seed)
  for product in Product.all {
    game.decide(if products.has(product) { :open_line(product) } else { :drop_line(product) })
  }

  game.pass_days(days)
  game
}

// Finds a game in which this mistake befell the first product, and one with the same books in
// which none did.
fn two_worlds(products: [Product], days: Int, cause: Cause) -> (Game, Game) {
  games = List.filled_by(300, seed => shop_selling(products, seed, days))
  flawless = games.filter(game => game.shop.lines.all(line => line.stock.mistakes.is_empty()))
  for game in games {
    if game.shop.line(products[0]).stock.mistakes.any(mistake => mistake.cause == cause)
        and flawless.first_where(other => books_of(other.shop) == books_of(game.shop))
          is some(twin) {
      return (game, twin)
    }
  }

  panic("the books gave every such mistake away")
}

// The text and the state of each button, and then what's drawn.
fn sight(tab: BrowserTab) -> List<Text> {
  [
    tab.screen(),
    "{tab.count(css(".unit"))} units, and {tab.count(css("main *"))} elements",
    tab.attribute(css(".recorded-line"), "d") else "",
    tab.attribute(css(".plot svg"), "viewBox") else "",
  ]
}

// Returns what shows for free, and what shows after a count.
fn look_around(game: Game, product: Product) -> (List<Text>, List<Text>) {
  tab = open_game(game)
  tab.click(css(".bay-{product.name}"))
  var free = sight(tab)
  tab.click("Stock bay 6")
  free.push(tab.screen())
  tab.click("Close")
  tab.click("Stock book")
  free.push(tab.screen())
  tab.click("Count · ${product.wage}")
  paid = sight(tab)
  tab.close()
  (free, paid)
}

test "no figure, price or button on the shop floor gives a mistake away, until it's counted" {
  set_time_limit(120s)
  (cause, product, days) = each(
    (Cause.misplaced, Product.hoses, 8),
    (Cause.short_delivery, Product.hoses, 8),
    (Cause.stolen, Product.tapes, 8),
    (Cause.broken, Product.pots, 8),
    (Cause.rung_as_twin, Product.short_screws, 1),
    (Cause.rung_for_twin, Product.short_screws, 1),
  )
  products: List<Product> = if product == :short_screws {
    [product, :long_screws]
  } else {
    [product]
  }

  (unlucky, lucky) = two_worlds(products, days, cause)
  (free, paid) = look_around(unlucky, product)
  (lucky_free, lucky_paid) = look_around(lucky, product)
  expect free == lucky_free
  expect paid != lucky_paid
}

// Finds two games in which a promise of ten hammers has just ended in this way, with the same books
// and different shelves.
fn two_visits(status: Status) -> (Game, Game) {
  var games = List<Game>()
  for seed in 0..1_000_000 {
    call = call_on(seed, 7, [:hammers]) else continue
    if call.due != 8 or call.units != 10 { continue }
    var game = shop_selling([:hammers], seed, 0)
    game.decide(:buy(:builders_desk))
    if status == :kept { game.decide(:set_level(:hammers, 24)) }
    game.pass_days(7)
    game.decide(:promise)
    game.pass_days(2)
    if game.shop.calls.last()?.status != status { continue }
    shelf = game.shop.line(:hammers).stock.shelf
    if games.first_where(
      other => other.shop.line(:hammers).stock.shelf != shelf
        and books_of(other.shop) == books_of(game.shop)
    ) is some(twin) {
      return (game, twin)
    }

    games.push(game)
  }

  panic("the books gave every shelf away")
}

test "a builder's visit doesn't show what the shelf held, whether he was served or not" {
  set_time_limit(120s)
  (one, other) = two_visits(each(Status.kept, Status.broken))
  (free, paid) = look_around(one, :hammers)
  (other_free, other_paid) = look_around(other, :hammers)
  expect free == other_free and free[0].contains("10 × Hammers on Jan 9")
  expect paid != other_paid
}
