test "customers come about as often as the catalog says" {
  product = each(Product.all)
  in_a_century = List.filled_by(36_400, day => Today { seed: 1, day }.customers_for(product)).sum()
  expect (in_a_century - product.weekly * 5200).abs() < product.weekly * 5200 / 30
}

test "a seasonal line's customers come in its season" {
  // Each is the first day of four weeks, and how many customers those should bring in a century.
  (product, first_day, expected) = each(
    (Product.shovels, 0, 6000),
    (Product.shovels, 181, 500),
    (Product.hoses, 181, 4800),
    (Product.pots, 90, 8640),
    (Product.pots, 273, 1800),
  )
  days = List.filled_by(2800, i => i / 28 * 364 + first_day + i % 28)
  came = days.sum(day => Today { seed: 1, day }.customers_for(product))
  expect (came - expected).abs() < expected / 10
}

test "every game's hinges end up as twelve on the books and none on the shelf" (seed: u32) {
  var line = Line(:hinges)
  line.stock.receive(12)
  for day in 0..opening_story_days {
    _ = open_doors(edit line, Today { seed, day })
    _ = line.reorder(day)
  }

  expect (line.stock.recorded, line.stock.shelf, line.boxes_due.size) == (12, 0, 0)
}

test "hinges have their ordinary luck just when they're counted, scanned in or past day 60" (
  seed: u32,
  gear: List<Gear>,
) {
  // Each day starts with a full shelf, one lost box and one that's due.
  var dawn = Line { ..Line(:hinges), boxes_due: [0] }
  dawn.stock.receive(24)
  dawn.stock.suffer(Mistake { day: 0, cause: :misplaced, units: 12 })
  for day in 0..70 {
    var uncounted = copy dawn, counted = copy dawn
    counted.stock.count(0)
    _ = open_doors(edit uncounted, Today { seed, day, gear })
    _ = open_doors(edit counted, Today { seed, day, gear })
    expected: List<Mistake> = if day >= 60 or gear.has(:dock_scanner) {
      counted.stock.mistakes
    } else {
      [Mistake { day, cause: :misplaced, units: 12 }]
    }

    expect uncounted.stock.mistakes[1..] == expected
  }
}

test "a missed sale is unseen only if the computer showed stock" (seed: u32) {
  today = Today { seed, day: 0 }
  wanted = today.customers_for(:hinges)
  var line = Line(:hinges)
  expect open_doors(edit line, today) == Trade { missed_sold_out: wanted }
  line.boxes_due = [0]
  expect open_doors(edit line, today) == Trade { boxes_delivered: 1, missed_unseen: wanted }
}

test "if the last one is rung up as its look-alike, the next customer is missed unseen" {
  var line = Line(:short_screws)
  line.stock.receive(1)
  trade = open_doors(edit line, Today { seed: 22, day: 0 }, has_twin: true)
  expect (line.stock.recorded, line.stock.shelf) == (1, 0)
  expect trade == Trade { sold: 1, rung_as_twin: 1, missed_unseen: 2 }
}

// Whether so many hits are within four standard deviations of these odds, which are in thousandths.
fn fits_odds(hits: Int, tries: Int, odds: Int) -> Bool {
  (1000 * hits - tries * odds).pow(2) <= 16 * tries * odds * (1000 - odds)
}

test "each mistake befalls each kind of product at its own odds" {
  set_time_limit(120s)
  (product, misplaced, short, stolen, broken) = each(
    (Product.faucets, 150, 110, 16, 0),
    (Product.white_paint, 30, 110, 16, 0),
    (Product.padlocks, 30, 110, 130, 0),
    (Product.bulbs, 30, 110, 16, 150),
    (Product.hammers, 10, 30, 3, 0),
  )

  // Each day starts with a full shelf, one lost box and one that's due.
  var dawn = Line { ..Line(product), boxes_due: [0] }
  dawn.stock.receive(48)
  dawn.stock.suffer(Mistake { day: 0, cause: :misplaced, units: 12 })
  dawn.stock.count(0)

  days = 100_000
  var hits = Map.of(Cause.all, cause => (cause, 0)), sold = 0, mixed_up = 0
  for day in 0..days {
    var line = copy dawn
    trade = open_doors(edit line, Today { seed: 1, day }, has_twin: true)
    for mistake in line.stock.mistakes { hits[mistake.cause] += 1 }
    sold += trade.sold
    mixed_up += trade.rung_as_twin
  }

  expect fits_odds(hits[:misplaced], days, misplaced)
  expect fits_odds(hits[:short_delivery], days - hits[:misplaced], short)
  expect fits_odds(hits[:stolen], days, stolen)
  expect fits_odds(hits[:broken], days, broken)
  expect fits_odds(hits[:turned_up], days, 4)
  expect fits_odds(mixed_up, sold, 350)
}
