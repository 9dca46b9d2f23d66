// Which mistakes each scanner stops.
import ./gear { Gear }
import ./mistakes { Cause, Mistake }
import ./products { Product }
import ./shop { Shop }

// Sells these lines for a year in each of fifty shops, and lists the mistakes that its counts met.
fn mistakes_met(on_sale: List<Product>, gear: List<Gear>) -> List<Mistake> {
  var met = List<Mistake>()
  for seed in 0..50 {
    var shop = Shop { ..Shop(seed), on_sale, gear }
    for edit line in shop.lines { (line.round, line.level) = (:weekly, 24) }
    shop.count(:hinges)  // This ends the opening story, whatever the equipment.
    while not shop.is_year_over() { shop.pass_day() }
    met.extend(shop.lines.flat_map(line => line.stock.counts.flat_map(it => it.mistakes)))
  }

  met
}

fn units(mistakes: [Mistake], cause: Cause) -> Int {
  mistakes.filter(it => it.cause == cause).sum(it => it.units)
}

test "a shop's scanner stops four in five of the mistakes that its label names, and no others" {
  set_time_limit(120s)
  scanner = each(Gear.till_scanner, Gear.dock_scanner, Gear.door_scanner)
  (bare, scanned) = (mistakes_met(Product.all, []), mistakes_met(Product.all, [scanner]))

  // A box can only turn up if it was misplaced, so that follows from the others.
  for cause in Cause.all.filter(it => it != :turned_up) {
    is_named = (scanner, cause) is (:till_scanner, :rung_as_twin | :rung_for_twin)
      | (:dock_scanner, :misplaced | :short_delivery)
      | (:door_scanner, :stolen)
    percent_left = 100 * units(scanned, cause) / units(bare, cause)
    expect if is_named { 15 <= percent_left <= 25 } else { 90 <= percent_left <= 110 }
  }
}

test "a line's own mistake is mostly stopped by its scanner, and not by all the other equipment" {
  set_time_limit(120s)
  (on_sale, cause, scanner) = each<(List<Product>, Cause, Gear)>(
    ([:hinges], :misplaced, :dock_scanner),
    ([:bulbs], :short_delivery, :dock_scanner),
    ([:tapes], :stolen, :door_scanner),
    ([:short_screws, :long_screws], :rung_as_twin, :till_scanner),
  )
  others = Gear.all.filter(gear => gear != scanner)
  bare = mistakes_met(on_sale, []).count(it => it.cause == cause)
  expect 0 < mistakes_met(on_sale, [scanner]).count(it => it.cause == cause) < bare / 3
  expect mistakes_met(on_sale, others).count(it => it.cause == cause) > bare * 2 / 3
}

test "even with no scanner, nothing is mixed up with a look-alike that the shop doesn't sell" {
  expect units(mistakes_met([:short_screws], []), :rung_as_twin) == 0
}
