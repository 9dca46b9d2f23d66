// Plays whole games beside the model, and compares the two after every day and every decision.
import random { Rng }
import ./books { books_of }
import ./decisions { Decision, is_allowed, price_of }
import ./game { Game }
import ./gear { Gear }
import ./line { Round }
import ./mistakes { Cause }
import ./model { Model, logged_on, units }
import ./products { Product }

const look_alikes: List<(Product, Product)> = [
  (:short_screws, :long_screws), (:long_screws, :short_screws),
  (:white_paint, :ivory_paint), (:ivory_paint, :white_paint),
]

// `met` has each kind of mistake that has befallen each product.
type Lease { game: Game, model: Model = Model(), met: Set<(Product, Cause)> = Set() }

fn Lease.compare(self) {
  expect books_of(@game.shop) == @model.books()
  for product in Product.all {
    stock = @game.shop.line(product).stock
    line = @model.line(product)
    expect (product, stock.recorded, stock.shelf, stock.misplaced)
      == (product, line.book.recorded, line.shelf, line.misplaced)
    expect stock.mistakes == line.log
  }
}

fn Lease.decide(edit self, decision: Decision) {
  expect (decision, is_allowed(@game.shop, decision), price_of(@game.shop, decision))
    == (decision, @model.allows(decision), @model.price(decision))
  @game.decide(decision)
  @model.decide(decision, @game.shop)
  @compare()
}

fn Lease.pass_day(edit self) {
  day = copy @model.day
  @game.pass_days(1)
  @model.pass_day(@game.shop)
  for product in copy @model.on_sale {
    @check_mistakes(product, day)
    @check_closing(product, day)
  }

  @compare()
}

// The model believes the log, so this asks whether each mistake in it could have happened.
fn Lease.check_mistakes(edit self, product: Product, day: Int) {
  logged = logged_on(@game.shop, product, day)
  trade = @model.line(product).trades.last() else panic("it traded")
  expect logged.count(it => it.cause is :misplaced | :short_delivery) <= trade.boxes_delivered
  expect logged.all(it => it.cause is not :misplaced | :turned_up or it.units == 12)
  expect product.weakness == :fragile or units(logged, [:broken]) == 0
  expect units(logged, [:rung_as_twin]) <= trade.sold

  if look_alikes.first_where(pair => pair.0 == product) is some((_, twin))
      and @model.on_sale.has(twin) {
    expect units(logged, [:rung_for_twin])
      == units(logged_on(@game.shop, twin, day), [:rung_as_twin])
  } else {
    expect units(logged, [:rung_as_twin, :rung_for_twin]) == 0
  }

  for mistake in logged { _ = @met.add((product, mistake.cause)) }
}

// The closing is what the replay will show of this day.
fn Lease.check_closing(self, product: Product, day: Int) {
  closing = @game.shop.diary(product).closings.last() else panic("it traded")
  line = @model.line(product)
  expect (closing.audit.day, closing.audit.recorded, closing.audit.shelf, closing.misplaced)
    == (day, line.book.recorded, line.shelf, line.misplaced)
  expect closing.audit.mistakes == line.log
  expect closing.trade == line.trades.last()
}

fn pick<T: Copy>(edit dice: Rng, items: [T]) -> T { items[dice.below(items.size)] }

// Lines are opened more often than they're dropped, so that the shop can afford to grow.
fn whim(edit dice: Rng, product: Product) -> Decision {
  match dice.below(16) {
    0..=1 => :set_level(product, dice.between(0, 24))
    2..=4 => :set_round(product, pick(edit dice, Round.all))
    5..=6 => :count(product)
    7..=8 => :hunt(product)
    9..=11 => :open_line(product)
    12 => :drop_line(product)
    13 => :buy(pick(edit dice, Gear.all))
    14 => :extend
    else => :next_year
  }
}

// A morning's decisions are all about one product, so that they meet: a count and then a hunt, or a
// line that's dropped and opened again.
fn Lease.meddle(edit self, edit dice: Rng) {
  product = pick(edit dice, Product.all)
  while dice.below(2) == 0 { @decide(whim(edit dice, product)) }
}

fn play_lease(seed: Int) -> Lease {
  var lease = Lease { game: Game(seed) }, dice = random.new(seed)
  lease.compare()
  for _ in 0..5 {
    for _ in 0..364 {
      lease.meddle(edit dice)
      lease.pass_day()
    }

    // Nothing can be done during the replay, however much it gives away.
    for product in Product.all {
      decision = whim(edit dice, product)
      if decision != :next_year { lease.decide(decision) }
    }

    lease.decide(:next_year)
  }

  lease
}

test "five years of random decisions agree with the model" (seed: Int) {
  set_time_limit(120s)
  expect play_lease(seed).game.shop.day == 5 * 364
}

test "such a game can grow to full size, sell everything and meet every mistake" {
  set_time_limit(120s)
  lease = play_lease(6)
  expect lease.model.bays == 12 and lease.model.gear.size == Gear.all.size
  expect Product.all.all(product => Cause.all.any(cause => lease.met.has((product, cause))))
  expect Cause.all.all(cause => Product.all.any(product => lease.met.has((product, cause))))
  expect look_alikes.all(pair => lease.met.has((pair.0, :rung_for_twin)))
}
