// Plays whole games beside the model, and compares the two after every day and every decision.
import json
import random { Rng }
import ./books { books_of }
import ./builders { Call, Status }
import ./decisions { Decision, is_allowed, price_of }
import ./game { Game, Refund, Saved, restore }
import ./gear { Gear }
import ./line { Round }
import ./mistakes { Cause }
import ./model { Model, builders_price, logged_on, units }
import ./outcome { Outcome }
import ./products { Product }
import ./review { review_of }
import ./sample_games { count_every_line }

const look_alikes: List<(Product, Product)> = [
  (:short_screws, :long_screws), (:long_screws, :short_screws),
  (:white_paint, :ivory_paint), (:ivory_paint, :white_paint),
]

// `met` has each kind of mistake that has befallen each product.
type Lease {
  game: Game,
  model: Model = Model(),
  met: Set<(Product, Cause)> = Set(),
  years: List<Outcome> = [],
  // Each decision that can still be undone, with the model as it was before.
  forgivable: List<(Refund, Model)> = [],
  // The shop begins with $2,500, and stock that cost $336.
  opening_worth: Int = 2836,
}

fn Lease.compare(self) {
  expect books_of(@game.shop) == @model.books() and @game.shop.calls == @model.calls()
  expect @game.refund() == @forgivable.last().map(it => it.0)
  for product in Product.all {
    stock = @game.shop.line(product).stock
    line = @model.line(product)
    expect (product, stock.recorded, stock.shelf, stock.misplaced)
      == (product, line.book.recorded, line.shelf, line.misplaced)
    expect stock.mistakes == line.log
  }
}

fn Lease.decide(edit self, decision: Decision) {
  expect (decision, is_allowed(@game.shop, decision), price_of(@game.shop, decision))
    == (decision, @model.allows(decision), @model.price(decision))
  if @model.allows(decision) {
    if @model.would_forgive(decision) {
      @forgivable.push((Refund { decision, amount: @model.price(decision) }, copy @model))
    } else {
      @forgivable.clear()
    }
  }

  @game.decide(decision)
  @model.decide(decision, @game.shop)
  @compare()
}

fn Lease.undo(edit self) {
  @game.undo()
  if @forgivable.pop() is some((_, model)) { @model = model }
  @compare()
}

fn Lease.pass_day(edit self) {
  day = copy @model.day
  if @model.waiting is not none {
    expect @game.trade_for(7)
    @compare()

    // Half of these are left unanswered, as they can be in an older save.
    if day % 2 == 0 { @decide(:decline) }
  }

  if @model.waiting is none { _ = @game.trade_for(1) } else { @game.pass_days(1) }
  @model.pass_day(@game.shop)
  @forgivable.clear()
  for product in copy @model.on_sale {
    @check_mistakes(product, day)
    @check_closing(product, day)
  }

  @compare()
}

// The model believes the log, so this asks whether each mistake in it could have happened.
fn Lease.check_mistakes(edit self, product: Product, day: Int) {
  logged = logged_on(@game.shop, product, day)
  trade = @model.line(product).trades.last() else panic("it traded")
  expect logged.count(it => it.cause is :misplaced | :short_delivery) <= trade.boxes_delivered
  expect logged.all(it => it.cause is not :misplaced | :turned_up or it.units == 12)
  expect product.weakness == :fragile or units(logged, [:broken]) == 0
  expect units(logged, [:rung_as_twin]) <= trade.sold

  if look_alikes.first_where(pair => pair.0 == product) is some((_, twin))
      and @model.on_sale.has(twin) {
    expect units(logged, [:rung_for_twin])
      == units(logged_on(@game.shop, twin, day), [:rung_as_twin])
  } else {
    expect units(logged, [:rung_as_twin, :rung_for_twin]) == 0
  }

  for mistake in logged { _ = @met.add((product, mistake.cause)) }
}

// The closing is what the replay will show of this day.
fn Lease.check_closing(self, product: Product, day: Int) {
  closing = @game.shop.diary(product).closings.last() else panic("it traded")
  line = @model.line(product)
  expect (closing.audit.day, closing.audit.recorded, closing.audit.shelf, closing.misplaced)
    == (day, line.book.recorded, line.shelf, line.misplaced)
  expect closing.audit.mistakes == line.log
  expect closing.trade == line.trades.last()
}

fn Lease.check_review(edit self) {
  review = review_of(@game) else panic("the year is over")
  var unseen = 0, worth = @model.accounts.cash()
  for product in Product.all {
    line = @model.line(product)
    let_down = line.trades
      .filter_map(trade => trade.visit)
      .filter(visit => visit.shelf < visit.call.units <= visit.recorded)
    missed = product.price * line.trades.sum(trade => trade.missed_unseen)
      + let_down.sum(visit => builders_price(visit.call))
    told = review.lines.filter(it => it.product == product)
    expect told.flat_map(it => it.diary.closings.map(closing => closing.trade)) == line.trades
    expect (told.sum(it => it.unseen()), told.sum(it => it.diary.wages))
      == (missed, line.book.wages)
    unseen += missed
    worth += line.shelf * product.cost
  }

  accounts = copy @model.accounts
  profit = worth - @opening_worth + accounts.investment
  @years.push(Outcome { sales: accounts.sales, unseen, wages: accounts.wages, profit })
  @opening_worth = worth
  expect (review.worth, review.accounts, review.years) == (worth, accounts, @years)
  expect review.outcome == @years.last()

  calls = @model.calls().filter(call => call.day >= @model.day - 364)
  visits = @model.lines.flat_map(line => line.trades.filter_map(trade => trade.visit))
  expect review.calls.map(it => it.call) == calls
  expect review.calls.filter_map(it => it.visit) == visits.sorted_by(visit => visit.call.day)
  expect review.calls.all(it => if it.call.status == :declined {
    it.visit is none
  } else {
    it.visit?.call == it.call
  })

  // The lines' sales add up to the year's, and every sale that was on offer was made or missed.
  for line in review.lines {
    (product, trades) = (line.product, @model.line(line.product).trades)
    wanted = product.price * trades.sum(it => it.sold + it.missed_unseen + it.missed_sold_out)
      + trades.filter_map(it => it.visit).sum(visit => builders_price(visit.call))
    expect trades.sum(it => it.sales(product) + it.unseen(product) + it.sold_out(product)) == wanted
  }

  expect review.lines.sum(line => line.diary.closings.sum(it => it.trade.sales(line.product)))
    == accounts.sales
}

fn pick<T: Copy>(edit dice: Rng, items: [T]) -> T { items[dice.below(items.size)] }

// Lines are opened more often than they're dropped, so that the shop can afford to grow.
fn whim(edit dice: Rng, product: Product) -> Decision {
  match dice.below(16) {
    0..=1 => :set_level(product, dice.between(0, 24))
    2..=4 => :set_round(product, pick(edit dice, Round.all))
    5..=6 => :count(product)
    7..=8 => :hunt(product)
    9..=11 => :open_line(product)
    12 => :drop_line(product)
    13 => :buy(pick(edit dice, Gear.all))
    14 => :extend
    else => :next_year
  }
}

fn whim_about(edit dice: Rng, call: Call) -> Decision {
  match dice.below(8) {
    0..=3 => :promise
    4 => :decline
    else => whim(edit dice, call.product)
  }
}

// A morning's decisions are all about one product, so that they meet: a count and then a hunt, or a
// line that's dropped and opened again.
fn Lease.meddle(edit self, edit dice: Rng) {
  product = pick(edit dice, Product.all)
  while dice.below(2) == 0 { @decide(whim(edit dice, product)) }

  // From a builder's call until the morning after his day, his line gets some more.
  call = @model.calls().last() else return
  if @model.day > call.due + 1 { return }
  while dice.below(3) > 0 { @decide(whim_about(edit dice, call)) }
}

// Makes a few purchases by mistake, and takes each one back.
fn Lease.slip(edit self, edit dice: Rng) {
  meant = copy @forgivable.size
  while dice.below(3) == 0 {
    (product, gear) = (pick(edit dice, Product.all), pick(edit dice, Gear.all))
    @decide(pick(edit dice, [Decision.open_line(product), :buy(gear), :extend]))
  }

  if @forgivable.is_empty() { @undo() }
  while @forgivable.size > meant { @undo() }
}

// A calm shopkeeper leaves three mornings in four alone, unless a builder calls. A clumsy one means
// the same decisions, and slips after some mornings' own.
fn play_lease(seed: Int, years: Int = 5, is_calm: Bool = false, is_clumsy: Bool = false) -> Lease {
  var lease = Lease { game: Game(seed) }, dice = random.new(seed), slips = random.stream(seed, 2)
  lease.compare()
  for _ in 0..years {
    for _ in 0..364 {
      if not is_calm or lease.model.waiting is not none or dice.below(4) == 0 {
        lease.meddle(edit dice)
      }

      if is_clumsy { lease.slip(edit slips) }
      lease.pass_day()
    }

    lease.check_review()

    // Nothing can be done during the replay, however much it gives away.
    for product in Product.all {
      decision = whim(edit dice, product)
      if decision != :next_year { lease.decide(decision) }
    }

    lease.decide(:next_year)
  }

  lease
}

test "five years of random decisions agree with the model" (seed: Int) {
  set_time_limit(120s)
  expect play_lease(seed).game.shop.day == 5 * 364
}

test "so do five calmer years, in which the shop can more often afford to grow" (seed: Int) {
  set_time_limit(120s)
  expect play_lease(seed, is_calm: true).game.shop.day == 5 * 364
}

test "five years of slips that are undone end in the same game and review as none" (seed: Int) {
  set_time_limit(120s)
  clumsy = play_lease(seed, is_calm: true, is_clumsy: true).game
  careful = play_lease(seed, is_calm: true).game
  expect clumsy == careful and review_of(clumsy) == review_of(careful)
}

test "such a game can grow to full size, sell everything and meet every mistake" {
  set_time_limit(120s)
  lease = play_lease(93)
  expect lease.model.bays == 12 and lease.model.gear.size == Gear.all.size
  expect Product.all.all(product => Cause.all.any(cause => lease.met.has((product, cause))))
  expect Cause.all.all(cause => Product.all.any(product => lease.met.has((product, cause))))
  expect look_alikes.all(pair => lease.met.has((pair.0, :rung_for_twin)))
  expect [Status.declined, :kept, :broken].all(
    status => lease.model.past_calls.any(call => call.status == status)
  )
}

test "a whole game comes back from its save, and a tab with any other game catches up" (seed: Int) {
  set_time_limit(120s)
  game = play_lease(seed).game
  saved = json.decode<Saved>(json.encode(game.saved()))
  expect restore(saved) == game

  // These have fewer moves, another seed, an earlier day and a later one.
  last_move = saved.moves.last() else panic("there are moves")
  earlier = Saved { ..saved, day: last_move.day }
  other_seed = if seed == 0 { 1 } else { 0 }
  for (from, to) in [
    (play_lease(seed, years: 1).game.saved(), saved),
    (Saved { seed: other_seed, day: 3, moves: [] }, Saved { seed, day: 9, moves: [] }),
    (earlier, saved),
    (saved, earlier),
  ] {
    var tab = restore(from)
    tab.catch_up(to)
    expect tab == restore(to)
  }
}

test "in a grown shop too, the rerun with the shopkeeper's own round is the year itself" (
  seed: Int,
  round: Round,
) {
  set_time_limit(120s)
  var game = play_lease(seed, years: 3, is_calm: seed % 2 == 0).game, dice = random.stream(seed, 1)
  for _ in 0..364 {
    product = pick(edit dice, Product.all)
    decision = whim(edit dice, product)
    if decision is not :count(_) | :hunt(_) { game.decide(decision) }
    game.decide(pick(edit dice, [Decision.promise, :promise, :decline, :buy(:builders_desk)]))
    count_every_line(edit game, round)
    game.pass_days(1)
  }

  rerun = game.rerun_with(round)
  expect rerun.diaries == game.shop.diaries and rerun.calls == game.shop.calls
  review = review_of(game) else panic("the year is over")
  expect review.reruns.first_where(it => it.round == round)?.outcome == review.outcome
}
