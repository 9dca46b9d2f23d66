// Everything that the shopkeeper can do, what it costs, and when it's allowed.
import ./accounts { Accounts }
import ./builders { Status, promise_of }
import ./calendar { years_in_lease }
import ./gear { Gear }
import ./line { Level, Round, Hunt }
import ./products { Product }
import ./proved_rules {
  is_fair_clearance, is_fair_decision, is_fair_hunt, is_in_order, state_of, touches_only,
}
import ./shop { Shop, starting_bays }

pub const bays_per_aisle = 3
pub const max_bays = 12
pub const hunt_wage = 30

pub type Decision =
  | set_level(Product, Level)
  | set_round(Product, Round)
  | count(Product)
  | hunt(Product)
  | open_line(Product)
  | drop_line(Product)
  | buy(Gear)
  | extend
  | next_year
  | promise
  | decline

// What the shopkeeper pays at once.
pub fn price_of(shop: Shop, decision: Decision) -> Int {
  match decision {
    :count(product) => product.wage
    :drop_line(product) => wage_to_be_sure(shop, product)
    :hunt(product) => wage_to_be_sure(shop, product) + hunt_wage
    :open_line(product) => product.fitting
    :buy(gear) => gear.price
    :extend => if shop.bays == starting_bays { 8000 } else { 18_000 }
    :set_level(_, _) | :set_round(_, _) | :next_year | :promise | :decline => 0
  }
}

// A hunt or a clearance begins with a count, unless there has just been one.
fn wage_to_be_sure(shop: Shop, product: Product) -> Int {
  if shop.line(product).was_counted_on(shop.day) { 0 } else { product.wage }
}

// Investments need cash in hand. Wages can go on the overdraft, or a shop whose records had all
// stuck could never recover.
pub fn is_allowed(shop: Shop, decision: Decision) -> Bool {
  if shop.is_year_over() { return decision is :next_year and shop.year < years_in_lease }

  can_pay = price_of(shop, decision) <= shop.accounts.cash()
  match decision {
    :set_level(product, _) | :set_round(product, _) => shop.on_sale.has(product)
    :drop_line(product) =>
      shop.on_sale.has(product) and promise_of(product, shop.calls.last()) is none
    :count(product) => shop.on_sale.has(product) and not shop.line(product).was_counted_on(shop.day)
    :hunt(product) => shop.on_sale.has(product) and shop.line(product).last_hunt?.day != shop.day
    :open_line(product) =>
      can_pay and not shop.on_sale.has(product) and shop.on_sale.size < shop.bays
    :buy(gear) => can_pay and not shop.gear.has(gear)
    :extend => can_pay and shop.bays < max_bays
    :next_year => false
    :promise | :decline => shop.waiting_call() is not none
  }
}

// Only an investment can be taken back. Whatever else has a price shows the real shelf, and that
// can't be forgotten, so a refund would make looking free.
pub fn can_be_undone(decision: Decision) -> Bool { decision is :open_line(_) | :buy(_) | :extend }

// The cash falls by the price that was shown. A clearance then earns half of what the shelf cost.
// Only a new year changes the rest of the accounts, which it starts again.
pub spec fn costs_its_price(was: Shop, now: Shop, decision: Decision) -> Bool {
  refund = if decision is :drop_line(product) {
    was.line(product).stock.shelf * product.cost / 2
  } else {
    0
  }

  (before, after) = (was.accounts, now.accounts)
  after.cash() == before.cash() - price_of(was, decision) + refund
    and if decision is :next_year {
      after == Accounts { opening_cash: after.opening_cash }
    } else {
      after.purchases == before.purchases - refund
        and after == Accounts {
          ..before,
          purchases: after.purchases,
          wages: after.wages,
          investment: after.investment,
        }
    }
}

pub fn carry_out(edit shop: Shop, decision: Decision) {
  proved require is_in_order(shop)
  claim is_fair_decision(old shop, shop, decision)
  claim costs_its_price(old shop, shop, decision)

  if decision is :open_line(_) | :buy(_) | :extend {
    shop.accounts.investment += price_of(shop, decision)
  }

  match decision {
    :set_level(product, level) => shop.line(product).level = level
    :set_round(product, round) => shop.line(product).round = round
    :count(product) => shop.count(product)
    :hunt(product) => hunt(edit shop, product)
    :open_line(product) => open_line(edit shop, product)
    :drop_line(product) => drop_line(edit shop, product)
    :buy(gear) => shop.gear.push(gear)
    :extend => shop.bays += bays_per_aisle
    :next_year => shop.start_next_year()
    :promise => answer(edit shop, :promised)
    :decline => answer(edit shop, :declined)
  }
}

fn answer(edit shop: Shop, status: Status) {
  require shop.waiting_call() is not none

  shop.mark_call(status)
}

fn make_sure(edit shop: Shop, product: Product) {
  proved require is_in_order(shop)

  if not shop.line(product).was_counted_on(shop.day) { shop.count(product) }
}

fn hunt(edit shop: Shop, product: Product) {
  proved require is_in_order(shop)
  claim touches_only(product, old shop, shop)
  claim is_fair_hunt(state_of(old shop, product), state_of(shop, product), shop.day)

  make_sure(edit shop, product)
  shop.pay_wages(product, hunt_wage)
  outcome = Hunt { day: shop.day, found: shop.line(product).stock.misplaced }
  shop.line(product).last_hunt = outcome
  shop.line(product).stock.recover()
}

fn open_line(edit shop: Shop, product: Product) {
  require not shop.on_sale.has(product)

  shop.on_sale.push(product)
  shop.line(product).quiet_since = shop.day
}

// The wholesaler cancels the line's orders, and buys back what's on its shelf at half its cost.
fn drop_line(edit shop: Shop, product: Product) {
  require promise_of(product, shop.calls.last()) is none
  proved require is_in_order(shop)
  claim touches_only(product, Shop { ..old shop, on_sale: shop.on_sale, calls: shop.calls }, shop)
  claim is_fair_clearance(state_of(old shop, product), state_of(shop, product), shop.day)

  make_sure(edit shop, product)
  shop.on_sale.retain(other => other != product)
  if shop.waiting_call()?.product == product { shop.mark_call(:declined) }
  edit line = shop.line(product)
  line.boxes_due.clear()
  returned = line.stock.sell(copy line.stock.shelf)
  shop.accounts.purchases -= returned * product.cost / 2
}
