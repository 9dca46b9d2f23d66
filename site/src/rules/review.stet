// The truth about a year, which is only told once it's over.
import ./accounts { Accounts }
import ./builders { Call, Visit }
import ./calendar { days_in_year, year_of }
import ./game { Game }
import ./line { Round }
import ./outcome { Outcome, outcome_of, shelf_value }
import ./products { Product }
import ./shop { Closing, Diary, Shop }

pub data LineReview { product: Product, diary: Diary }

// There's a visit if the call was answered with a promise.
pub data CallReview { call: Call, visit: Visit? }

// The outcome with every line on one counting round.
pub data Rerun { round: Round, outcome: Outcome }

pub data Review {
  year: Int,
  // Every line that was on sale at any time in the year.
  lines: List<LineReview>,
  has_desk: Bool,
  calls: List<CallReview>,
  accounts: Accounts,
  stock_change: Int,
  // Cash, plus the real stock at cost.
  worth: Int,
  outcome: Outcome,
  reruns: List<Rerun>,
  // Every year so far, ending with this one.
  years: List<Outcome>,
}

pub fn review_of(game: Game) -> Review? {
  claim (result is none) == (game.shop.day < game.shop.year * days_in_year)

  shop = game.shop
  if not shop.is_year_over() { return none }

  traded = Product.all.filter(
    product => not shop.diary(product).closings.is_empty() or shop.diary(product).wages > 0
  )
  outcome = outcome_of(game.new_year, shop)
  Review {
    year: shop.year,
    lines: traded.map(product => LineReview { product, diary: shop.diary(product) }),
    has_desk: shop.gear.has(:builders_desk),
    calls: shop.calls
      .filter(call => year_of(call.day) == shop.year)
      .map(call => CallReview { call, visit: visit_for(shop, call) }),
    accounts: shop.accounts,
    stock_change: shelf_value(shop) - shelf_value(game.new_year),
    worth: shop.accounts.cash() + shelf_value(shop),
    outcome,
    years: game.earlier_years + [outcome],
    reruns: Round.all.map(round => Rerun {
      round,
      outcome: outcome_of(game.new_year, game.rerun_with(round)),
    }),
  }
}

fn visit_for(shop: Shop, call: Call) -> Visit? {
  shop.diary(call.product).closings.first_where(it => it.audit.day == call.due)?.trade.visit
}

// This is none on a day when the line wasn't on sale.
pub fn LineReview.closing_on(self, day: Int) -> Closing? {
  @diary.closings.first_where(closing => closing.audit.day == day)
}

// The price of the sales that had been missed unseen by the end of this day.
pub fn LineReview.unseen_by(self, day: Int) -> Int {
  @diary.closings.sum(it => if it.audit.day <= day { it.trade.unseen(@product) } else { 0 })
}

pub fn LineReview.unseen(self) -> Int { @unseen_by(Int.max_value()) }

// The days that ended with stock on the books and none on the shelf.
pub fn LineReview.phantom_days(self) -> List<Int> {
  @diary.closings.filter_map(it => if it.audit.recorded > 0 and it.audit.shelf == 0 {
    it.audit.day
  } else {
    none
  })
}

pub fn Review.worst_line(self) -> LineReview? { @lines.max_by(line => line.unseen()) }

// The round that would have made the most, unless the shopkeeper did at least as well.
pub fn Review.better_round(self) -> Rerun? {
  best = try @reruns.max_by(rerun => rerun.outcome.profit)
  if best.outcome.profit > @outcome.profit { best } else { none }
}
