// All that the shopkeeper can know during the year. The shop's screen is drawn from this, so the
// only real figures on it are ones that a count or a hunt has paid for.
import ./accounts { Accounts }
import ./builders { Call, promise_of, waiting_call_of }
import ./decisions { Decision, is_allowed, price_of }
import ./gear { Gear }
import ./line { Level, Round, Hunt }
import ./products { Product }
import ./proved_rules { ProductState, has_every_line, state_of }
import ./shop { Shop }
import ./stock { Audit }

pub data Entry { day: Int, recorded: Int, rung_up: Int }

pub data LineBook {
  product: Product,
  recorded: Int,
  level: Level,
  round: Round,
  boxes_due: List<Int>,
  quiet_days: Int,
  last_sold_out: Int?,
  // These three cover this year.
  entries: List<Entry>,
  count_days: List<Int>,
  wages: Int,
  last_count: Audit?,
  last_hunt: Hunt?,
}

pub data Books {
  year: Int,
  day: Int,
  bays: Int,
  gear: List<Gear>,
  accounts: Accounts,
  lines: List<LineBook>,
  last_call: Call?,
}

// This is none if the product isn't on sale.
pub fn Books.line(self, product: Product) -> read LineBook? {
  @lines.first_where(line => line.product == product)
}

pub fn Books.sells(self, product: Product) -> Bool { @line(product) is not none }

pub fn Books.was_counted_today(self, product: Product) -> Bool {
  @line(product)?.last_count?.day == @day
}

pub fn Books.waiting_call(self) -> Call? { waiting_call_of(@last_call) }

pub fn Books.promise(self, product: Product) -> Call? { promise_of(product, @last_call) }

pub fn books_of(shop: Shop) -> Books {
  lines = shop.on_sale.map(product => book_of(shop, product))
  Books {
    year: shop.year,
    day: shop.day,
    bays: shop.bays,
    gear: shop.gear,
    accounts: shop.accounts,
    lines,
    last_call: shop.calls.last(),
  }
}

fn book_of(shop: Shop, product: Product) -> LineBook {
  line = shop.line(product)
  diary = shop.diary(product)
  LineBook {
    product,
    recorded: line.stock.recorded,
    level: line.level,
    round: line.round,
    boxes_due: line.boxes_due,
    quiet_days: shop.day - line.quiet_since,
    last_sold_out: line.last_sold_out,
    entries: diary.closings.map(it => Entry {
      day: it.audit.day,
      recorded: it.audit.recorded,
      rung_up: it.rung_up,
    }),
    count_days: diary.count_days,
    wages: diary.wages,
    last_count: line.stock.counts.last(),
    last_hunt: line.last_hunt,
  }
}

// Put any other shelves, lost boxes, mistakes and real sales behind the same paperwork, and the
// shopkeeper gets the same books, choices and prices.
pub proof fn gives_nothing_away(a: Shop, b: Shop, decision: Decision) {
  require has_same_paperwork(a, b)
  claim if books_of(a) returns ours and books_of(b) returns theirs { ours == theirs }
  claim is_allowed(a, decision) == is_allowed(b, decision)
  claim price_of(a, decision) == price_of(b, decision)

  prove every product in a.on_sale {
    if book_of(a, product) returns ours and book_of(b, product) returns theirs { ours == theirs }
  }
}

// This lists what isn't secret, so a field that's added later is secret until it's listed.
pub spec fn has_same_paperwork(a: Shop, b: Shop) -> Bool {
  has_every_line(a)
    and has_every_line(b)
    and a.year == b.year
    and a.day == b.day
    and a.bays == b.bays
    and a.on_sale == b.on_sale
    and a.gear == b.gear
    and a.accounts == b.accounts
    and a.calls == b.calls
    and every product: Product { has_same_pages(state_of(a, product), state_of(b, product)) }
}

spec fn has_same_pages(a: ProductState, b: ProductState) -> Bool {
  a.line.product == b.line.product
    and a.line.stock.recorded == b.line.stock.recorded
    and a.line.level == b.line.level
    and a.line.round == b.line.round
    and a.line.boxes_due == b.line.boxes_due
    and a.line.quiet_since == b.line.quiet_since
    and a.line.last_sold_out == b.line.last_sold_out
    and a.line.stock.counts == b.line.stock.counts
    and a.line.last_hunt == b.line.last_hunt
    and a.diary.count_days == b.diary.count_days
    and a.diary.wages == b.diary.wages
    and a.diary.closings.size == b.diary.closings.size
    and every i, closing in a.diary.closings {
      other = b.diary.closings[i]
      closing.audit.day == other.audit.day
        and closing.audit.recorded == other.audit.recorded
        and closing.rung_up == other.rung_up
    }
}
