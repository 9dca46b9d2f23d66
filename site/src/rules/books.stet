// All that the shopkeeper can know during the year. The shop's screen is drawn from this, so the
// only real figures on it are ones that a count or a hunt has paid for.
import ./accounts { Accounts }
import ./gear { Gear }
import ./line { Level, Round, Hunt }
import ./products { Product }
import ./shop { Shop }
import ./stock { Audit }

pub data Entry { day: Int, recorded: Int, rung_up: Int }

pub data LineBook {
  product: Product,
  recorded: Int,
  level: Level,
  round: Round,
  boxes_due: List<Int>,
  quiet_days: Int,
  // These three cover this year.
  entries: List<Entry>,
  count_days: List<Int>,
  wages: Int,
  last_count: Audit?,
  last_hunt: Hunt?,
}

pub data Books {
  year: Int,
  day: Int,
  bays: Int,
  gear: List<Gear>,
  accounts: Accounts,
  lines: List<LineBook>,
}

pub fn books_of(shop: Shop) -> Books {
  lines = shop.on_sale.map(product => book_of(shop, product))
  Books {
    year: shop.year,
    day: shop.day,
    bays: shop.bays,
    gear: shop.gear,
    accounts: shop.accounts,
    lines,
  }
}

fn book_of(shop: Shop, product: Product) -> LineBook {
  line = shop.line(product)
  diary = shop.diary(product)
  LineBook {
    product,
    recorded: line.stock.recorded,
    level: line.level,
    round: line.round,
    boxes_due: line.boxes_due,
    quiet_days: max(shop.day - 1 - line.last_sale, 0),
    entries: diary.closings.map(it => Entry {
      day: it.audit.day,
      recorded: it.audit.recorded,
      rung_up: it.rung_up,
    }),
    count_days: diary.count_days,
    wages: diary.wages,
    last_count: line.stock.counts.last(),
    last_hunt: line.last_hunt,
  }
}
