// What an old hand would notice in the books. She knows no more than the shopkeeper does.
import ./books { Books, LineBook }
import ./calendar { month_of }
import ./products { Product, demand_percent }

// A silence is suspicious once this many customers should have come.
const suspicious_customers = 6

// A count stays news for this many days.
const news_days = 14

pub type Advice =
  | welcome
  | let_a_builder_down(product: Product)
  | needs_a_round(product: Product, recorded: Int, found: Int)
  | too_quiet(product: Product, days: Int, recorded: Int)
  | below_zero(product: Product)
  | overdrawn
  | free_bay
  | nothing

// A silence means nothing on a day when the record showed none, or before the shelf was counted.
fn first_unexplained_day(line: LineBook, today: Int) -> Int {
  back_in_stock = line.last_sold_out.map(day => day + 1) else 0
  max(today - line.quiet_days, max(back_in_stock, line.last_count?.day else 0))
}

fn is_too_quiet(line: LineBook, today: Int) -> Bool {
  if line.recorded <= line.level { return false }

  // Demand is by the week and in percent, so 700 of it make one customer.
  var demand = 0
  for day in first_unexplained_day(line, today)..today {
    demand += line.product.weekly * demand_percent(line.product.season, month_of(day))
    if demand >= suspicious_customers * 700 { return true }
  }

  false
}

pub fn advice_on(books: Books) -> Advice {
  if books.day == 0 { return :welcome }

  if books.last_call is some(call)
      and call.is_morning_after_forfeit(books.day)
      and books.sells(call.product)
      and not books.was_counted_today(call.product) {
    return :let_a_builder_down(call.product)
  }

  for line in books.lines.sorted_by(line => -(line.last_count?.day else 0)) {
    count = line.last_count else continue
    if line.round == :no_round
        and count.recorded != count.shelf
        and books.day - count.day < news_days {
      return :needs_a_round(line.product, count.recorded, count.shelf)
    }
  }

  suspects = books.lines.filter(line => is_too_quiet(line, books.day))
  if suspects.max_by(line => line.quiet_days) is some(line) {
    return :too_quiet(line.product, line.quiet_days, line.recorded)
  }

  if books.lines.first_where(line => line.recorded < 0) is some(line) {
    return :below_zero(line.product)
  }

  if books.accounts.cash() < 0 { return :overdrawn }
  if books.lines.size < books.bays { :free_bay } else { :nothing }
}

// Whether a new shopkeeper, who has never paid for a count, has a reason to.
pub fn needs_first_count(books: Books) -> Bool {
  books.year == 1
    and books.accounts.wages == 0
    and books.lines.any(line => is_too_quiet(line, books.day))
}
