// What follows from fair days: every promise is settled exactly once, on its day.
import ./calendar { days_in_year }
import ./proved_rules { has_no_loose_ends, is_fair_day, lot_taken, settled_as, state_of }
import ./shop { Shop }

pub proof fn day_leaves_no_loose_ends(was: Shop, now: Shop) {
  require has_no_loose_ends(was) and was.day >= 0 and is_fair_day(was, now)
  claim has_no_loose_ends(now)
}

// On a promise's day, either the whole lot leaves and it's paid for, or nothing does and the
// forfeit is paid. No other day changes it, and nothing reopens a call that's over.
pub proof fn is_settled_once_on_its_day(was: Shop, now: Shop, at: Int) {
  require has_no_loose_ends(was) and is_fair_day(was, now) and 0 <= at < was.calls.size

  spec call = was.calls[at]
  spec price = call.units * call.product.price * 3 / 2
  spec forfeit = now.accounts.forfeits - was.accounts.forfeits
  claim if call.status == :promised and call.due == was.day {
    state_of(now, call.product).diary.closings.last() is some(closing)
      and match now.calls[at].status {
        :kept => lot_taken(closing.trade) == call.units
          and settled_as(:kept, was, now) == price
          and forfeit == 0
        :broken =>
          lot_taken(closing.trade) == 0 and settled_as(:kept, was, now) == 0 and forfeit == price
        else => false
      }
  } else {
    call.status == :waiting or now.calls[at] == call
  }
}

// A shopkeeper who has no promise due loses no goods to a builder, and no money changes hands.
pub proof fn nobody_comes_unpromised(was: Shop, now: Shop) {
  require has_no_loose_ends(was) and is_fair_day(was, now)
  require every call in was.calls { call.status != :promised or call.due != was.day }
  claim now.accounts.forfeits == was.accounts.forfeits and settled_as(:kept, was, now) == 0
  claim every product in was.on_sale {
    state_of(now, product).diary.closings.last() is some(closing) and closing.trade.visit is none
  }

  if not was.calls.is_empty() { is_settled_once_on_its_day(was, now, was.calls.size - 1) }
}

// So the review, a rerun and the end of the lease never meet a call that's still open.
pub proof fn no_call_outlasts_its_year(shop: Shop) {
  require has_no_loose_ends(shop) and shop.day % days_in_year == 0
  claim every call in shop.calls { call.status is :declined | :kept | :broken }
}
