// How the page speaks of a builder's call.
import widgets/toasts
import ./rules/accounts { dollars }
import ./rules/builders { Call }
import ./rules/calendar { date_seen_from }

pub fn goods_in(call: Call) -> Text { "{call.units} × {call.product.label}" }

pub fn news_of(call: Call, today: Int) -> Text {
  (goods, price, day) = (goods_in(call), dollars(call.price()), date_seen_from(call.due, today))
  match call.status {
    :waiting => "A builder is on the phone."
    :declined => "You declined a call for {goods} on {date_seen_from(call.day, today)}."
    :promised => "You've promised {goods} for {day}, at {price}."
    :kept => "The builder collected {goods} on {day}, and paid {price}."
    :broken =>
      "The builder came for {goods} on {day}, and left with nothing. You paid a forfeit of {price}."
  }
}

// The desk has this news too, but it may be out of sight, or gone with the year.
pub fn announce_visit(call: Call) {
  kind: toasts.Kind = if call.status == :kept { :success } else { :warning }
  toasts.show(news_of(call, call.due), kind: kind)
}
