// The date, the cash, Undo, and the buttons that make time pass.
import icons { Icon }
import ../clock { Speed }
import ../play
import ../rules/accounts { dollars }
import ../rules/calendar { date, days_in_year, years_in_lease }
import ../rules/decisions { Decision }
import ../rules/game { Refund }

pub view ClockBar() {
  live accounts = play.books.accounts

  <div class="clock-bar">
    <dl class="figures">
      <div>
        <dt>"Year {play.books.year} of {years_in_lease}"</dt>
        <dd id="date">{date(play.books.day)}</dd>
      </div>
      <div>
        <dt>"Cash"</dt>
        <dd id="cash" class.danger={@accounts.cash() < 0}>{dollars(@accounts.cash())}</dd>
      </div>
      <div class="minor">
        <dt>"Sales this year"</dt><dd id="sales">{dollars(@accounts.sales)}</dd>
      </div>
      <div class="minor">
        <dt>"Counting wages"</dt><dd id="wages">{dollars(@accounts.wages)}</dd>
      </div>
    </dl>
    <div class="undo-place" tabindex="-1">
      if play.refund is some(refund) { <UndoButton refund={refund}/> }
    </div>
    <div class="row">
      <div class="segmented" role="group" aria-label="Speed">
        for speed in Speed.all {
          <button aria-pressed={speed == clock.speed} on.click={clock.set_speed(speed)}>
            {speed.label}
          </button>
        }
      </div>
      <button disabled={not play.can_trade} on.click={play.trade_for(7)}>"+1 week"</button>
      <button class="primary run" disabled={not play.can_trade} on.click={clock.trade_or_pause()}>
        if clock.is_running {
          <Icon name={icons.pause}/> "Pause"
        } else {
          <Icon name={icons.play}/> "Trade"
        }
      </button>
    </div>
    <progress
      aria-label="The year so far"
      max={days_in_year}
      value={play.books.day % days_in_year}
    ></progress>
  </div>
}

fn name_of(decision: Decision) -> Str {
  match decision {
    :open_line(product) => product.label
    :buy(gear) => gear.label
    :extend => "Take over next door"
    else => panic("only an investment can be undone")
  }
}

view UndoButton(refund: Refund) {
  (name, sum) = (name_of(refund.decision), dollars(refund.amount))

  <button class="undo" aria-label="Undo {name} for {sum}" on.click={play.undo()}>
    <b><Icon name={icons.undo_2}/>"Undo · {sum}"</b>
    <span>{name}</span>
  </button>
}
