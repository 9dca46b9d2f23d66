// The year's profit beside what each counting round would have made, and the year's accounts.
import ../rules/accounts { dollars }
import ../rules/outcome { Outcome }
import ../rules/review { Review }

pub view Verdict(review: Review) {
  live profits = review.reruns.map(rerun => rerun.outcome.profit) + [review.outcome.profit]
  live lowest = min(@profits.min() else 0, 0)
  live span = max(@profits.max() else 0, 1) - @lowest

  <section class="sheet verdict">
    <h3>"Was counting worth the wages?"</h3>
    <p class="answer">
      match review.better_round() {
        some(best)
          if best.round
            == :no_round => "With no counting rounds, you'd have made {dollars(best.outcome.profit - review.outcome.profit)} more."
        some(
          best
        ) => "Counting each line {best.round.label.lower_ascii()} would have made you {dollars(best.outcome.profit - review.outcome.profit)} more."
        none => "You judged it well. No single round for the whole shop would have made more."
      }
    </p>
    <ol>
      <ProfitBar
        class="mine"
        label="Your year"
        outcome={review.outcome}
        lowest={@lowest}
        span={@span}
      />
      for rerun in review.reruns key rerun.round {
        <ProfitBar label={rerun.round.label} outcome={rerun.outcome} lowest={@lowest} span={@span}/>
      }
    </ol>
    <small class="muted">
      "Each bar is a profit. The year was run again with the same customers, lines, levels and equipment, and one round in place of your counts and hunts. "
      "Your investments stay on their own days, even where the rerun was short of cash."
      if review.has_desk {
        " Reruns have the same builders' calls and your answers, but their own shelves settle each promise."
      }
    </small>
  </section>
}

view ProfitBar(label: Str, outcome: Outcome, lowest: Int, span: Int, ...li) {
  <li ...>
    <span>
      {label}<small>"{dollars(outcome.wages)} in wages, {dollars(outcome.unseen)} missed"</small>
    </span>
    <svg viewBox="{lowest} 0 {span} 1" preserveAspectRatio="none" aria-hidden="true">
      <rect
        class.loss={outcome.profit < 0}
        x={min(outcome.profit, 0)}
        width={outcome.profit.abs()}
        height="1"
      />
    </svg>
    <b>{dollars(outcome.profit)}</b>
  </li>
}

pub view YearAccounts(review: Review) {
  live accounts = review.accounts

  <section class="sheet">
    <h3>"The year's accounts"</h3>
    <dl class="accounts">
      <Sum label="Sales" amount={@accounts.sales}/>
      <Sum label="Stock bought" amount={-@accounts.purchases}/>
      <Sum label="Change in stock on the shelves" amount={review.stock_change}/>
      <Sum label="Counting wages" amount={-@accounts.wages}/>
      if review.has_desk {
        <Sum label="Forfeits to builders" amount={-@accounts.forfeits}/>
      }
      <Sum label="Storage" amount={-@accounts.storage}/>
      <Sum label="Rent" amount={-@accounts.rent}/>
      <Sum class="total" label="Profit" amount={review.outcome.profit}/>
      <Sum label="Invested in the shop" amount={@accounts.investment}/>
      <Sum label="Cash in hand" amount={@accounts.cash()}/>
    </dl>
  </section>
}

view Sum(label: Str, amount: Int, ...div) {
  <div ...><dt>{label}</dt><dd>{dollars(amount)}</dd></div>
}
