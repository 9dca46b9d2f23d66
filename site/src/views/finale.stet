// The end of the lease.
import ../play
import ../rules/accounts { dollars }
import ../rules/review { Review }
import ./storefront { Storefront }

table Rank    | least_worth: Int | title: Str {
  museum      | 0                | "A museum of empty shelves"
  getting_by  | 20_000           | "Worth a try on the way home"
  reliable    | 70_000           | "They usually have it"
  institution | 120_000          | "A Main Street institution"
  legend      | 170_000          | "When it says twelve, there are twelve"
}

fn rank_of(worth: Int) -> Rank {
  Rank.all.last_where(rank => worth >= rank.least_worth) else :museum
}

expect [-5, 19_999, 20_000, 170_000].map(rank_of) == [:museum, :museum, :getting_by, :legend]

pub view FinalRank(review: Review) {
  live rank = rank_of(review.worth)

  <section class="final-rank">
    <p>"The lease is up. What the town says about your store:"</p>
    <h2 tabindex="-1" autofocus>"“{@rank.title}”"</h2>
    <p>
      "You leave with " <b id="worth">{dollars(review.worth)}</b> " in cash and real stock."
      if Rank.all.get(Int(@rank) + 1) is some(next) {
        " They'd say better of you at {dollars(next.least_worth)}."
      }
    </p>
  </section>
}

pub view Finale(review: Review) {
  live widest = max(review.years.map(year => year.sales + year.unseen).max() else 0, 1)

  <section class="sheet finale">
    <Storefront/>
    <ol>
      for i, year in review.years key i {
        <li>
          <b>"Year {i + 1}"</b>
          <svg viewBox="0 0 {@widest} 1" preserveAspectRatio="none" aria-hidden="true">
            <rect class="sold" width={year.sales} height="1"/>
            <rect class="unseen" x={year.sales} width={year.unseen} height="1"/>
          </svg>
          <span>"{dollars(year.sales)} sold, " <em>"{dollars(year.unseen)} missed"</em></span>
        </li>
      }
    </ol>
    <button class="primary" on.click={play.start_over()}>"Play again"</button>
  </section>
}
