// The screen that ends each year.
import ../play
import ../rules/accounts { dollars }
import ../rules/calendar { years_in_lease }
import ../rules/review { Review }
import ./finale { FinalRank, Finale }
import ./line_results { LineResults }
import ./replay { Replay }
import ./storefront { Storefront }
import ./verdict { Verdict, YearAccounts }

pub view YearEnd(review: Review) {
  live is_last = review.year == years_in_lease

  <main class="floor">
    if @is_last { <FinalRank review={review}/> }
    <header class="headline">
      <p>"December 31, year {review.year}. The doors are locked, and the tape is rewound."</p>
      <h2 tabindex="-1" autofocus={not @is_last}>
        "You sold {dollars(review.outcome.sales)}. "
        if review.outcome.unseen > 0 {
          <em>"Another {dollars(review.outcome.unseen)} walked out"</em>
          " while the computer said it was in stock."
        } else {
          "Nobody was turned away from stock that was on the books."
        }
      </h2>
    </header>
    <Replay review={review}/>
    <div class="desk"><Verdict review={review}/><YearAccounts review={review}/></div>
    <LineResults lines={review.lines}/>
    if play.can(:next_year) {
      <footer class="onward">
        <Storefront/>
        <p>"The replay doesn't correct the books. Only a count does."</p>
        <button class="primary" on.click={play.decide(:next_year)}>
          "Open year {review.year + 1}"
        </button>
      </footer>
    } else {
      <Finale review={review}/>
    }
  </main>
}
