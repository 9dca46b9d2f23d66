// The first screen.
import ../play
import ../rules/accounts { dollars }
import ../rules/calendar { years_in_lease }
import ../rules/shop { starting_cash }
import ./shelf { BayTitle, Shelf }
import ./storefront { Storefront }

pub view Welcome() {
  <main class="welcome">
    <Storefront/>
    <h1>"The Computer Says Twelve"</h1>
    <p>
      "You have a hardware store, {dollars(starting_cash)} and a {years_in_lease}-year lease. "
      "The computer does the ordering, and its records are slowly going wrong. "
      "You see only the books, unless you pay someone to look."
    </p>
    <div class="pair">
      <figure>
        <div class="screen">
          <BayTitle product={:hinges} figure="12"/><Shelf product={:hinges} units={12}/>
        </div>
        <figcaption>"So nothing gets reordered."</figcaption>
      </figure>
      <figure>
        <div class="real">
          <BayTitle product={:hinges} figure="0"/><Shelf product={:hinges} units={0} believed={12}/>
        </div>
        <figcaption>"So nothing sells."</figcaption>
      </figure>
    </div>
    if play.is_save_unreadable {
      <p class="alert warning">"Your saved game couldn't be read, so this will be a new one."</p>
    }
    <button class="primary" on.click={play.start()}>"Take the keys"</button>
  </main>
}
