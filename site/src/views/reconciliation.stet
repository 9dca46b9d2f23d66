// The sum that leads from the computer's figure to the shelf's, one mistake at a time.
import ../rules/calendar { date_seen_from }
import ../rules/mistakes { Mistake, gap }
import ../rules/products { Product, twin_of }
import ../rules/stock { Audit }

const hiding_places = [
  "behind the boiler", "under the stairs", "propping a door", "under the cat", "in the yard",
]

fn describe(product: Product, mistake: Mistake) -> Text {
  twin = twin_of(product)?.label else "something else"
  match mistake.cause {
    :misplaced => "Box left {hiding_places[mistake.day % hiding_places.size]}"
    :short_delivery => "Box came short"
    :stolen => "Pocketed"
    :broken => "Broken and swept up"
    :rung_as_twin => "Sold, but rung up as {twin}"
    :rung_for_twin => "{twin} rung up as these"
    :turned_up => "Lost box quietly shelved"
  }
}

fn signed(number: Int) -> Text {
  if number < 0 { "−{-number}" } else { "+{number}" }
}

pub view Reconciliation(product: Product, audit: Audit) {
  <div class="reconciliation">
    <p class="said"><span>"The computer said"</span><b>"{audit.recorded}"</b></p>
    <ol tabindex="0" aria-label="Mistakes">
      for i, mistake in audit.mistakes key i {
        <li>
          <time>{date_seen_from(mistake.day, audit.day)}</time>
          <span>{describe(product, mistake)}</span>
          <b>{signed(-gap(mistake))}</b>
        </li>
      }
      if audit.mistakes.is_empty() { <li class="muted">"No mistakes to account for."</li> }
    </ol>
    <p class="found"><span>"On the shelf"</span><b>"{audit.shelf}"</b></p>
  </div>
}
