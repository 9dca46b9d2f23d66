// Marge has worked here for thirty years, and teaches the game by her remarks.
import ../play
import ../rules/accounts { dollars }
import ../rules/advice { Advice, advice_on }
import ../rules/books { Books }
import ../rules/products { Product, twin_of }

const small_talk = [
  "The computer has never once walked down aisle two.",
  "A high reorder level forgives a wrong record, but you pay storage on every spare.",
  "Nobody complains about an empty shelf. They just go across town.",
  "A scanner prevents mistakes. It doesn't mend the ones you've already got.",
  "Count the things that go missing often. The hammers can mostly look after themselves.",
  "Raise a seasonal line's level before the rush, and lower it after.",
  "A count writes a lost box off. It takes a hunt to get it back.",
]

fn remark(advice: Advice, books: Books) -> Text {
  match advice {
    :welcome => "The computer does the ordering, and it believes every word on that screen. Stock a free bay if you like, then press Trade."
    :let_a_builder_down(product) =>
      "{product.label}: we hadn't enough on the shelf for the builder. Shall I go and look?"
    :too_quiet(product, days, recorded) => {
      figure = if recorded == 12 { "twelve" } else { "{recorded}" }

      // With a promise to allow for, it may well order.
      worry = if books.promise(product) is none {
        "so it won't order any"
      } else {
        "and a builder is counting on it"
      }

      "{product.label}: not one sold in {days} days. The computer says {figure}, {worry}. Shall I go and look?"
    }
    :needs_a_round(product, recorded, found) => "{product.label}: the computer said {recorded}, and I found {found}. It'll drift again. Set a counting round, and I'll look without being asked."
    :below_zero(product) => {
      guess = if twin_of(product) is some(twin) and books.sells(twin) {
        "Someone may be ringing up the wrong thing."
      } else {
        "A count would tell us why."
      }

      "It says we have less than no {product.label}. {guess}"
    }
    :overdrawn => "We're overdrawn. The bank will cover orders and wages, but nothing new."
    :free_bay => "We pay rent on an empty bay, same as a full one."
    :nothing => small_talk[books.day / 42 % small_talk.size]
  }
}

pub view Marge() {
  live advice = advice_on(play.books)

  <aside class="marge" aria-label="Marge's advice">
    <Face/>
    <p><b>"Marge "</b><span id="remark">{remark(@advice, play.books)}</span></p>
    if @advice is :too_quiet(product, _, _) | :let_a_builder_down(product) {
      <button on.click={play.pick_and_count(product)}>
        "Go and look · {dollars(product.wage)}"
      </button>
    }
  </aside>
}

view Face() {
  <svg viewBox="0 0 48 48" aria-hidden="true">
    <path d="M6 48a18 15 0 0 1 36 0z" fill="#b23a26"/>
    <path d="M15 35h3v5h12v-5h3v13h-18z" fill="#1f4436"/>
    <circle cx="24" cy="7" r="5" fill="#8f8d8a"/>
    <circle cx="24" cy="20" r="12" fill="#aeaba6"/>
    <path d="M14 20q7-1 10-6q3 5 10 6v4a10 10 0 0 1-20 0z" fill="#ecbf9a"/>
    <g fill="none" stroke="#33281e" stroke-linecap="round">
      <circle cx="19.5" cy="23" r="3.4"/>
      <circle cx="28.5" cy="23" r="3.4"/>
      <path d="M23 23h2M19.5 22.6v.8M28.5 22.6v.8M21.5 30q3 1 5.5-1"/>
    </g>
  </svg>
}
