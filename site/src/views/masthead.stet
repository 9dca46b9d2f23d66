// The bar along the top, with the instructions and a way to start again.
import icons { Icon }
import widgets/dialog
import widgets/shortcuts
import ../clock
import ../keys
import ../play
import ../questions
import ../rules/accounts { dollars }
import ../rules/calendar { years_in_lease }
import ../rules/shop { storage_percent, weekly_rent_per_bay }

action offer_new_game() {
  skip if running

  if await questions.confirm(
    "Start a new game?",
    detail: "This shop will be lost.",
    accept: "Start over",
    is_destructive: true,
  ) {
    play.start_over()
  }
}

pub view Masthead() {
  var shows_help = false

  fn show_help() {
    clock.pause()
    @shows_help = true
  }

  <header class="masthead" id="top">
    <h1>"The Computer Says Twelve"</h1>
    <button class="ghost" aria-label="How to play" on.click={show_help()}>
      <Icon name={icons.book_open}/><span class="wide-only">"How to play"</span>
    </button>
    <button class="ghost" aria-label="New game" on.click={offer_new_game()}>
      <Icon name={icons.rotate_ccw}/><span class="wide-only">"New game"</span>
    </button>
  </header>
  if @shows_help { <Help on.close={@shows_help = false}/> }
}

view Help(on.close) {
  <dialog.Dialog class="help" aria-label="How to play" on.close={on.close()}>
    <h2 tabindex="-1" autofocus>"How to play"</h2>
    <p>"Leave after {years_in_lease} years with as much cash and real stock as you can."</p>
    <ul>
      <li>
        <b>"The computer orders from its records. "</b>
        "Each evening, if the record plus what's on order is at or below the reorder level, it orders by the dozen."
      </li>
      <li>
        <b>"Customers buy from the shelf. "</b>"If it's bare they leave, and nobody tells you."
      </li>
      <li>
        <b>"A count corrects the record, "</b>
        "and lists the mistakes that put it wrong. It moves no goods. A hunt also brings back lost boxes."
      </li>
      <li>
        <b>"Each week you pay "</b>
        "{dollars(weekly_rent_per_bay)} a bay in rent, and {storage_percent}% of the recorded stock's cost for storage."
      </li>
      <li>
        <b>"With the builders' desk, "</b>
        "a builder calls every four weeks. He wants a large lot within a week, at one and a half times the shelf price. Promise or decline, and count first if you like. No day passes until you answer."
      </li>
      <li>
        <b>"A promise is kept from the shelf. "</b>
        "The computer orders for it, but nothing is set aside. He comes after that day's deliveries, and if the whole lot isn't there, he takes none and you pay him his price."
      </li>
      <li>
        <b>"Undo takes back a purchase, "</b>
        "whether it's a new line, equipment or next door, until you make another decision or a day passes. Counts, hunts and dropped lines are final, since they show you the shelf."
      </li>
      <li><b>"Each year ends with a replay "</b>"of what was really on the shelves."</li>
    </ul>
    <shortcuts.Sheet commands={keys.commands}/>
    <button class="primary" on.click={on.close()}>"Back to the shop"</button>
  </dialog.Dialog>
}
