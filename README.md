# The Computer Says Twelve

A shop game in HTML and SVG. You run a hardware store for five years, and its computer orders from
stock records that slowly drift from the truth. The records show twelve hinges and the shelf is
empty, so nothing sells and nothing is reordered. You see only the books, unless you pay someone to
look.

It's written in Stet, whose pages are experimental. It has only been tried in Chromium.

    stet run --watch    # serves it at http://127.0.0.1:8080, with Node 22.15 or later
    stet test           # some of the tests need Chromium
    stet prove
    stet release        # writes the site to site/dist

## How to play

- Press **Trade** to let the days pass. A line that goes quiet may have an empty shelf.
- Pick a bay to set its **reorder level** and **counting round**, to **count** it now, or to **hunt**
  for its lost boxes.
- Grow by stocking free bays, buying scanners and taking over next door. **Undo** takes any of those
  back, until you make another decision or a day passes.
- Buy the **builders' desk**, and a builder calls every four weeks for a large lot. **Promise** it
  only if you believe the record, since a shelf that's one short costs you his whole price.
- Each year ends with a **replay** of the real shelves beside the recorded ones. It prices the sales
  that you missed, traces any day's difference to its mistakes, and runs the year again with each
  counting round, to show whether yours was worth the wages.

Your score is the cash and real stock that you leave with. The game is saved in the browser.

## The rules that it keeps

### Set by the owner

- **The silence alarm counts a line on the morning after six silent days in a row,** and at no other
  time. A day is silent if the line was on sale, rang up no sale, wasn't counted, and closed with its
  record above zero. Silent days run across a new year, and include those before the alarm was
  bought. Whether it counts depends only on what's in the books.
- **A line's quiet days** are the days that it has traded since its last sale, or since it was last
  stocked if that's later. Marge goes by the same figure.
- **Marge is never sure why a record is below zero.** She says that someone may be ringing up the wrong
  thing if that line's look-alike is on sale now, and otherwise that a count would tell us why.
- **The delivery scanner ends the opening story,** as counting the hinges does, and no other
  equipment ends it. From then on hinges have their ordinary odds. A box that's already lost stays
  lost.
- **A tab's clock stops when it's hidden,** and stays stopped until Trade is pressed. Hiding or
  showing a tab that wasn't keeping time doesn't stop the one that is.
- **A saved game comes back exactly as it was left, or the page says that it may not have.** A save
  is the seed, the moves and the number of the rules that it was played by. One from any other rules,
  or with no number, is played again under the present ones, behind a notice that the figures may
  differ. That says how many decisions could no longer be made, if any, and offers to carry on or to
  start a new game. Until one is chosen, in any tab, the stored save is untouched and no day passes.
- **A rerun keeps each investment on its own day,** even if it's short of cash, since reruns compare
  ways of counting. The verdict's small print says so.
- **Year 5's review opens with the final rank.**

### Builders, also set by the owner

- **Every promise is settled exactly once, on its day.** Either the whole lot leaves the real shelf
  and you're paid, or no goods move and you pay the forfeit.
- **Until the year ends, a builder tells you nothing about the shelf** except whether your promise
  was kept.
- **Calls.** The builders' desk costs $2,000. Each four-week period has one morning, in its second or
  third week, when a builder calls, if the day before closed with the desk installed and something on
  sale. He wants 10 to 24 of one of those lines, 1 to 7 days later, for one and a half times their
  shelf price, rounded down. The morning, line, amount and delay are drawn evenly, and depend only on
  the seed and those lines.
- **No day passes while a builder waits for your answer.** A call stops the clock and cuts "+1 week"
  short. Trade and "+1 week" are then greyed out, and their keys do nothing, but the rest of the shop
  can still be used.
- **Answers.** Promising, declining or dropping his line frees the day, and doesn't start the clock.
  An answer is final, and dropping the line declines. In a save, a call that was left unanswered on an
  earlier day stays declined.
- **Until he comes,** each evening's order is worked out as if the promised goods were off the record.
  The record doesn't change, nothing is set aside, and the line can't be dropped.
- **He comes** after that day's counts, deliveries and mishaps, and before the other customers. If the
  shelf holds the lot, he takes it and pays, and it's rung up as that line and never its look-alike.
  Otherwise you forfeit his price, on the overdraft if need be, the clock stops, and Marge offers a
  count. The record isn't corrected, and that evening's order no longer allows for him.
- **At the year's end,** his payment is a sale, and forfeits have their own row and come off the
  profit. A broken promise is a missed sale at his price: unseen if the record covered the lot when he
  came, and otherwise sold out. A declined call isn't one. The review lists the calls, and picking a
  promise takes the replay to its line and day.
- **A rerun** has the same calls and answers, and its own shelves settle each promise.

### Undo, also set by the owner

- **After an Undo, the game plays, saves and is reviewed just as if that decision had never been
  made.** The money comes back in full. If the decision before it could be undone then, it can be now.
  There's no redo.
- **It's offered for** stocking a bay, buying equipment and taking over next door, by a button that
  names the decision and the sum. A decision that cost nothing has none, and nor has anything that a
  passing day charges.
- **A count, a hunt and a dropped line are final.** Each shows the real shelf, so a refund would make
  looking free.
- **The offer lasts** until another decision is made or a day passes. It survives a reload, and shows
  in every tab. Behind the notice of other rules, nothing can be undone.
- **Buying equipment or taking over next door stops the clock.**
- **Undo stays in sight** however the page is scrolled, and its coming and going puts no other button
  under a finger.

### Slips of the hand, also set by the owner

- **A swipe that scrolls the page changes nothing else,** wherever it begins. A slider is set by a tap,
  a drag along it, the mouse or the arrow keys.
- **For one second after a call comes, the card's three buttons are greyed out,** in every open tab. A
  press that begins then does nothing, however long it's held. That's the limit: the page can't know
  what you meant, so a stray press after that second still answers him.
- **The keys that How to play lists never change a reorder level or a counting round.** While a closed
  list has the focus, W, P and C do just what they do elsewhere on the shop floor, and the arrow keys
  choose a round. An open list is the browser's own, and the page hears none of its keys, so there W
  still picks "Weekly".
- **"Drop it" does only what its question said, to the shop that it asked about.** Once another tab
  changes the game in any way, the question closes, as if you'd chosen "Keep it".

### Proved

The rules below are proved of the code that passes a day, makes a decision and undoes one, for every
product. Most are written out in site/src/rules/promises.stet. Loading a save and following another
tab go through that same code.

These gaps apply to every rule:

- **Your cash is only partly proved.** Each sale, bill and forfeit is proved to be entered in the
  year's accounts. That sales, rent, storage and forfeits then reach your cash is only tested, and so
  are the profit and the final score.
- **The game's figures are taken as given:** prices, wages, rent, storage, delivery times, and the
  cash, stock and levels that you start with.
- **What the page shows, and which decision a button makes, are only tested.** So is that a save
  brings back the same game.
- **A proof says nothing about a step that stops with an error,** as one would if a number outgrew
  64 bits.

| Rule | What's proved | What else is only tested |
|-|-|-|
| Orders use recorded stock. | Each evening, each line on sale orders the fewest boxes that lift it above its reorder level. That goes by its record, plus what's on order, less what's promised to a builder. The shelf makes no difference. | |
| Customers buy only real stock. | Every customer is served or missed, and each sale comes off the shelf. A shelf never goes below zero, and nobody but a builder is turned away from one that has goods. A miss is logged as unseen if the record showed stock, and otherwise as sold out. | How many customers come, and how the review prices the misses. |
| Every difference adds up. | The record minus the shelf always equals the sum of the mistakes logged since the last count. Each count, and the end of each day, is written down with the true record, shelf and mistakes. | Which mistakes happen, and how often. That the replay picks the right day. |
| A mix-up has two halves. | When a sale is rung up as its look-alike, both lines log it that day. Nothing is mixed up unless both are on sale. | Which products look alike. |
| Counting moves no goods. | Every count, whether by hand, on a round or for the alarm, sets the record to the shelf, lists the mistakes that it settled and costs its wage. No goods change. | Which days a round falls on, and that the alarm waits for six silent ones. |
| Nothing moves without a cause. | Goods move only by a delivery, a sale, a logged mistake, a hunt or dropping a line. A record moves only by a delivery, the till, a count, a hunt or dropping a line. A hunt is paid for, and shelves just what was misplaced. A new year moves nothing. | |
| You see only the books. | The books, what you may do, what it costs and when a line is counted depend only on what you already know. That's the records, orders, till totals, accounts, settings, paid looks, and builders' calls and how they ended. There's no review until the year is over. | That the page shows nothing else of a shelf. |
| The money gives nothing away. | A day's takings are what the till rang up, with a builder's lot at his own price. You pay for the boxes that were due, and for storage of what's on the records. Apart from rent, wages and a forfeit, a day enters nothing else in the accounts. | |
| A decision does what it says, at its price. | One that's allowed takes its price from the cash, and changes no level, round, line, equipment or bays but those that it names. No day changes those. Dropping a line gives back half of what its shelf cost. A decision that isn't allowed changes nothing. | Which decisions are allowed, and which price each has. |
| Every promise is settled once, on its day. | The builder comes on that day and no other, after the counts, deliveries and mishaps and before the customers. If the shelf holds the lot, all of it leaves, and is rung up as that line at his price. Otherwise none leaves, and the forfeit is charged. The record and shelf that he met are written down truly. No promise is lost to a dropped line, a later call or the year's end. | That a forfeit stops the clock, and how the review prices and lists a promise. |
| Builders call by the rules. | With a desk and something on sale, there's one call in each four weeks, in the second or third. It's for 10 to 24 of a line on sale, 1 to 7 days later. Only a waiting call can be answered, and an answer is final. Dropping its line declines it, and so does a save that went on without answering. | That the draws are even, and depend only on the seed and the lines. |
| No day passes while a builder waits. | Trading changes nothing while a call is waiting, and stops at one that comes on the way. Loading a save or following another tab plays whatever days were saved. | That the clock stays stopped after you answer. |
| Undo is exact. | A new line, equipment or next door can be undone straight afterward. That brings back the very game that there was before, with any Undo that it had, and refunds just what was paid. Any other decision, or a passing day, ends the offer. | That a reload or a second tab has the same offer, and that there's none behind the notice of other rules. |
| Undo buys no free look. | Nothing that can be undone has counted, hunted or dropped a line, or moved a record or any goods. | |

### Only tested

These are tested, as well as what's named above. The tests too take most of the catalog's figures and
starting levels as given.

- **Whole games.** rules/lease.tests plays five years of random decisions beside a plain model. After
  each day and decision it compares the books, and every product's record, shelf, lost boxes and log.
  The model keeps its own list of silent days for the alarm, and settles its own promises. The test
  also checks each year's review, with the price of the missed sales, and that five years of slips
  that are undone end in the same game as none.
- **The luck,** which the model takes on trust: the customers, the seasons, the scanners, the
  opening story and the odds of each mistake.
- **The reruns** of a year.
- **A game without the desk** plays as it did before there were builders, going by the pinned saves.
- **Marge's suspicions,** which are compared with a daily tally through drawn games, and her guess
  at a record below zero, for every line in drawn shops.
- **Saving,** reloading, playing in two tabs and hiding one, and the notice of other rules. The figures
  of six saves are pinned. One of them is from the first release, and two have builders.
- **What the page shows.** Page tests read back its main figures, shelves, charts and lists, and each
  kind of mistake in the replay, and that a control takes the sum that it names.
  views/shop_floor.tests opens pairs of games that have the same books and different shelves, and
  expects the same text, prices, buttons and number of items drawn. It does so after a kept promise
  and a broken one too.
- **That a purchase stops the clock,** and that a second tap on it, or on the last Undo, buys and undoes
  nothing. That's tried at three sizes of window.
- **That scrolling changes nothing.** scrolling.tests swipes from every control of the shop floor and
  the review, with an emulated finger, and turns the wheel over each kind of setting. No test can
  leave the page gliding, so a touch that stops it has only been tried by hand, also emulated.
- **A call's first second,** with a finger and a mouse, on each of the card's buttons.
- **The keys,** with the focus in each kind of list, the slider and a typed level.
- **That a question closes** when another tab changes the game.

### Checked as it runs

A mistake can't move goods that aren't there, a line can't be opened twice, and a day can't pass
once the year is over. Nor can a rerun answer a call that isn't waiting, or drop a promised line.
Each of these is a `require`, which panics if it's broken. A save's day and
reorder levels are checked as it's read. If a save can't be read, as when later rules have added a
kind of decision, the first screen says so and offers a new game.

## Choices that the brief left open

- A sale is *missed unseen* if the shelf was bare while the record was above zero, and is priced at
  what the customer would have paid. Sales missed while the record showed none are listed apart.
  That's the record after the line's own sales are rung up, and before its look-alike's are.
- A count looks only at the shelf, so it writes a misplaced box off. The box stays in the building
  until a hunt finds it, or someone shelves it without telling the computer, which is a new mistake.
- Marge suspects a line once six customers should have come since its last sale or count, on days
  when its record showed stock.
- A line is counted at most once a day, so a count by hand takes the place of that morning's round
  or alarm.
- The replay doesn't correct the records. A record can go below zero.
- Every game opens with the title's story: for up to 60 days, each box of hinges is misplaced.
- Orders, wages and bills can overdraw the shop, and investments can't. There's no bankruptcy.
- A rerun has the same customers, and the silence alarm still makes its counts there.
- Only a decision that's carried out ends the offer of Undo, so C on a line that has been counted
  doesn't. Nor do Trade and a quick Pause. Undo neither starts nor stops its own tab's clock.
- Undo has a place of its own in the clock's bar, which is kept while it's empty. The catalog opens
  below that place.
- Marge offers a count on the morning after a forfeit, and on no later one. After Dec 30, that's the
  new year's first.
- A call that's already waiting when the page loads can be answered at once.
- A builder's card gives the catalog's weekly demand and season, as the clipboard does.
- The review speaks of builders and forfeits only if the shop has the desk. Its list gives the record
  and shelf as he found them, and the replay shows them at that day's close.
- A tap sets a slider as the finger lifts. A touch that stops a gliding page isn't a tap.
- "Start a new game?" closes when another tab changes the game, as "Stop selling…?" does.
- A bay draws at most 36 items, and its figure gives the whole number.
- If two tabs are open, the one that last made a move, or started or stopped the clock, has the game,
  and the other pauses. If both save within a few milliseconds, one's move may be lost.

## The code

site/src/rules has the game, with no vars or views. site/src/play.stet holds the game in progress,
and until the year is over, gives the views in site/src/views only the books, whether each
decision is allowed and what it costs, and what Undo would give back.

The page uses Stet's look, icons, data table, dialogs, tabs, toasts, tooltips and shortcuts. It leaves
out menus and the combobox, since its only lists to pick from are five plain choices, and the range
slider, since each slider has one thumb. Nothing is put in order or zoomed, so it has no use for
sortable or zoomable. Undo isn't a toast's button, since a toast floats over other buttons, and would
uncover one as it went. Stet has no part for charts here, so those are drawn by hand.

### When you change the rules

Mark the rules as changed whenever the same seed and moves could give other cash, records, shelves
or counts, or allow other decisions. That includes a price, the odds, the order in which dice are
thrown, and adding or moving a product. Wording, looks and Marge's advice need no mark, and nor does
something that no earlier save could have bought, such as the builders' desk.

1. Add one to `present_rules` in site/src/rules/game.stet. Never use a number twice, and don't keep
   the old rules for old saves.
2. Run `stet test site/src/rules/pinned.tests`, and add the figures that it prints to its tables, as
   rows for the new number. Leave the earlier rows as they are.
3. Correct any other test that gives a save's figures.

That test fails when its four five-year saves play differently and the number hasn't changed. It
can't notice a change that none of them meets, so mark one even if the test still passes.
