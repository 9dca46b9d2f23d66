# The Computer Says Twelve

A shop game in HTML and SVG. You run a hardware store for five years, and its computer orders from
stock records that slowly drift from the truth. The records show twelve hinges and the shelf is
empty, so nothing sells and nothing is reordered. You see only the books, unless you pay someone to
look.

It's written in Stet, whose pages are experimental. It has only been tried in Chromium.

    stet run --watch    # serves it at http://127.0.0.1:8080, with Node 22.15 or later
    stet test           # some of the tests need Chromium
    stet prove
    stet release        # writes the site to site/dist

## How to play

- Press **Trade** to let the days pass. A line that goes quiet may have an empty shelf.
- Pick a bay to set its **reorder level** and **counting round**, to **count** it now, or to **hunt**
  for its lost boxes.
- Grow by stocking free bays, buying scanners and taking over next door.
- Each year ends with a **replay** of the real shelves beside the recorded ones. It prices the sales
  that you missed, traces any day's difference to its mistakes, and runs the year again with each
  counting round, to show whether yours was worth the wages.

Your score is the cash and real stock that you leave with. The game is saved in the browser.

## The rules that it keeps

These are proved, in site/src/rules. A proof says nothing about a call that panics, as one would if
a number outgrew 64 bits.

| Rule | What's proved | Where |
|-|-|-|
| Orders use recorded stock. | The ordering rule orders exactly when the record plus what's on order is at or below the reorder level, and orders the fewest boxes that lift it above. Any other shelf behind the same record gets the same order. | line.stet |
| Customers buy only real stock. | A sale is the lesser of what's wanted and what's on the shelf. A shelf never goes below zero, and nobody is turned away from one that has goods. | stock.stet, trade.stet |
| Every difference adds up. | The record minus the shelf always equals the sum of the mistakes logged since the last count. So it does in the figures kept for each count slip and each day of the replay. | stock.stet |
| Counting moves no goods. | A count sets the record to the shelf, keeps the mistakes that it settled and costs its wage. No line's goods change. | stock.stet, shop.stet |
| Goods are conserved. | What's on the shelf or misplaced equals the running total of arrivals less that of departures. A hunt adds to the shelf just what was misplaced. | stock.stet, decisions.stet |

These are only tested:

- That a day applies those rules to every line, and logs each mistake under the right cause.
- That the books give nothing away about the shelf until someone pays to look.
- The rounds, the scanners, the alarm, the other prices and the accounts.
- The price of the missed sales, and the reruns of a year.
- Saving, reloading and playing in two tabs.
- What the page shows. Page tests read back its main figures, shelves, charts and lists.

## Choices that the brief left open

- A sale is *missed unseen* if the shelf was bare while the record was above zero, and is priced at
  what the customer would have paid. Sales missed while the record showed none are listed apart.
- A count looks only at the shelf, so it writes a misplaced box off. The box stays in the building
  until a hunt finds it, or someone shelves it without telling the computer, which is a new mistake.
- The replay doesn't correct the records. A record can go below zero.
- Every game opens with the title's story: for 60 days, or until they're counted, each box of hinges
  is misplaced, even with a scanner.
- Orders, wages and bills can overdraw the shop, and investments can't. There's no bankruptcy.
- A rerun has the same customers, and repeats your investments even if it would be short of cash.
  The silence alarm still makes its counts there.
- A bay draws at most 36 items, and its figure gives the whole number.
- A save is the seed and your moves, so changing the rules or the prices changes a saved game. If
  two tabs are open, the one that moved last has the game and the other pauses.

## The code

site/src/rules has the game, with no vars or views. site/src/play.stet holds the game in progress,
and gives the views in site/src/views only the books until the year is over.

The page uses Stet's look, icons, data table, dialogs, tabs, toasts, tooltips and shortcuts. It leaves
out menus and the combobox, since its only lists to pick from are five plain choices, and the range
slider, since each slider has one thumb. Nothing is put in order or zoomed, so it has no use for
sortable or zoomable. Stet has no part for charts here, so those are drawn by hand.
