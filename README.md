# The Computer Says Twelve

This is a shop game about deciding when counting is worth the wages. You run a hardware store for
five years, and its computer orders from stock records that slowly drift from the truth. The records
show twelve hinges and the shelf is empty, so nothing sells and nothing is reordered. You see only
the books, unless you pay someone to look. Your score is the cash and real stock that you leave with.

## Start it and play

The game is a web page of HTML and SVG, written in Stet. With Stet and Node 22.15 or later, run this
in the project's folder, and open http://127.0.0.1:8080.

    stet run --watch

Each new game has its own luck, but they all open with the story in the title:

1. Press **Take the keys**, and then press **+1 week** eight times. It's Feb 26, and the computer
   says that you have 12 hinges, though they've stopped selling.
2. Press **Count · $20** on the clipboard. The slip says that there are 0 on the shelf, because a box
   was booked in and then mislaid.
3. Press **Hunt lost boxes · $30**. The hunt finds all 12 and puts them on the shelf.
4. Set **Counting round** to **Every 4 weeks**, so that the hinges are counted without your asking,
   and press **Trade** to let the days pass.

From there, pick a bay to set its reorder level and round, and watch for lines that go quiet. Marge,
who works in the shop, tells you what she notices. Grow by stocking free bays, buying equipment and
taking over next door. Each year ends with a replay of the real shelves beside the recorded ones,
which prices the sales that you never knew you missed. The game is saved in the browser as you play.

## What's proved, and what's only tested

The proofs are about the code that passes a day, makes a decision and undoes one, and they hold for
every product. Loading a save and following another tab go through that same code. Most of what's
proved is written out in site/src/rules/proved_rules.stet. [The rules](#the-rules) are given in full
below.

| Subject | What's proved | What's only tested |
|-|-|-|
| Orders | Each evening's order follows its rule, and the shelf makes no difference to it. | |
| Customers | Each one is served from the real shelf or is missed, and each miss is logged as the right kind. | Tests check how many come, and how the review prices the misses. |
| Mistakes | They add up to every difference between a record and its shelf, and a mix-up has both its halves. Goods and records move only for the causes that the rules list. Each count and each day's close is written down truly. | Tests check which mistakes happen and how often, and which products look alike. |
| Counts and hunts | Every count corrects the record, costs its wage and moves no goods. A hunt is paid for, and shelves just what was misplaced. | Tests check which days a round falls on, and that the alarm waits for six silent ones. |
| What you can see | The books, what you may do, what it costs and when a line is counted depend only on what you already know. There's no review until the year is over. | Tests check that the page shows nothing else of a shelf. |
| Money | A day enters just what the rules list in the year's accounts. An allowed decision takes its price from the cash and changes no choice but the one that it names, and any other changes nothing. | Tests check which decisions are allowed and at what price, and that sales, rent, storage and forfeits reach your cash. They also check the profit and the score. |
| Builders | Calls come when and as the rules say, trading stops at one and waits, and an answer is final. Every promise is settled once, on its day, and what the builder met is written down truly. | Tests check that calls are drawn evenly and from just the seed and the lines, that a forfeit stops the clock, and that an answer doesn't start it. |
| Undo | It's offered after just the purchases, and until the next decision or day. It brings back the very game that there was, refunds just what was paid, and never buys a free look at a shelf. | Tests check the offer after a reload, in a second tab and behind the notice of other rules. |

The proofs take the game's figures as given, such as prices, wages, rent, delivery times and what you
start with, and so do most of the tests. A proof says nothing about a step that stops with an error,
as one would if a number outgrew 64 bits.

**Everything else is only tested.** That's the clock, saving, other tabs, Marge, the review and its
reruns, all that the page shows, and which decision each button, key or touch makes.

- site/src/rules/lease.tests plays five years of random decisions beside a plain model, and compares
  the books, shelves and logs after every step, and each year's review. The model takes the luck on
  trust, so the customers, seasons, odds, scanners and opening story have tests of their own.
- The figures of six saves are pinned. One is from the first release, and two have builders.
- Page tests press the controls and read back the figures, shelves, charts and lists.
  site/src/views/shop_floor.tests opens pairs of games with the same books and different shelves, and
  expects them to look alike.

**A few things are checked as the game runs,** and it panics if one is broken. A mistake can't move
goods that aren't there, a line can't be opened twice, and a day can't pass once the year is over.
Nor can a rerun answer a call that isn't waiting, or drop a promised line.

## The rules

### Orders and customers

- Each evening, each line on sale orders the fewest boxes that lift it above its reorder level. That
  goes by its record, plus what's on order, less what's promised to a builder.
- Customers buy only real stock. A shelf never goes below zero, and nobody but a builder is turned
  away from one that has goods.
- A sale is *missed unseen* if the shelf was bare while the record was above zero, and otherwise it's
  *missed sold out*. That's the record after the line's own sales are rung up, and before its
  look-alike's are. Either is priced at what the customer would have paid.

### Mistakes

- The record minus the shelf always equals the sum of the mistakes logged since the last count. A
  record can go below zero.
- Goods move only by a delivery, a sale, a logged mistake, a hunt or dropping a line. A record moves
  only by a delivery, the till, a count, a hunt or dropping a line. The replay and the new year move
  neither.
- When a sale is rung up as its look-alike, both lines log it that day. Nothing is mixed up unless
  both are on sale.
- Every game opens with the title's story, in which each box of hinges is misplaced. Hinges get their
  ordinary odds after 60 days, or sooner if you count them or buy the delivery scanner. No other
  equipment ends the story, and a box that's already lost stays lost.

### Counts and hunts

- A count sets the record to the shelf, lists the mistakes that it settled and costs its wage. It
  moves no goods.
- A count looks only at the shelf, so it writes a misplaced box off. The box stays in the building
  until a hunt finds it, or someone shelves it without telling the computer, which is a new mistake.
- A line is counted at most once a day, so a count by hand takes the place of that morning's round or
  alarm.
- The silence alarm counts a line on the morning after six silent days in a row, and at no other
  time. A day is silent if the line was on sale, rang up no sale, wasn't counted, and closed with its
  record above zero. Silent days run across a new year, and include those before the alarm was bought.

### What you can see

- Until the year ends, you see only the books. Those are the records, orders, till totals, accounts,
  settings and paid looks, and each builder's call and whether you kept your promise.
- A line's quiet days are the days that it has traded since its last sale, or since it was last
  stocked if that's later. Marge goes by the same figure.
- Marge suspects a line once six customers should have come since its last sale or count, on days
  when its record showed stock.
- Marge is never sure why a record is below zero. She says that someone may be ringing up the wrong
  thing if that line's look-alike is on sale now, and otherwise that a count would tell us why.
- A bay draws at most 36 items, and its figure gives the whole number.

### Money and decisions

- A day's takings are what the till rang up, with a builder's lot at his own price. You pay for the
  boxes that were due, and for storage of what's on the records. A day's only other costs are rent,
  wages and a forfeit.
- A decision takes its price from the cash, and changes no level, round, line, equipment or bays but
  those that it names. No day changes those, and a decision that isn't allowed changes nothing.
- Dropping a line gives back half of what its shelf cost.
- Orders, wages, bills and forfeits can overdraw the shop, and investments can't. There's no
  bankruptcy.

### Builders

- The builders' desk costs $2,000. Each four-week period has one morning, in its second or third
  week, when a builder calls, if the day before closed with the desk installed and something on sale.
- He wants 10 to 24 of one of those lines, 1 to 7 days later, for one and a half times their shelf
  price, rounded down. The morning, line, amount and delay are drawn evenly, and depend only on the
  seed and those lines. His card gives the catalog's weekly demand and season.
- No day passes while he waits. A call stops the clock and cuts "+1 week" short. Trade and "+1 week"
  are then greyed out, and their keys do nothing, but the rest of the shop can still be used.
- For one second after a call comes, the card's three buttons are greyed out in every open tab. A
  press that begins then does nothing, however long it's held. A call that's already waiting when the
  page loads can be answered at once.
- You answer by promising or declining, and dropping his line declines. An answer is final, and frees
  the day without starting the clock. If a save went on past a call without answering, that call
  stays declined.
- A promise sets nothing aside and doesn't change the record, but the line can't be dropped until he
  has come.
- Every promise is settled exactly once, on its day. He comes after that day's counts, deliveries and
  mishaps, and before the other customers. If the shelf holds the whole lot, he takes it and pays,
  and it's rung up as that line and never its look-alike.
- Otherwise no goods move, you forfeit his price, and the clock stops. The record isn't corrected,
  and that evening's order no longer allows for him. Marge offers a count on the next morning and no
  later one, which after Dec 30 is the new year's first.

### Undo

- Undo takes back stocking a bay, buying equipment or taking over next door. Its button names the
  decision and the sum. It takes back no free decision, and nothing that a passing day charges.
- A count, a hunt and a dropped line are final. Each shows the real shelf, so a refund would make
  looking free.
- After an Undo the money is back in full, and the game plays, saves and is reviewed just as if that
  decision had never been made. If the one before it could be undone then, it can be now. There's no
  redo.
- The offer lasts until another decision is carried out or a day passes, so it outlasts C on a line
  that has been counted, or Trade and a quick Pause. It survives a reload, and shows in every tab.
- Undo stays in sight however the page is scrolled, and its coming and going puts no other button
  under a finger. Its place in the clock's bar is kept while it's empty, and the catalog opens below.

### The year's review

- The review traces any day's difference to its mistakes, and lists the two kinds of missed sale
  apart. Year 5's opens with the final rank.
- It reruns the year with each counting round, to show whether yours was worth the wages. A rerun has
  the same customers, calls and answers, and the alarm still makes its counts. Its own shelves settle
  each promise. It keeps each investment on its day even if it's short of cash, since it's there to
  compare ways of counting, and the verdict's small print says so.
- A builder's payment is a sale, and forfeits have their own row and come off the profit. A broken
  promise is a missed sale at his price, which is unseen if the record covered the lot when he came,
  and otherwise sold out. A declined call isn't a missed sale.
- The review lists the calls, with the record and shelf as each builder found them. Picking a promise
  takes the replay to its line, at that day's close. A shop with no desk hears nothing of builders or
  forfeits.

### The clock and other tabs

- Buying equipment or taking over next door stops the clock, and so does opening the catalog, How to
  play or a question. Undo neither starts nor stops its own tab's clock.
- The tab that last made a move, or started or stopped the clock, has the game, and the others pause.
- A tab's clock stops when it's hidden, and stays stopped until Trade is pressed. Hiding or showing a
  tab that wasn't keeping time doesn't stop the one that is.
- An answer does only what its question said, to the shop that it asked about. So once another tab
  changes the game in any way, "Stop selling…?" or "Start a new game?" closes as if you'd said no.

### Saves

- A saved game comes back exactly as it was left, or the page says that it may not have. A save is
  the seed, the day, the moves and the number of the rules that it was played by.
- A save from any other rules, or with no number, is played again under the present ones, behind a
  notice that the figures may differ. That says how many decisions could no longer be made, if any,
  and offers to carry on or to start a new game. Until one is chosen, in any tab, the stored save is
  untouched, no day passes and nothing can be undone.
- A save's day and reorder levels are checked as it's read. If it can't be read, as when later rules
  have added a kind of decision, the first screen says so and offers a new game.

### Keys and touch

- On the shop floor, P trades or pauses, W goes on a week, and C counts the line on the clipboard.
  They do the same while a closed list has the focus, where the arrow keys choose a round. They never
  change a reorder level or a round, except as the known limits say.
- A swipe that scrolls the page changes nothing else, wherever it begins. A slider is set by the
  mouse, the arrow keys, a drag along it, or a tap as the finger lifts. A touch that stops a gliding
  page isn't a tap.
- If a tap puts another control under the finger, a second tap within half a second is ignored.

## Known limits

- Stet's pages are experimental, and this one has only been tried in Chromium, with emulated touch. A
  touch that stops a gliding page has only been tried by hand.
- A second tap that comes after that half second counts, so a slow double tap on Stock can buy what
  was behind the catalog. Two taps on Undo take back two purchases, if there are two.
- A stray press after a call's first second still answers the builder.
- A held key repeats, so holding W can pass months.
- W picks "Weekly" in an open list, since the page hears none of that list's keys.
- "Play again" replaces the finished game without asking.
- Trade's label spills out of its button on a screen that's 320px wide.
- If a save that can't be read arrives while a tab is open, that tab's next move overwrites it without
  a word.
- If two tabs save within a few milliseconds, one's move can be lost. A single click can meet this
  while the other tab is trading.

## The code

    stet test       # some of the tests need Chromium
    stet prove
    stet release    # writes the site to site/dist

| In site/src | What's there |
|-|-|
| rules/ | This is the game itself, with no vars or views. |
| play.stet, saves.stet | These hold the game in progress and save it. Until the year is over, they give the views only the books, whether each decision is allowed and what it costs, and what Undo would give back. |
| clock.stet | This keeps time. A feature that needs to stop the clock calls `clock.pause()`. |
| questions.stet, keys.stet | Every yes-or-no question goes through the first, and the second has the shortcuts. |
| views/ | These draw the page. |

Tests are filed by subject, beside the code that they try. rules/sample_games.tests builds games for
them to start from, and helpers.tests opens those on the page. The spec functions and the model in
rules/model.tests stand apart from the code that they judge, so don't merge them with it or share
helpers between the two.

The page uses Stet's look, icons, data table, dialogs, tabs, toasts, tooltips and shortcuts. It leaves
out menus and the combobox, since its only lists to pick from are five plain choices, and the range
slider, since each slider has one thumb. Nothing is put in order or zoomed, so it has no use for
sortable or zoomable. Undo isn't a toast's button, since a toast floats over other buttons, and would
uncover one as it went. Stet has no part for charts here, so those are drawn by hand.

### When you change the rules

Mark the rules as changed whenever the same seed and moves could give other cash, records, shelves
or counts, or allow other decisions. That includes a price, the odds, the order in which dice are
thrown, and adding or moving a product. Wording, looks and Marge's advice need no mark, and nor does
something that no earlier save could have bought, such as the builders' desk.

1. Add one to `present_rules` in site/src/rules/game.stet. Never use a number twice, and don't keep
   the old rules for old saves.
2. Run `stet test site/src/rules/pinned.tests`, and add the figures that it prints to its tables, as
   rows for the new number. Leave the earlier rows as they are.
3. Correct any other test that gives a save's figures.

That test fails when its four five-year saves play differently and the number hasn't changed. It
can't notice a change that none of them meets, so mark one even if the test still passes.
