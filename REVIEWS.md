# Reviews

## 2027-01-08, of commit 5e1aa8d

**I found no bug in the rules, the money or the saves,** and one cosmetic one on a small phone.

### What I tried

All of this was on the built page, in Chromium. The phones were emulated.

- **Eight five-year games of random presses,** with about 180 Undos, 890 counts and hunts, and 360
  promises. Each purchase and look took its price, and each Undo brought back the same screen and
  save. Every list of mistakes that I read led from the record to the shelf, and each year's accounts
  and tables added up. No day passed while a builder waited. A second tab and a reload always agreed.
- **Doing things twice:** double clicks and taps on Stock, Buy, next door and Undo, in windows from
  320px to 1920px wide, and with the cash for a second purchase.
- **Saves:** one cut short, one from other rules, one replaced during play, full storage, a frozen tab,
  and going Back to a page after another tab had played on.
- **Odd input:** levels of 30, −1, 2.5 and blank, and the shortcuts in a list, a slider and a dialog.
- **The largest shop.** With twelve lines in year 5, it loads in about 0.3s, and so does its review.

### Bug

1. **Trade's label doesn't fit its button on a 320px phone.** Start a game on a touch screen of
   320 × 640. The label should be readable, as it is at 360px. The button is 43px wide and its label
   67px, so the icon lies over "+1 week", and the end of "Trade" is white on cream and runs off the
   screen. The button still works.

### For the owner to decide

1. **Counts, hunts and dropped lines have no Undo,** though the ticket asks for one "whenever a decision
   of mine costs money". A slip on one also makes the purchase before it final. In a new game, buy the
   delivery scanner and then press C or Count: you have $80, and neither the $20 nor the $2,400 can be
   taken back. README.md gives the reason, that a refund would make looking free. It lists this under
   "set by the owner", but it was the programmer's choice.
2. **A decision made in one tab can be lost without a word while another is trading.** With one window
   on Fast, I bought the alarm in a second, 150 times over. Four times, the purchase was saved and then
   vanished from both, and the first window traded on. No money was taken. README.md names this gap,
   and a single ordinary click is enough to meet it.
3. **A slow second tap on Stock can buy something else.** A second tap is ignored for only half a
   second. On a touch screen of 740 × 360, with six bays and $28,316, I tapped Stock on the pocket
   drills, and the same spot about 0.7s later. That took over next door for $8,000, which Undo then
   offered back. README.md says that a second tap on a purchase buys nothing, and its test covers
   only equipment and next door.
4. **An open tab overwrites a save that it can't read, without saying so.** While a game was open, I
   stored a save from later rules, with a kind of decision that these don't have. No notice came, and
   "+1 week" replaced it. The browser keeps a copy, but the page has no way to bring it back. This can
   only happen after a release that adds a kind of decision, with a tab left open from before.

## 2027-01-08, a second review, of commit 3874f0b

**I found four bugs on the page, and none in the rules, the sums or the saves.** In the first two, a
slip of the finger costs money for good. The code hasn't changed since the review above, so its
findings stand.

### What I tried

I used the built page in Chromium, except where a test is named. Phones and touches were emulated.

- **Input that isn't a press:** scrolling by touch, the wheel over a level, held keys, the shortcuts
  after each kind of button, and Escape on the notice of other rules.
- **Acting while the clock runs:** tapping as a builder calls, and typing a level into a sorted stock
  book, which kept its focus and its figure.
- **Questions left open** while a second tab played on or began a new game, and double taps on
  "Open year 2".
- **Odd shops and browsers:** five years with nothing on sale, twelve lines at widths from 320px to
  1280px, dark mode, and storage that's blocked or cleared. Blocked storage gets a warning.
- **Reruns, in a scratch test.** In 300 years with builders, the alarm and a line dropped and stocked
  again, the rerun of the round that I'd used always matched my own year. The pinned saves also pass
  as JavaScript.

### Bugs

The seeds below can be set in the save, which is `twelve.game` in local storage.

1. **Scrolling a phone can change a reorder level, and end Undo.** In a new game on a touch screen of
   390 × 800, buy the delivery scanner. Scroll back up to the shelves, with one swipe that happens to
   begin on the clipboard's slider. Only the page should move, since the offer lasts until another
   decision, "wherever I've scrolled to". The page scrolled, but the hinges' level also went from 8 to
   12, or to 20 from further right. Undo vanished, leaving $100 and no way to get the $2,400 back.
   That happened in six swipes of six. One that began just above the slider did no harm. The slider
   spans most of the screen, and lies between the shelves and the equipment.
2. **A tap meant for a bay can answer a builder before his card is read.** With seed 1, buy the desk
   and press Trade. On Jan 8 the card opens where the first row of bays was. Tap where the hinges were,
   0.1s later, as someone would who was already reaching for them. That shouldn't answer him: the
   ticket was filed so that a slip can't turn a builder away unread, and an answer is final. The tap
   landed on Promise, and that promise ends in a forfeit of $315 on Jan 12. A tap where the #8 screws
   were declined him. Both also happened with a mouse at 1280 × 800. At 390 × 800, Promise, Decline and
   "Count first" cover about three fifths of those two bays.
3. **"Stop selling…?" goes ahead on terms that no longer hold.** With seed 1 and the desk, count the
   hinges on Jan 7 and press "Drop this line". The question names no wage and no builder. Press
   "+1 week" in a second tab, which stops at a call for hinges, and then "Drop it" in the first. The
   question should have closed, or given the new terms. It was unchanged, took $20 for a count, and
   declined the call. When the second tab began a new game instead, "Drop it" dropped the new shop's
   hinges. Neither can be undone.
4. **Marge blames the till for a line that has no look-alike.** With seed 40, set "Count every line" to
   every 4 weeks on Jan 1, and trade to Feb 1. She says "It says we have less than no Hinges. Someone's
   ringing up the wrong thing." Hinges can't be rung up wrongly, so she shouldn't point to a mistake
   that only the $900 till scanner prevents. A count then lists one cause, "Lost box quietly shelved".
   In a scratch test, she said this of such a line in 8 of 100 first years on that round.

### For the owner to decide

1. **W can set every line to weekly counts.** Choose a round in "Count every line", and press W, which
   How to play gives as "Go on a week". The list still has the focus, so the browser picks "Weekly".
   No week passes, any Undo ends, and the four starting lines now cost $4,420 a year to count. A line's
   own list does the same to that line.
2. **A held W repeats.** Two seconds of it went from Jan 1 to Oct 15, and days can't be taken back.
   Holding Enter on "+1 week" passes just one week.
3. **"Play again" doesn't ask first,** though "New game" does. One press replaces the finished game, and
   the page has no way back to its score or its last review.
