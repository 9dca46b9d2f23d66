# Reviews

## 2027-01-08, of commit 5e1aa8d

**I found no bug in the rules, the money or the saves,** and one cosmetic one on a small phone.

### What I tried

All of this was on the built page, in Chromium. The phones were emulated.

- **Eight five-year games of random presses,** with about 180 Undos, 890 counts and hunts, and 360
  promises. Each purchase and look took its price, and each Undo brought back the same screen and
  save. Every list of mistakes that I read led from the record to the shelf, and each year's accounts
  and tables added up. No day passed while a builder waited. A second tab and a reload always agreed.
- **Doing things twice:** double clicks and taps on Stock, Buy, next door and Undo, in windows from
  320px to 1920px wide, and with the cash for a second purchase.
- **Saves:** one cut short, one from other rules, one replaced during play, full storage, a frozen tab,
  and going Back to a page after another tab had played on.
- **Odd input:** levels of 30, −1, 2.5 and blank, and the shortcuts in a list, a slider and a dialog.
- **The largest shop.** With twelve lines in year 5, it loads in about 0.3s, and so does its review.

### Bug

1. **Trade's label doesn't fit its button on a 320px phone.** Start a game on a touch screen of
   320 × 640. The label should be readable, as it is at 360px. The button is 43px wide and its label
   67px, so the icon lies over "+1 week", and the end of "Trade" is white on cream and runs off the
   screen. The button still works.

### For the owner to decide

1. **Counts, hunts and dropped lines have no Undo,** though the ticket asks for one "whenever a decision
   of mine costs money". A slip on one also makes the purchase before it final. In a new game, buy the
   delivery scanner and then press C or Count: you have $80, and neither the $20 nor the $2,400 can be
   taken back. README.md gives the reason, that a refund would make looking free. It lists this under
   "set by the owner", but it was the programmer's choice.
2. **A decision made in one tab can be lost without a word while another is trading.** With one window
   on Fast, I bought the alarm in a second, 150 times over. Four times, the purchase was saved and then
   vanished from both, and the first window traded on. No money was taken. README.md names this gap,
   and a single ordinary click is enough to meet it.
3. **A slow second tap on Stock can buy something else.** A second tap is ignored for only half a
   second. On a touch screen of 740 × 360, with six bays and $28,316, I tapped Stock on the pocket
   drills, and the same spot about 0.7s later. That took over next door for $8,000, which Undo then
   offered back. README.md says that a second tap on a purchase buys nothing, and its test covers
   only equipment and next door.
4. **An open tab overwrites a save that it can't read, without saying so.** While a game was open, I
   stored a save from later rules, with a kind of decision that these don't have. No notice came, and
   "+1 week" replaced it. The browser keeps a copy, but the page has no way to bring it back. This can
   only happen after a release that adds a kind of decision, with a tab left open from before.
