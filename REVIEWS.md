# Reviews

## 2027-01-09, of 6521a26

I found three small bugs, and no wrong figure, lost plan or panic.

### What I tried

All of it was on the built page, in Chromium.

- 300 generated plans, against a model that I wrote apart from the project's. They had real sales,
  limits up to 999 and the largest numbers. Profit, the count of collisions, 2,061 products' grids,
  suggestions, pulls and paces, Resolve all, its question and closing a week all agreed.
- The ticket's cases 1, 5 and 7 in part, reopening a week, and changing the limit after closing one.
- Files that were empty, cut short, doubled, nested, in UTF-16 or with a byte-order mark, and files
  with huge ids, a bad date or a bad limit. Opening one twice, and getting a replaced plan back.
- Two tabs, full storage, double clicks, an entry left for each button, odd numbers, odd names in
  the orders download, two time zones, and windows from 390 to 1,920 pixels wide.
- 624 products, which opened in 0.4 s. Resolve all took under 2 s with 600 collisions.

Below, the shelf and each product's numbers are the ticket's: 12 weeks, 6 facings and 5 units in a
facing, with every product on facings 1–2, cases of 12, launch sales of 40, a fade of 25%, a shelf
life of 6 weeks, a price of ¥200, a cost of ¥120 and 40% more sales per 10% off. The limit is 0
unless one is given.

### Bugs, worst first

1. **Resolve all says that a tail clears when it doesn't.**
   - Input: order A in weeks 1–5, B in week 6 and C in weeks 8–9. Close weeks 1–6 as they're filled
     in, and press Resolve all.
   - Right answer: A gets 20% off, which frees C, and isn't said to clear. It was still there at B's
     launch, so no ending clears it, and rule 3 says that such an ending "is never said to clear".
   - What it did: it gave A 20% off, and said "Every tail now clears in time. Profit: +¥2,400."
     Meanwhile A's panel says "No last order clears in time with 20% off", and its grid marks that
     very ending as colliding.
2. **Pressing an ending can move another one under the pointer.**
   - Input: open the sample at 1,280 × 900, scroll to the foot of the page, and press Week 3 at full
     price in the grid. Keep the mouse still, and press again a second later.
   - Right answer: the grid stays put and the calendar shows the ending that was picked, for a
     profit of ¥150,112. Pressing it again changes nothing. That's what happens higher up the page.
   - What it did: week 3 was saved, but the page jumped 66 pixels, so the calendar and the totals
     previewed Week 1, at ¥137,728. The second press saved Week 1, which earns ¥12,384 less. The
     star and "Mark the leftovers down" jump too, also at 1,366 × 768. A quick double click was safe.
3. **Four headings of All products are cut off.**
   - Input: open the sample at 1,280 pixels wide, and press All products.
   - Right answer: "Delivered", "Written off", "On hand" and "Missed", since nothing else in the
     table says which figure is which.
   - What it did: it showed "Delive…", "Written …", "On h…" and "Mis…". The same four are cut off
     at 1,920 pixels.

### For the owner to decide

These follow the rules as they're written, but could hurt a user.

1. **Should stock be pulled when no launch can use the space?** Order A in weeks 1–5, and B in week
   7 alone. B is never delivered, with a limit of 0 or of 5. But with 5, A's last 5 units are pulled
   in week 7, when they'd have sold in week 8. Profit falls from ¥11,520 to ¥10,520, for nothing.
2. **Should orders look ahead to a pull?** Order A in weeks 1–3 and B in weeks 5–7, with a limit of
   30. A already clears, but the suggestion is week 4. That brings a case of 12, and 10 units are
   pulled in the same week. The page does say that it earns ¥1,040 less.
3. **Should a suggestion count waste that has already happened?** Order A in weeks 1–4 with a shelf
   life of 2 weeks, and B in weeks 9–10. Close week 1 with 10 cases and 40 sold, and weeks 2–3 as
   they're filled in. The suggestion says "That means writing off 72 units", though 50 of those went
   in week 2, and no choice can save them.
4. **Should advice look to the next launch that's still to come?** In bug 1's plan, the list has A
   running into C, but A's advice is all about B, whose only week is closed. Every ending is marked
   as colliding, and nothing says that 20% off would free C.
5. **Should a new limit reach the last closed week?** Order A in weeks 1–5 and B in weeks 7–9. Close
   weeks 1–6, and then set the limit to 12. A's 12 units stay and B waits a week, for ¥16,280
   against ¥17,760. Nothing says that reopening week 6 would pull them.
6. **Should the closing form ask before a reload?** Details does, but figures that are typed into
   the form are lost without a question.
7. **Should Undo go back to this week?** With weeks 1–21 closed, load the sample and press Undo. The
   plan comes back whole, but with week 6 on show and the calendar at week 1.
8. **Do the grid's cells need room for larger sums?** They overflow from about ¥100 million, and at
   the largest numbers they lose digits, so a larger sum can look smaller. The tooltip has it whole.

## 2027-01-09, of 2a812b3

This looked where the review above didn't. I found one bug, and no wrong figure, lost plan or panic.
The code hasn't changed since that review, so its bugs and questions still stand.

### What I tried

All of it was on the built page, in Chromium.

- Clicks and drags on a scrolled page, a drag that ends outside the window, and emulated touch.
- 920 random steps on 23 plans, which mixed closing and reopening weeks with moves, endings,
  settings and Resolve all. No closed week changed, and each ending earned what its cell promised.
  Afterwards the totals, the shelf picture and the orders download all agreed with Week by week, and
  undoing everything, redoing it and reloading lost nothing.
- 40 plans saved by the page as it was before pulling (5637faa), most with real sales, and 40 opened
  in the page from before closing (3e52bb8). Today's page gave the same figures and advice.
- Numbers and dates typed key by key, Japanese input in Details, typing while the season plays, the
  wheel over a field, and the shortcuts in dialogs and after a focused button has gone.
- Blocked storage, an unreadable plan in full storage, dark mode, high contrast and three languages.
- Up to 600 products, some ordered for 25 weeks, with weeks closed. Resolve all took at most 5.4 s.

### The bug

1. **A click on a block can move it to other facings, and that's saved without a word.**
   - Input: open the sample at 1,920 × 1,080, and scroll to the foot of the page, where the calendar
     and Week by week are both in view. Click the middle of Yuzu Pepper Twists, and let the mouse
     slip one pixel sideways while the button is down.
   - Right answer: it's selected, and stays on facings 5–7, with a profit of ¥138,616 and 3
     collisions. Nothing was dragged. That's what happens at the top of the page.
   - What it did: the page jumped 33 pixels, and the block moved to facings 4–6, for ¥130,000 and 4
     collisions. There was no message, and it was still there after a reload. Undo mends it, if it's
     noticed before then.
   - The same click moves Grilled Corn Puffs from facings 8–9 to 4–5, also at 1,280 × 900 and
     1,440 × 900. Six others answer it with "… is already being ordered for that space".
   - A real drag goes astray too: Yuzu, dragged one week straight to the right, lands on facings 4–6.
   - A still mouse is safe there, but not everywhere. Under the warning that the saved plan couldn't
     be read, type a new number in Details and then click Ramune Fizz. The warning goes, the calendar
     jumps 56 pixels, and the click is taken for a drag: "Melon Pan Cookies is already being ordered
     for that space."

### For the owner to decide

These follow the rules as they're written, but could hurt a user. The shelf and the numbers in the
first are the ticket's, as above.

1. **Should the closing form show the price that it will record?** Order A in weeks 1–5 and B in
   weeks 7–9, and close weeks 1–6 as they're filled in, so that A sells 9 at ¥200 in week 6. Give A
   50% off from now on. Then reopen week 6, as if to correct it, and close it with the same 9 sold.
   They're now recorded at ¥100, and the profit so far falls from ¥10,560 to ¥9,660. The form shows
   no price or markdown, and it's filled in with the forecast's 21, not the 9 that were entered.
2. **Should the first swipe on a phone move a product?** The help says to tap a block first, but the
   sample opens with Sakura Mochi Bites selected. At 390 pixels wide, a swipe to the right on it
   moves its launch to week 2 and saves that, for ¥129,688 against ¥138,616. A swipe up or to the
   left on it scrolls nothing.
3. **Should the facings' numbers stay in view?** A 26-week season with weeks 1–5 closed opens
   scrolled, at 1,280 pixels wide, and they've gone off the left edge.
4. **Should a new product's name be selected?** Press Add product and type "Nori". It's called
   "Strawberry SpecialNori", or whichever flavor it was given.
5. **Should the grid mark collisions in high contrast?** With forced colors, the stripes go from
   every cell but the present one, so endings that collide look like those that clear, while the
   caption still says "Striped endings collide". The tooltips do tell them apart.
