# Reviews

## 2027-01-09, of 6521a26

I found three small bugs, and no wrong figure, lost plan or panic.

### What I tried

All of it was on the built page, in Chromium.

- 300 generated plans, against a model that I wrote apart from the project's. They had real sales,
  limits up to 999 and the largest numbers. Profit, the count of collisions, 2,061 products' grids,
  suggestions, pulls and paces, Resolve all, its question and closing a week all agreed.
- The ticket's cases 1, 5 and 7 in part, reopening a week, and changing the limit after closing one.
- Files that were empty, cut short, doubled, nested, in UTF-16 or with a byte-order mark, and files
  with huge ids, a bad date or a bad limit. Opening one twice, and getting a replaced plan back.
- Two tabs, full storage, double clicks, an entry left for each button, odd numbers, odd names in
  the orders download, two time zones, and windows from 390 to 1,920 pixels wide.
- 624 products, which opened in 0.4 s. Resolve all took under 2 s with 600 collisions.

Below, the shelf and each product's numbers are the ticket's: 12 weeks, 6 facings and 5 units in a
facing, with every product on facings 1–2, cases of 12, launch sales of 40, a fade of 25%, a shelf
life of 6 weeks, a price of ¥200, a cost of ¥120 and 40% more sales per 10% off. The limit is 0
unless one is given.

### Bugs, worst first

1. **Resolve all says that a tail clears when it doesn't.**
   - Input: order A in weeks 1–5, B in week 6 and C in weeks 8–9. Close weeks 1–6 as they're filled
     in, and press Resolve all.
   - Right answer: A gets 20% off, which frees C, and isn't said to clear. It was still there at B's
     launch, so no ending clears it, and rule 3 says that such an ending "is never said to clear".
   - What it did: it gave A 20% off, and said "Every tail now clears in time. Profit: +¥2,400."
     Meanwhile A's panel says "No last order clears in time with 20% off", and its grid marks that
     very ending as colliding.
2. **Pressing an ending can move another one under the pointer.**
   - Input: open the sample at 1,280 × 900, scroll to the foot of the page, and press Week 3 at full
     price in the grid. Keep the mouse still, and press again a second later.
   - Right answer: the grid stays put and the calendar shows the ending that was picked, for a
     profit of ¥150,112. Pressing it again changes nothing. That's what happens higher up the page.
   - What it did: week 3 was saved, but the page jumped 66 pixels, so the calendar and the totals
     previewed Week 1, at ¥137,728. The second press saved Week 1, which earns ¥12,384 less. The
     star and "Mark the leftovers down" jump too, also at 1,366 × 768. A quick double click was safe.
3. **Four headings of All products are cut off.**
   - Input: open the sample at 1,280 pixels wide, and press All products.
   - Right answer: "Delivered", "Written off", "On hand" and "Missed", since nothing else in the
     table says which figure is which.
   - What it did: it showed "Delive…", "Written …", "On h…" and "Mis…". The same four are cut off
     at 1,920 pixels.

### For the owner to decide

These follow the rules as they're written, but could hurt a user.

1. **Should stock be pulled when no launch can use the space?** Order A in weeks 1–5, and B in week
   7 alone. B is never delivered, with a limit of 0 or of 5. But with 5, A's last 5 units are pulled
   in week 7, when they'd have sold in week 8. Profit falls from ¥11,520 to ¥10,520, for nothing.
2. **Should orders look ahead to a pull?** Order A in weeks 1–3 and B in weeks 5–7, with a limit of
   30. A already clears, but the suggestion is week 4. That brings a case of 12, and 10 units are
   pulled in the same week. The page does say that it earns ¥1,040 less.
3. **Should a suggestion count waste that has already happened?** Order A in weeks 1–4 with a shelf
   life of 2 weeks, and B in weeks 9–10. Close week 1 with 10 cases and 40 sold, and weeks 2–3 as
   they're filled in. The suggestion says "That means writing off 72 units", though 50 of those went
   in week 2, and no choice can save them.
4. **Should advice look to the next launch that's still to come?** In bug 1's plan, the list has A
   running into C, but A's advice is all about B, whose only week is closed. Every ending is marked
   as colliding, and nothing says that 20% off would free C.
5. **Should a new limit reach the last closed week?** Order A in weeks 1–5 and B in weeks 7–9. Close
   weeks 1–6, and then set the limit to 12. A's 12 units stay and B waits a week, for ¥16,280
   against ¥17,760. Nothing says that reopening week 6 would pull them.
6. **Should the closing form ask before a reload?** Details does, but figures that are typed into
   the form are lost without a question.
7. **Should Undo go back to this week?** With weeks 1–21 closed, load the sample and press Undo. The
   plan comes back whole, but with week 6 on show and the calendar at week 1.
8. **Do the grid's cells need room for larger sums?** They overflow from about ¥100 million, and at
   the largest numbers they lose digits, so a larger sum can look smaller. The tooltip has it whole.
