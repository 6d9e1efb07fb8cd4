# Reviews

## 2027-01-08, at fc123fa (Movers free)

**No bug found.** There are seven things below for the owner to decide.

### What was tried

All of it was on the built page, in Chromium.

- 129 generated homes and 7,740 random steps, with Undo and Redo, against a model written for this review. The totals, each crew's row, the trips and the quote's sums all agreed with it.
- The edges of a truck and a crew: 600 and 601 cu ft, 1,600 and 1,601, and 300, 450 and 900 lb and a pound more, with just enough movers free and with too few.
- A pick that waits for more movers, double clicks, moving a line and removing its room, odd numbers in Rates, and odd names (quotes, formulas, HTML, emoji) in storage and the spreadsheet.
- Two tabs, with a form open in one, and deleting an estimate that the other had just opened. Tabs that still had either of the two earlier releases.
- A killed browser, saved text cut short, and full storage.
- Screens of 320 and 360 px, and a five-page quote printed to PDF.
- Size. A tap takes about 0.3 s with 500 filed estimates, or with the whole catalog in 40 rooms, and 2.5 s with 99 of everything in 5 rooms.

### For the owner to decide

Worst first. Each is a known limit, follows a ticket's rule, or is a choice that an owner could have made.

1. **A tab with an older release changes or hides the estimates.** README.md gives both as limits. Is "reload old tabs" enough?
   - Leave 20 sofas and 30 cupboards of dishes at 3 free: $4,002 – $4,921. In a tab from before Movers free, add a rug and take it off. The new tab now quotes 4 movers at $3,861 – $4,775, with no warning.
   - A tab from before packing days says that the estimates couldn't be read. After one tap there, they're gone from the new tab too. The same follows if the saved text is cut short. The old text stays in storage, but the page can't bring it back.
2. **Full storage is reported only once.** With storage full, a tap brings up "Your changes couldn't be saved on this device". Dismiss that, start a new estimate, and add a customer and furniture. There's no further warning, and a reload loses it all. It would take over a thousand estimates like the sample to fill storage. Should the warning stay for as long as saves fail?
3. **Leaving something behind can raise the price, and not only through the trips.** Both ways are rare. Is the second acceptable too?
   - The trips: 12 pantries, 8 side tables, 12 armchairs, 12 storage racks and 10 loveseats are $3,072 – $3,773. With one side table staying, the small truck needs a third trip, and the quote is $3,123 – $3,864.
   - The ten-hour rule: 13 desks and 18 king beds are $3,539 – $4,410. With one desk staying, a packing day brings moving day within ten hours, so it's taken, at $3,616 – $4,462.
4. **"This is the quickest" can be well off under Whichever is better.** With 2 free, 24 sofas and 4 cupboards of dishes get 9¼ – 12½ h at $1,935 – $2,434, and the page calls that the quickest. Beforehand takes 7½ – 10¼ h, at $1,977 – $2,440. The rule takes the cheaper way when neither fits in ten hours. Should it take the quicker?
5. **Tapping the recommended row drops a pick that's waiting.** In the sample, pick the large truck with 6 movers, choose 5 free, and tap the row that's already highlighted. With 6 free again the quote is $2,265 – $2,744, and not the pick's $2,423 – $2,950. Should that tap keep the pick?
6. **A refused number isn't explained.** A rate of 62.50 or $70, or an item of 2.5 cubic feet, gets only "This isn't valid." Nothing says that whole numbers are wanted, or what the limits are.
7. **Two tabs that save in the same instant can lose a tap.** A script that tapped 20 sofas in one tab and 20 rugs in another, both at once, got 19 of each. Taking turns lost none. One person is unlikely to manage it.

## 2027-01-08, at 891f118 (a second look at the same code)

**One bug found,** on a touch screen. There are six more things for the owner to decide, and the seven above are still open.

### The bug

**Scrolling Stairs & route with a finger can change the quote.**

- **Input.** On a touch screen of 390 × 844, tap "See a sample home", and then "Stairs & route". Put a finger in the very middle of the screen, which is on the old home's slider for stairs, and swipe straight up to scroll.
- **The right answer.** The page scrolls, and the estimate stays at $2,265 – $2,744. The mover entered nothing, and the customer shouldn't be charged for stairs that aren't there.
- **What it did.** The page scrolled, and the old home went from 0 flights to 10, at **$3,112 – $3,864**. That was saved with no warning, and the customer's quote then read "10 flights", with the large truck and a packing day. The running total does change, and Undo takes the swipe back, until a reload.
- **How often.** The carries and the drive do it too. A swipe from each of the old home's stairs, its carry and the drive left the sample at $4,063 – $4,888. Of 80 upward swipes that began at even steps down the middle of that screen, 17 changed the price. None of 48 did in Rooms or Truck & crew.
- It was seen with Chromium's emulated touch, and not on a real phone. A bare slider on an empty page does the same there.

### What was tried

All of it was on the built page, in Chromium, and only what's listed here as a finding went wrong.

- Touch: swipes, quick taps on one tile and on neighbors, repeated + and −, forms on a phone held sideways, and moving a line among 30 rooms.
- 2,475 random steps, with Undo and Redo. At 243 points along the way, the text and each control's state were compared with a fresh load of what was saved.
- The keyboard: typing in the middle of a name, composing Japanese, and Ctrl+Z in a field, behind a dialog and after a line has gone. Twenty ways to write a number in Rates.
- Coming Back to the page after another tab had opened a new estimate, a frozen tab, going offline, and storage that's blocked or is cleared in use.
- Three other locales and time zones, Hebrew names, two rooms with one name, and large text.
- Printing from a phone on Letter, A4 and A5, with a room that's longer than a page.
- Rates of $0 and $10,000, a large truck that's smaller than the small one, and 1,648 trips in a tiny truck, where a tap takes 0.4 s.

### For the owner to decide

Worst first.

1. **A quote's date is the day that it's shown.** The sample, opened again with the clock 40 days on, is dated Feb 17 and not Jan 8. It keeps its own rates, so an old price looks newly given. Should an estimate keep its date?
2. **Two estimates for one name can't be told apart.** Two for "Smith", at different addresses and with a sofa each, are both listed as "Smith, 3 rooms · 50 cu ft". The question is just "Delete the estimate for Smith?", and deleting can't be undone. Should they show an address?
3. **The search misses plurals.** "chairs", "sofas", "beds", "boxes" and "book case" all get "The catalog has nothing by that name." So does "mattress".
4. **A line's + can move from under the finger.** At 360 × 740, add a bookcase and a sofa, go to the room's list, and tap the bookcase's + four times in one spot. It drops 38 px after the first tap, so there are 2 bookcases and not 5. At 320, 375, 390 and 412 px it stayed put.
5. **Prices can be cut off.** With the browser's text at 24 px on a 390 px phone, the running price runs off the screen, and each crew's hours overlap its price. On A5 paper, a room named `GRANDMOTHER'S_BEDROOM_AND_DRESSING_ROOM` cuts off the top of each price in the table. With spaces in the name, it fits.
6. **Undo stops after 200 steps,** which README.md doesn't say. Of 210 taps on a rug, 10 can't be undone.
