# Reviews

## 2027-01-08, at cae40e3

Two bugs, both in the page's controls. I found no wrong figure.

### What I tried

All of it was on the served page, in Chromium.

- About 6,800 random steps on 228 generated basins: leading, adding, removing and renaming places, withdrawals, trims, Undo and Redo. After each, I compared the chart, the map's figures and the open panel with a model of my own, and now and then the water balance. That tried the proved rules too. Nothing differed, and nothing panicked.
- "Flows into" by arrow keys and by typing, odd names and numbers, and typing in a field and then pressing elsewhere, by mouse and by touch.
- 27 odd or broken files, the same file twice, an unreadable kept scenario, two tabs, and full storage.
- 40 places and 100 withdrawals, as a chain, a star and 40 mouths. The slowest trim took under 2 s.
- The zoomed map on a laptop, and on a phone held either way.

### Bugs

**1. Undo stops after 200 steps without warning, and holding an arrow key uses them up.**

- Input: in the sample, rename Twin Bridges to "My town". Press Start over, and Replace. Add a withdrawal, focus its Amount slider, and hold the right arrow until 30 has become 230, which takes some seconds. Then press Undo until it's unavailable.
- Right answer: Undo gets back to the scenario with "My town". README.md says "Changes can be undone until the page is reloaded". The dialog gives only closing and reloading as limits, and the notice says "Undo brings back what you had."
- What it did: Undo went back one unit at a time, and stopped after 200 presses, with the withdrawal still there at 30. The replaced scenario was gone for good. A removed place is lost in the same way: after removing Ashford and 220 arrow steps, Undo stopped with Ashford still missing.

**2. On a tall basin, a zoomed map moves away from the centered place.**

- Input: open the sample in a window whose page is 1366 × 650. Four times, center Meridian and choose Edit, "Add a place", "Tributary that joins here". Center Cotton Flats, and press "Zoom in" twice. Press "Downstream to Meridian", and then "Downstream to Heron Delta".
- Right answer: the map shows Meridian, and then Heron Delta. README.md says that a zoomed map follows the centered place, and that a keyboard can see each place that it tabs to.
- What it did: Meridian was 275 px beyond the map's left edge. At Heron Delta the map showed open sea, with no place in it. Tabbing left 10 of the 20 places out of view as they took the focus, and leading Date Oasis into Meridian left the map with no place in it too. "Show all" brings the basin back.
- At 844 × 390, two such tributaries are enough. At 390 × 800 with 40 places that each flow into the sea, the centered place is out of view at the zoom that the page opens with. The unchanged sample was fine at every size.

### For the owner to decide

- **A change in another tab empties this tab's Undo.** That's deliberate, but neither the page nor README.md says so. Press Start over and Replace in one tab, and add a withdrawal in another. The first tab can't bring its scenario back, even while its notice says "Undo brings back what you had."
- **Undo doesn't bring back a kept scenario that couldn't be read.** The page does warn that the next change replaces it. But Open then asks nothing and says "Undo brings back what you had", and Undo gives the sample, with no more offer to save the old one as a file.
- **Two cards can have the same name.** Name one place "Well" and give it two withdrawals. Name another "Well #2" and give it one. Two cards read "Withdraw at Well #2", and the cost "The withdrawal at Well #2 63 less" could mean either.
- **A tab that couldn't keep a change may never keep one again.** With storage full, add withdrawals in one tab, and then remove a place in another. The first tab doesn't take that up, and its later changes aren't kept even once there's room. It does go on saying that they couldn't be saved. With one tab, saving resumes.

## 2027-01-08, second review, at ae75449

Three more bugs, all in the page's controls. The first gives wrong totals without warning. No code has changed since the review above, so its two bugs still stand.

### What I tried

All of it was on the site that `stet release` builds, in Chromium, with an emulated phone for touch. I left the river's arithmetic to the review above.

- A card's controls by typing, swiping and pressing straight after typing. Double clicks on the buttons that remove things, and where the focus goes afterward.
- Tooltips and half-typed fields while the months play.
- "Every shortfall": sorting by each column, its links, and a last page whose rows go away.
- Overlapping labels on the map, after each of the sample's 171 possible leads and 256 pairs of new tributaries. There were none, except with long names.
- Storage that the browser blocks, going Back to the page after another tab's change, and ids that are negative or above 2^53.
- Figures ten times the sample's, dark mode, a 320 px screen, and 40 places near 99,999 with 100 withdrawals. Nothing panicked, and a trim took about 1 s.

### Bugs

**1. Typing a month into a withdrawal's "Through" also changes its "From", and the other way round.**

- Input: open the sample and press "Add a withdrawal here". It runs from May 2028 through Dec 2029. Tab to "Through" and, with the list closed, type `Sep 2029`.
- Right answer: May 2028 through Sep 2029, as when that month is picked from the list. The month that was asked for is after "From", so "From" has no reason to move. The withdrawal gets 510 units, and Cotton Flats is 129 short, Meridian 82 and Heron Delta 53.
- What it did: "From" became Sep 2027, with no notice, and that was kept. Shortening the withdrawal raised it from 600 units to 750, with Cotton Flats 176 short, Meridian 154 and Heron Delta 91. One Undo gave Sep 2027 through Sep 2027, and it took a second to get the dates back.
- Typing `Aug 2029` moved "From" to Apr 2027. With May 2028 through Jun 2028, typing `Mar 2028` into "From" moved "Through" to Mar 2029.

**2. A place's tooltip keeps an earlier month's figures while the months play.**

- Input: open the sample, press "Play the months", and at once rest the pointer on Twin Bridges. Wait until October 2028.
- Right answer: "Sends on 21 from Larch Fells, 132 from Kestrel Glacier", or no tooltip. README.md says that a place's tooltip says whose water it sends on.
- What it did: it still showed May's "Sends on 69 from Larch Fells, 61 from Kestrel Glacier", even after the pointer moved a little within the place. It names no month, so it reads as October's. The same happens to a place that has the keyboard's focus.

**3. "Trim to spare water" can do nothing when it's pressed straight after typing an amount.**

- Input: open the sample at 1440 × 900, press "Add a withdrawal here", and unfold "What it costs". Replace the 30 with 5 and, without Enter, click the middle of "Trim to spare water".
- Right answer: the amount becomes 5 and is trimmed, so that it gets 9 of 9. That's what a second click does, and with 10 for the amount the first click trims.
- What it did: the amount became 5, the button moved up 26 px during the click, and nothing was trimmed. There was no notice, and the card said "It gets 100 of the 100 units asked for", with its costs still listed. A tap on a phone is lost in the same way.

### For the owner to decide

- **On a phone, a scroll that starts on the Amount slider changes the amount.** At 390 × 800, one swipe up from the slider's right half scrolled the page and turned 30 into 125. Barley Plain went from 94 short to 790, with no notice, and a reload kept it. A plain slider does this in Chromium too, but here every card has one on the way down to "Who falls short". I saw it only with emulated touch.
- **A reload drops a figure that was typed but not entered,** without asking. README.md says that it may.
- **Long names print over each other on the map.** Rename Ashford to "Ashford Municipality" and Twin Bridges to "Twin Bridges Waterworks". Both are within the 24 characters.
- **On a phone, three-digit shortfalls don't fit the chart's cells.** The last digit of a red cell is cut off, and brown ones run together, as in "450450". Pressing a cell still gives its figure.
- **Two tabs that change the scenario at the same instant keep only one change,** and neither says so. It took a script to do that.
