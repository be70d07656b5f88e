# Reviews

## 2027-01-08, at cae40e3

Two bugs, both in the page's controls. I found no wrong figure.

### What I tried

All of it was on the served page, in Chromium.

- About 6,800 random steps on 228 generated basins: leading, adding, removing and renaming places, withdrawals, trims, Undo and Redo. After each, I compared the chart, the map's figures and the open panel with a model of my own, and now and then the water balance. That tried the proved rules too. Nothing differed, and nothing panicked.
- "Flows into" by arrow keys and by typing, odd names and numbers, and typing in a field and then pressing elsewhere, by mouse and by touch.
- 27 odd or broken files, the same file twice, an unreadable kept scenario, two tabs, and full storage.
- 40 places and 100 withdrawals, as a chain, a star and 40 mouths. The slowest trim took under 2 s.
- The zoomed map on a laptop, and on a phone held either way.

### Bugs

**1. Undo stops after 200 steps without warning, and holding an arrow key uses them up.**

- Input: in the sample, rename Twin Bridges to "My town". Press Start over, and Replace. Add a withdrawal, focus its Amount slider, and hold the right arrow until 30 has become 230, which takes some seconds. Then press Undo until it's unavailable.
- Right answer: Undo gets back to the scenario with "My town". README.md says "Changes can be undone until the page is reloaded". The dialog gives only closing and reloading as limits, and the notice says "Undo brings back what you had."
- What it did: Undo went back one unit at a time, and stopped after 200 presses, with the withdrawal still there at 30. The replaced scenario was gone for good. A removed place is lost in the same way: after removing Ashford and 220 arrow steps, Undo stopped with Ashford still missing.

**2. On a tall basin, a zoomed map moves away from the centered place.**

- Input: open the sample in a window whose page is 1366 × 650. Four times, center Meridian and choose Edit, "Add a place", "Tributary that joins here". Center Cotton Flats, and press "Zoom in" twice. Press "Downstream to Meridian", and then "Downstream to Heron Delta".
- Right answer: the map shows Meridian, and then Heron Delta. README.md says that a zoomed map follows the centered place, and that a keyboard can see each place that it tabs to.
- What it did: Meridian was 275 px beyond the map's left edge. At Heron Delta the map showed open sea, with no place in it. Tabbing left 10 of the 20 places out of view as they took the focus, and leading Date Oasis into Meridian left the map with no place in it too. "Show all" brings the basin back.
- At 844 × 390, two such tributaries are enough. At 390 × 800 with 40 places that each flow into the sea, the centered place is out of view at the zoom that the page opens with. The unchanged sample was fine at every size.

### For the owner to decide

- **A change in another tab empties this tab's Undo.** That's deliberate, but neither the page nor README.md says so. Press Start over and Replace in one tab, and add a withdrawal in another. The first tab can't bring its scenario back, even while its notice says "Undo brings back what you had."
- **Undo doesn't bring back a kept scenario that couldn't be read.** The page does warn that the next change replaces it. But Open then asks nothing and says "Undo brings back what you had", and Undo gives the sample, with no more offer to save the old one as a file.
- **Two cards can have the same name.** Name one place "Well" and give it two withdrawals. Name another "Well #2" and give it one. Two cards read "Withdraw at Well #2", and the cost "The withdrawal at Well #2 63 less" could mean either.
- **A tab that couldn't keep a change may never keep one again.** With storage full, add withdrawals in one tab, and then remove a place in another. The first tab doesn't take that up, and its later changes aren't kept even once there's room. It does go on saying that they couldn't be saved. With one tab, saving resumes.
