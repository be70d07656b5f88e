# Upstream and Downstream

This page is for water planners who share a long river, and need to discuss how one place affects another. It follows monthly water through an invented basin of tributaries, reservoirs, towns and farms. It shows whose water arrives at a place, and who would feel a new withdrawal.

It runs in the browser, with no server. It's written in Stet, whose pages are experimental, and it has only been tried in Chromium. Run these in the project's folder:

    stet run --watch    # serves the page at http://127.0.0.1:8080, and needs Node 22.15 or later
    stet test           # runs the tests, many of them in Chromium, which takes several minutes
    stet prove          # proves the rules
    stet release        # writes the site to site/dist

## An example

The page opens on a sample basin, centered on Twin Bridges in May 2028. If you've changed it, press "Start over" and "Replace", and then reload.

1. **See whose water it is.** The panel says that Twin Bridges has 157 units. Of those, 74 came from Kestrel Glacier and 83 from Larch Fells. The town uses 25, Barley Plain will use 80, and only 5 will reach the sea.
2. **Follow it downstream.** In the panel, press "Barley Plain" and then "Sunder Dam". The calendar moves on to June 2028, because the water takes a month to get there. Press Twin Bridges on the map to go back.
3. **Press "Add a withdrawal here".** It asks for 30 units a month from May 2028 through December 2029, and its card says that it gets all 600.
4. **Read "Who falls short",** under the card. It lists these four places, and then says that the basin ends 2029 with 83 fewer units stored and 29 fewer in transit.

   | Place | Units short | When |
   |-|-|-|
   | Barley Plain | 94 | Jun–Aug 2028, May–Aug 2029 |
   | Cotton Flats | 129 | Jul–Sep 2029 |
   | Meridian | 82 | Jul–Aug 2029 |
   | Heron Delta | 53 | Oct 2028, Aug–Sep 2029, Nov 2029 |

The chart under the map shows the same losses in red, month by month. From here you can change the withdrawal, trim it so that it costs nobody anything, or reshape the basin under "Edit".

## What is proved, and what is only tested

SPEC.md's three rules are proved for every basin, set of withdrawals and month. The files that are named here and below are in site/src/rules.

1. In whole units, all water that enters the basin is used, lost, stored, in transit or delivered to the sea (ledger.stet).
2. No place takes more than reaches it, counting what its own reservoir kept (flow.stet).
3. A withdrawal changes nothing at a place before its water could have arrived, counting from the first month in which it asks for any. So it changes nothing upstream or on another branch, and one that's off or for 0 units changes nothing at all (causality.stet, impact.stet).

So is each rule below that's marked **Proved**. Count the others as only tested. The proofs stop short of these things too:

- They cover the calculations that finish. That none overflows, panics or runs forever is only tested.
- They take each place's inflow, demand, release and capacity on trust, as well as the scaling by a year's rain.
- They don't cover what the page draws, or which edit a control makes. That includes passing the right place and month to a rule, totaling "Who falls short", and putting a trimmed withdrawal into the scenario.
- They don't say that a new place or withdrawal goes where you asked, or that changing a figure changes only that.

The tests compare the river's figures with a plain model, a second and simpler working in model.tests that calls none of the code that it checks. They do that on generated basins, a busy one and two of the largest. The page's tests work its controls, and compare what it shows with that model or with known answers. Touch has only been tried with Chromium's emulation.

## The rules

### The river

- The calendar is 2027 to 2029. The river starts empty 20 ordinary years earlier, and nothing is worked out after 2029.
- Rivers join and never split, and upstream takes first. A place meets its own demand before any withdrawal there. Used water doesn't return, and a shortfall isn't made up later.
- A reservoir loses its evaporation, makes its scheduled release, supplies withdrawals, and spills what it can't hold. A missed release isn't a shortfall, but shows as less water there and as any shortfalls downstream.
- Evaporation and a year's scaled inflow are rounded down.
- **Proved:** What arrives at a place is what left the places just above it, less each reach's evaporation and after its travel time. No place goes short while water that it could have had goes by (river.stet, flow.stet).
- **Proved:** Each figure in "Water balance", with the withdrawals or without, is the river's own total from January 2027 through the chosen month. What's stored and in transit is as that month ends (ledger.stet).

### Following the water

- Pressing a place centers it, and the bars in the panel pick the month. Moving along the river shifts the calendar by the travel time. A move that would leave the calendar stops at its edge, and says so.
- The map shows each place in the month when the same water passes, or all of them in one month if you prefer. Its reaches never cross. Each color is one headwater's water, and colors repeat after eight.
- The map can be zoomed and panned. It opens on the centered place, and pans to a place that's centered or tabbed to, or to the centered place if an edit moves it.
- A place's tooltip says whose water it sends on. A keyboard can read what any tooltip says, and a tooltip closes when the month, the center or the scenario changes.
- Water that meets mixes completely. Its shares are worked out as fractions, which are checked on every call to add up to 1, and each is rounded to a whole number next to it.
- **Proved:** The units under "Where it came from" add up to the water that's there, and so do those under "Where it goes next". None is negative, and the water only goes to places on its way to the sea (origins.stet, fate.stet, shares.stet).

### Withdrawals

- Each withdrawal has a card, which says what it gets. A new one goes on top, so the lowest is the oldest. That's the last in a file, whatever its id. Cards whose places share a name are numbered from the oldest, as in "Meridian #2".
- **Proved:** A withdrawal asks for its amount, or the month's limit if that's less, at its own place, within its dates and season, and while it's on. Otherwise it asks for nothing (withdrawal.stet).
- **Proved:** Withdrawals at one place are served from the lowest card up, and each gets what it asks for or all that's left. Their totals add up to the water balance's for the whole calendar (allotment.stet).
- **Proved:** Setting one date moves the other only if it's past it, and then to the same month. Nothing else changes (withdrawal.stet).
- Any month may have a limit. A limit of 0 isn't the same as none, since it asks for nothing. Only typing or emptying a limit, "Clear limits" and a trim change the limits.
- **Proved:** Outside of a drag, the Amount slider's scale is at least 150, and is past the amount unless that's 99,999 (../panel/amount.stet).
- That scale doubles from 150 as needed, and holds still during a drag. An arrow key moves the amount by one. A swipe that scrolls the page changes nothing, even if it starts on this slider or on the bars that pick the month.

### Who falls short

- "Who falls short" and the chart judge all the withdrawals together, against a river that has none. The list covers the whole calendar, whichever month is centered. The line under the chart describes the centered place and month.
- **Proved:** Adding a withdrawal never leaves a place with more water arriving, or more to use, store or send on (causality.stet).
- **Proved:** The shortfall that's put down to withdrawals is exactly what the place would have used and now doesn't get, and is never more than it lacks. Its losses list every such month once, in order, and no other (impact.stet).
- **Proved:** A month is "short anyway" just when the place is short, and by as much without the withdrawals. It's "less water" just when the place isn't short but is left with less. It's "too soon" just when the place isn't short, a withdrawal upstream has begun to ask, and no withdrawal's water could have arrived yet. Where it's "too soon" or "no change", the place gets, uses, stores and sends on what it would have (impact.stet).
- The chart hatches the months that are too soon. So a later withdrawal's wait isn't hatched again, and hatching doesn't start at a limit of 0.
- **Proved:** Less water at the end of 2029 is reported just when the withdrawals leave less in the lakes and reaches. Its two figures are the changes in what's stored and in transit then, and neither is ever a gain (impact.stet, drawdown.stet).

### Costs and trimming

- "What it costs" compares the scenario with the same one in which only that withdrawal is off. It lists each place that goes shorter and each other withdrawal that gets less, over the whole calendar, and how much less 2029 ends with. The cards' costs needn't add up to "Who falls short", and the page says so when several are on.
- **Proved:** Each figure in a cost is the difference between those two runs, and none is ever a gain. There's nothing to list just when every shortfall and every other withdrawal's water are the same in every month, and 2029 ends with as much stored and in transit (cost.stet, rivalry.stet).
- **Proved:** "Trim to spare water" changes only that withdrawal's limits, and leaves it getting all that it asks for, with no cost to list. Just the months within its dates and season get a limit. Each is the most, up to the amount, that it can get at no cost, given the earlier months as trimmed. Taking less in later months would free no more (trim.stet).
- A trim is unavailable while the withdrawal is off. A notice gives the total that it now gets, and later edits don't trim it again.

### Editing the basin

- "Edit" changes a place's name, figures and reach, and each year's rain. It also adds and removes places, and its "Flows into" leads a reach to a place of any kind or to the sea, which several rivers may reach.
- **Proved:** However a basin is edited, every place drains to the sea. Adding a tributary, or a place just downstream, leaves the other places as they were (basin.stet).
- **Proved:** A reach may be led anywhere but to its own place or upstream of it, where the water would go in a circle. That changes where it ends, and nothing else about any place, reach, withdrawal or year's rain (basin.stet, scenario.stet).
- **Proved:** A reach that was just led away can be led back, which brings back every place's water and shortfall in every month. The order of the places makes no difference to those (leading.stet).
- After a reach is led, every figure is as if the basin had always been that way. The centered place and month stay, and so does a place with nothing flowing in. The chart lists the moved branch just above the place that it joins, or last if that's the sea.
- "Flows into" lists the sea and then the places by name, with those upstream last and unavailable. To turn two places around, first lead the upper one elsewhere. Places that share a name, or are named "The sea", are numbered from the oldest and say where they flow, as in "Meridian (no. 2, flowing into Heron Delta)".
- **Proved:** When a place is removed, each reach that flowed into it goes on to the next place down, so no travel time changes between the places that remain or to the sea. Evaporations of a% and b% become a + b − ab/100, to the nearest whole percent, halves up. Its withdrawals go with it, and nothing else changes. The check before a removal objects just when a reach would take over 6 months (basin.stet, place.stet, scenario.stet).
- A removal that's refused changes nothing, and a notice names the place whose reach would be too long.

### Sizes and numbers

- A reach takes up to 6 months. A monthly figure, a capacity, an amount or a limit is from 0 to 99,999. A number may be typed with commas where the page would print them, as in 5,000, and any other comma is refused.
- A name can't be blank or over 24 characters, counted as Unicode code points.
- **Proved:** No edit leaves over 40 places or 100 withdrawals, on or off, and adding one is refused just when there are that many. None leaves an id that's used twice, a withdrawal with no place, or a name that fails the check made each time one is set (basin.stet, scenario.stet).
- When there's no room to add one, its button is unavailable, and the page says why.

### Undo

- Every change can be undone, however many follow it, until the page is reloaded or another tab changes the scenario. A removal, a trim or a pick from a list is one step, and what changes nothing is no step.
- On the Amount slider, a drag is one step, and so is holding an arrow key, Page Up or Page Down. Holding End makes a step each time that the scale doubles.
- A month may be typed into "From" or "Through" with the list closed. From the first letter until the focus leaves, all that's chosen there counts as one pick of the last month. So the other date may move while you type, but it goes back unless you end past it. Outside of typing, each arrow key on a closed list is a pick.

### Keeping a scenario, and files

- The scenario is kept in the browser. If a change can't be kept, the page says so, and the browser asks before it's closed.
- Tabs share the scenario, and a change in one empties Undo and Redo in the others. A tab that has missed another's change takes it up, and turns down its own next step.
- Save writes the scenario as a file, and Open gives back the same scenario. Open and Start over ask before they replace anything but the sample.
- **Proved:** Open and Start over only replace the scenario after a yes, or after the page has found that it's the sample (../app.stet). Finding that is only tested.
- A file or a kept scenario is checked as it's read. It's refused if it breaks a rule under "Sizes and numbers", has a figure out of range, water that runs uphill or crossed dates, has `limits` that aren't 36 numbers or nulls, or has an unknown key at any depth. Open names an unknown key, or the limit on names or withdrawals that was broken. A file over 200 KB is refused unread, and that notice gives the limit on withdrawals too.
- A key that has a default may be left out, so a file without `limits` opens with none.
- If what was kept can't be read, the page says so and offers it as a file, until the next change replaces it.

## Known limits

- A press on "Trim to spare water" can be lost if it comes straight after typing an amount, because the button moves as the amount is entered. A second press works.
- Typing into "Season", "Travel time" or "Flows into" makes a step to undo for each option that it passes.
- What's typed in a field but not entered may be lost, as may the last minute of changes in a browser that's killed.
- Undo doesn't bring back a kept scenario that couldn't be read, and Open replaces one without asking.
- A tab that couldn't keep a change may never keep one again if another tab then changes the scenario. It does go on saying so.
- If two tabs change the scenario at the same instant, only one change is kept, and neither tab says so.
- Two cards can have the same name, as when "Well" has two withdrawals and another place is named "Well #2".
- Long names can print over each other on the map, and on a phone, three-digit shortfalls don't fit the chart's cells.

## The code

In site/src, rules/ has the river and the edits, with no vars or views. state/ holds the scenario, its history and the centered place. map/, panel/ and reports/ are the three parts of the screen. Tests sit beside what they test, and share steps.tests and rules/fixtures.tests.

- A basin lists each place before the one that it flows into, so leading a reach reorders the list. Whatever has to outlast that goes by a place's id, and not by its position.
- state/history.stet says when a drag, a held key or a typed date ends as one step to undo. map/following.stet keeps a place in view.
- Spec functions, the plain model and the tests' expected wording stay apart from the code that they check, so that one slip can't change both.
- A card's cost runs the 36 months again, so it's only worked out while it's unfolded. With 40 places and 100 withdrawals, a slider's step takes about 0.1 s and holds about 2 KB for Undo, and a trim takes about 1 s.

The page uses Stet's look, icons, data_table, zoomable, undo, uploads, tabs, menus, dialog, toasts and tooltips. It leaves out these parts:

- It has no data_table for the chart, which is a heat map with nothing to sort, or for the monthly limits, whose 36 rows would push "Who falls short" far away.
- It has no panes, because the page scrolls as a whole and stacks on a phone.
- It has no tree_view, because the map already shows the tree and picks a place.
- It has no combobox or menus' Select, because the browser's own select suits 40 plain choices and a phone.
- It has no shortcuts, because each command has a button in view.
