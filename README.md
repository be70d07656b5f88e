# Upstream and Downstream

A river basin browser. It follows monthly water through tributaries, reservoirs and farms, and shows whose water arrives at a place and who feels a new withdrawal. It runs in the browser, with no server. It's written in Stet, whose pages are experimental, and has only been tried in Chromium.

    stet run --watch    # serves the page, and needs Node 22.15 or later
    stet test           # runs the tests, many of them in Chromium
    stet prove          # proves the rules
    stet release        # writes the site to site/dist

## Using it

- **Press a place to center it.** Each color is one headwater's water, and a place's tooltip says whose it sends on. A tooltip closes when the month, the center or the scenario changes. The panel shows where this month's water came from and where it ends up. The bars there pick the month.
- **Zoom and pan the map** by hand. It opens on the centered place, and pans to a place whenever that's centered or tabbed to.
- **Move up or down the river,** and the calendar shifts by the travel time. The map shows each place in the month when that same water passes, or all of them in one month if you prefer.
- **Add a withdrawal,** and set its amount, dates and season. The panel lists who falls short. If the withdrawals leave less water stored or in transit as December 2029 ends, it then says how much less of each, whichever month is centered. The chart under the map shows each month's loss, apart from shortfalls that would have happened anyway, and hatches the months when it's too soon to be felt. The line under it describes the centered place and month.
- **Each withdrawal's card** says what it gets. "What it costs" and "Monthly limits" unfold there, and "Trim to spare water" sets the limits so that it costs nothing. Cards whose places have the same name are numbered from the oldest, as in "Meridian #2".
- **Water balance** accounts for every unit, with and without the withdrawals.
- **Edit** changes inflows, demands, releases, reservoirs, travel times, evaporation and each year's rain, and adds or removes places. "Flows into" there leads the centered place's reach to another place or to the sea.

The Amount slider ends at 150, and its scale doubles until it's past the amount, up to 99,999. An arrow key moves the amount by one, and the scale holds still during a drag. A drag is one step to undo, and so is holding an arrow key, Page Up or Page Down. Holding End makes a step each time that the scale doubles. A swipe that scrolls the page changes nothing, even if it starts on that slider or on the bars that pick the month. A number may be typed with commas where the page would print them, as in 5,000, and any other comma is refused.

Moving "From" or "Through" past the other takes the other along. A month may be typed with the list closed. Typing lasts from the first letter until the focus leaves that date, and all that's chosen meanwhile counts as one pick of the last month, and one step to undo. So the other date may move while you type, but it goes back unless the month that you end on is past it. Outside of typing, each pick and each arrow key is a step.

The scenario is kept in the browser. Every change can be undone, however many follow it, until the page is reloaded or another tab changes the scenario. Save and Open pass a scenario around as a file.

- Open and Start over ask before they replace anything but the sample.
- Tabs share the scenario, and a change in one empties Undo and Redo in the others. One that has missed another's change takes it up, and turns down its own next step.
- If what was kept can't be read, as when it has an unknown key or breaks a limit on names or withdrawals, the page says so and offers it as a file, until the next change replaces it.
- If the browser can't keep a change, the page says so, and the browser asks before it's closed.

## The model

- The calendar is 2027 to 2029. The river starts empty 20 ordinary years earlier. Nothing is worked out after 2029, and a move that would leave the calendar stops at its edge and says so.
- Upstream takes first. A place meets its own demand before any withdrawal there. Used water doesn't return, and a shortfall isn't made up later.
- A reservoir loses its evaporation, makes its scheduled release, supplies withdrawals, and spills what it can't hold. A missed release isn't itself a shortfall. It shows as less water there, and as any shortfalls that it causes downstream.
- Evaporation and a year's scaled inflow are rounded down. Water that meets mixes completely.
- A scenario has at most 100 withdrawals, on or off. At 100, adding one is unavailable, and the page says why.
- Rivers join and never split. A basin has up to 40 places, a reach takes up to 6 months, and a monthly figure or a capacity is at most 99,999. Colors repeat after eight headwaters.
- Withdrawals at one place take its water oldest first. The oldest is the lowest card, which is the last in a file, whatever its id.
- "Who falls short" and the chart judge the withdrawals together, against a river that has none.
- A card's cost compares the scenario with the same one in which only that withdrawal is off. It lists each place that goes shorter and each other withdrawal that gets less, as totals for the calendar, and how much less is stored and in transit as 2029 ends. The cards' costs needn't add up to "Who falls short", and the page says so when several are on.
- A withdrawal may have a limit, from 0 to 99,999, in any month of the calendar. It then asks for the smaller of its amount and that limit, still only within its dates and season. A limit of 0 isn't the same as none: it asks for nothing, so hatching doesn't start there. Only typing or emptying a limit, "Clear limits" and a trim change the limits.
- A trim replaces one withdrawal's limits and changes nothing else, and it's unavailable while that one is off. It goes through the months within the dates and season, earliest first. Each limit is the most, up to the amount, that the withdrawal would really get then with no cost to list, with the earlier months as just trimmed and nothing taken in the later ones. Other months get no limit. A notice gives the total that it now gets.
- A trim is one step to undo, unless it leaves the limits as they were. Later edits don't trim again.
- A place's months are hatched only until the first withdrawal's water could have arrived. A later withdrawal's wait isn't hatched again.
- A reach may be led into a place of any kind, or into the sea, which several rivers may reach. It keeps its travel time and evaporation, and all that flowed into its place still does. A place with nothing flowing in stays. Every figure is worked out as if the basin had always been that way, and withdrawals keep their places, order and limits. It's one step to undo, and the centered place and month stay. If the centered place moves on a zoomed map, the map follows it. The chart lists the moved branch just above the place that it joins, or last if that's the sea.
- A reach can't be led into a place upstream of it. The ticket for "Flows into" said "anywhere in the basin", but that water would go in a circle, and every place must drain to the sea. Those places are listed last, as unavailable. To turn two places around, first lead the upper one somewhere else.
- "Flows into" lists the sea and then the other places by name. Places that share a name are numbered from the oldest and say where they flow, as in "Meridian (no. 2, flowing into Heron Delta)". So does a place that's named "The sea".
- When a place is removed, each reach that flowed into it takes over its reach. Their travel times add, and evaporations of a% and b% become a + b − ab/100, rounded to the nearest whole percent, halves up. If nothing flows into it, its reach goes with it. Its withdrawals go too, and one Undo restores it all.
- A removal is refused if any reach would then take over 6 months. A notice names that reach's place, and the scenario, Undo and the centered place stay as they were.

## The rules that it keeps

These are **proved** for every basin, set of withdrawals and month. The files are in site/src/rules.

| Rule | Where |
|-|-|
| In whole units, all water that enters is used, lost, stored, in transit or delivered to the sea. | ledger.stet |
| Each figure in the water balance is the river's own total of that kind, from January 2027 through the chosen month. What's stored and what's in transit are each as that month ends. | ledger.stet |
| No place takes more than reaches it, counting what its own reservoir kept. None goes short while water that it could have had goes by. | flow.stet |
| What arrives at a place is exactly what left the places just above it, less each reach's evaporation and after its travel time. | river.stet |
| A withdrawal asks for its amount, or the month's limit if that's less, at its own place, between its dates, in its season and while it's switched on, and otherwise for nothing. | withdrawal.stet |
| Setting one of a withdrawal's dates moves the other only if it's past it, and then to the same month. Nothing else about the withdrawal changes. | withdrawal.stet |
| Adding a withdrawal changes nothing at a place before its water could have arrived, counting from the first month in which it asks for any. So it changes nothing upstream or on another branch, and one that's off or for 0 units changes nothing at all. | causality.stet, impact.stet |
| Adding a withdrawal never leaves a place with more water arriving, or more to use, store or send on. | causality.stet |
| The shortfall that's put down to withdrawals is exactly what the place would have used without them and now doesn't get. It's never more than the place lacks. A place's losses list every such month of the calendar once, in order, and no other. | impact.stet |
| A month is "too soon" just when the place isn't short, a withdrawal upstream has begun to ask, and no withdrawal's water could have arrived yet. | impact.stet |
| A month is "short anyway" just when the place is short, and by as much without the withdrawals. It's "less water" just when the place isn't short but is left with less. Where it's "too soon" or "no change", the place gets, uses, stores and sends on what it would have. | impact.stet |
| Less water at the end of 2029 is reported just when the withdrawals leave less in the lakes and reaches. Its two figures are the changes in what's stored and what's in transit then, and neither is ever a gain. | impact.stet |
| The withdrawals at a place are served from the lowest card up. In each month, each gets what it asks for, or else all that's left for it. The withdrawals' totals add up to the water balance's for the whole calendar. | allotment.stet |
| Each figure in a withdrawal's cost is the difference from the run in which only it is off, and none is ever a gain. There's nothing to list just when every place's shortfall and every other withdrawal's water are the same in every month, and 2029 ends with as much stored and in transit. | cost.stet, rivalry.stet |
| Just after a trim, the withdrawal gets all that it asks for, with no cost to list. Only its limits have changed. Just the months within its dates and season have one, and none is above its amount. | trim.stet |
| Each trimmed month gets the most that it can at no cost, up to the amount, given the earlier months as trimmed. Taking less in later months would free no more for it. | trim.stet |
| However a basin is edited, every place drains to the sea. | basin.stet |
| Joining a new place to the river, as a tributary or just downstream, leaves the other places as they were. | basin.stet |
| Leading a reach elsewhere changes where that one reach ends, and nothing else about any place, reach, withdrawal or year's rain. Only the order of the places may differ. A reach may end anywhere but at its own place or upstream of it. | basin.stet, scenario.stet |
| A reach that was just led away can be led back, and that brings back every place's water and shortfall in every month. The order of the places never makes a difference to those. | leading.stet |
| When a place is removed, the reaches that flowed into it go on to the next place down, with the evaporation given above. Its withdrawals go with it, and nothing else changes. | basin.stet, place.stet, scenario.stet |
| Removing a place never changes the travel time between any places that remain, or from one to the sea. The check before a removal objects just when a reach would take over 6 months. | basin.stet, scenario.stet |
| No edit leaves a scenario with over 40 places or 100 withdrawals, a blank or overlong name, an id that's used twice, or a withdrawal that has no place. For names, that rests on a check each time one is set. Adding a place is refused just when there are 40, and adding a withdrawal just when there are 100. | basin.stet, scenario.stet |
| The units under "Where it came from" add up to the water that's there, and so do those under "Where it goes next". None is negative, and the only places that the water goes to are those on its way to the sea. | origins.stet, fate.stet, shares.stet |

The Amount slider's scale is proved to be at least 150, and past the amount unless that's 99,999. Holding it still during a drag is only tested.

The step by which Open and Start over replace a scenario is proved, in site/src/app.stet, to come only after a yes, or after the page has found that the scenario is the sample. Finding that is only tested.

The proofs stop short of the things below, which are **only tested**. Several are compared with the plain model, a second and simpler working of the river in model.tests, which calls none of the code that it checks. That's done on generated basins with withdrawals, on a busy one and on two of the largest.

- That no calculation overflows, panics or fails to finish. The proofs are about those that do finish.
- Looking up a place's inflow, demand, release and capacity, and scaling the inflow by the year's rain. The proofs take those figures on trust, so the whole run is compared with the plain model.
- That the lowest card is the oldest, since no proof says that a new withdrawal goes on top.
- That a new place or withdrawal goes where you asked for it, and that changing a place's figures, the rain or a withdrawal changes only that.
- Which names count as blank or overlong. The proof and the editor use the same check, so it's tried on generated names.
- How many units are put down to each headwater or destination, and that those headwaters are upstream. That's worked out in fractions, which are checked on every call to add up to 1. Each share is compared with the model's, rounded to a whole number next to it.
- All that the page draws, which includes passing the right run, place and month to the rules, picking the rows of "Every shortfall" and totaling "Who falls short". A busy scenario's shortfalls and balance are read back from the page and compared with the model's, and so is the sentence on how 2029 ends, for generated withdrawals.
- What a card shows: its name, the total that it asks for, and passing on what it gets and costs. Those are read back for scenarios whose answers are known.
- What "Flows into" lists and shows, that no two of its labels are the same, and that a pick leads the centered place to the one that was picked and keeps the center. Leading is also compared with the plain model, which writes the basin out afresh.
- That reaches on the map don't cross, and the calendar's shift as you move along the river.
- That Open accepts whatever Save writes, and gives back the same scenario. That's tried on generated edits, and on the largest file that the limits allow.
- The page's controls, including which edit each one makes, the numbers that a field takes, turning down a removal, putting a trimmed withdrawal into the scenario, and its saving, files and Undo.
- That typing a month is the same as picking it, which is tried for every month in both dates.
- That Undo and Redo go through just the scenarios that each act ended on. That's compared with a plain list, and tried over 1,200 changes. The history's type rules out a limit on its steps.
- That a swipe that scrolls changes nothing, which is tried on both sliders with Chromium's emulated touch.
- That the map shows the place that's centered or tabbed to, which is tried on the tallest and the widest basins, in three windows.
- That a keyboard can read what each tooltip says, and that an open tooltip is never out of date.

A file or a saved scenario is **checked as it's read**. It's refused if a figure or a limit is out of range, a withdrawal's `limits` aren't 36 numbers or nulls, water runs uphill, an id is used twice, a withdrawal has no place or crossed dates, or there are over 40 places. It's refused too if it has a key that the page doesn't know, at any depth, or a place's name that's blank or over 24 characters, or over 100 withdrawals, and Open then says which key or which limit. Characters are counted as Unicode code points. A key that has a default may be left out, so a file from before there were limits opens with none. A file is also refused, unread, if it's over 200 KB, and that notice gives the limit on withdrawals too.

## Known limits

- A press on "Trim to spare water" can be lost if it comes straight after typing an amount, because the button moves as the amount is entered. A second press works.
- Typing into "Season", "Travel time" or "Flows into" makes a step to undo for each option that it passes.
- What's typed in a field but not entered may be lost, as may the last minute of changes in a browser that's killed.
- Undo doesn't bring back a kept scenario that couldn't be read, and Open replaces one without asking.
- A tab that couldn't keep a change may never keep one again if another tab then changes the scenario. It does go on saying so.
- If two tabs change the scenario at the same instant, only one change is kept, and neither tab says so.
- Two cards can have the same name, as when "Well" has two withdrawals and another place is named "Well #2".
- Long names can print over each other on the map, and on a phone, three-digit shortfalls don't fit the chart's cells.

## The code

In site/src, rules/ has the model, with no vars or views. state/ holds the scenario and the centered place. map/, panel/ and reports/ are the three parts of the screen. A basin lists each place before the one that it flows into, so leading a reach reorders the list. Whatever has to outlast that goes by a place's id, and not by its position.

A control that passes through other values, as a slider or a typed date does, makes its changes as a gesture (state/plan.stet). Each replaces the one before, and the whole is one step to undo. Steps share what they have in common, so a slider's step holds about 2 KB even in the largest scenario.

A card's cost is only worked out while it's unfolded, by running the 36 months again. With 40 places and 100 withdrawals, a slider step took about 0.1 s in Chromium, and each unfolded cost added under 2 ms. A trim took about 1 s.

It uses Stet's look, icons, data_table, zoomable, undo, uploads, tabs, menus, dialog, toasts and tooltips. map/map.css restyles zoomable, to fit its picture to the drawing and keep its buttons off the places. The place-by-month chart is a heat map with nothing to sort, so it's drawn by hand, and the next tab has its shortfalls in a data_table. A card's monthly limits are a calendar of fields, like the editor's, since a data_table's 36 rows would push "Who falls short" far away. These parts were left out:

- panes, because the page scrolls as a whole and stacks on a phone, while panes fill a fixed frame.
- tree_view, because the map already shows the tree and picks a place.
- combobox and the menus' Select, because "Flows into" has at most 40 plain choices. The browser's own select finds one by its first letters and suits a phone. As with "Travel time", an arrow key on the closed list is a pick, and so a step to undo.
- shortcuts, because the few commands all have a button in view.
