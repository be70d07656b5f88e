# Upstream and Downstream

A river basin browser. It follows monthly water through tributaries, reservoirs and farms, and shows whose water arrives at a place and who feels a new withdrawal. It runs in the browser, with no server. It's written in Stet, whose pages are experimental, and has only been tried in Chromium.

    stet run --watch    # serves the page, and needs Node 22.15 or later
    stet test           # runs the tests, many of them in Chromium
    stet prove          # proves the rules
    stet release        # writes the site to site/dist

## Using it

- **Press a place to center it.** Each color is one headwater's water. The panel shows where this month's water came from and where it ends up. The bars there pick the month.
- **Move up or down the river,** and the calendar shifts by the travel time. The map shows each place in the month when that same water passes, or all of them in one month if you prefer.
- **Add a withdrawal,** and set its amount, dates and season. The panel lists who falls short. The chart under the map shows each month's loss, apart from shortfalls that would have happened anyway, and hatches the months when it's too soon to be felt.
- **Water balance** accounts for every unit, with and without the withdrawals.
- **Edit** changes inflows, demands, releases, reservoirs, travel times, evaporation and each year's rain, and adds or removes places.

The scenario is kept in the browser. Changes can be undone until the page is reloaded, and Save and Open pass a scenario around as a file.

## The model

The brief left these open.

- The calendar is 2027 to 2029. The river starts empty 20 ordinary years earlier. Nothing is worked out after 2029, and a move that would leave the calendar stops at its edge and says so.
- Upstream takes first. A place meets its own demand before any withdrawal there. Used water doesn't return, and a shortfall isn't made up later.
- A reservoir loses its evaporation, makes its scheduled release, supplies withdrawals, and spills what it can't hold. A missed release counts only as the shortfalls that it causes downstream.
- Evaporation and a year's scaled inflow are rounded down. Water that meets mixes completely.
- Rivers join and never split. A basin has up to 40 places, a reach takes up to 6 months, and a monthly figure or a capacity is at most 99,999. Colors repeat after eight headwaters.
- Removing a place also removes its reach and its withdrawals.

## The rules that it keeps

These are **proved** for every basin, set of withdrawals and month. The files are in site/src/rules.

| Rule | Where |
|-|-|
| In whole units, all water that enters is used, lost, stored, in transit or delivered to the sea. Each figure is added up by itself, and none is a remainder. | ledger.stet |
| No place takes more than reaches it, counting what its own reservoir kept. None goes short while water that it could have had goes by. | flow.stet |
| What arrives at a place is exactly what the places just above it sent on, their reach's travel time earlier. | river.stet |
| A withdrawal changes nothing at a place before its water could have arrived, and so nothing upstream or on another branch. | causality.stet, impact.stet |
| A withdrawal never leaves a place with more water to use, store or send on. | causality.stet |
| However a basin is edited, every place drains to the sea. | basin.stet |
| The units under "Where it came from" add up to the water that's there, and so do those under "Where it goes next". | origins.stet, fate.stet, shares.stet |

The proofs are about calculations that finish. That none overflows or panics is only tested, on generated basins and the largest one. These are **only tested** too:

- Looking up a month's inflow, demand, release and withdrawals. The whole run is compared with a plain model on generated basins.
- Which headwater or destination each unit is put down to. That's worked out in fractions and then rounded.
- Picking out the shortfalls and the "too soon" months from the two runs.
- That adding or removing a place connects the right ones, and that reaches on the map don't cross.
- All that the page draws, and its controls, saving, files and Undo.

## The code

In site/src, rules/ has the model, with no vars or views. state/ holds the scenario and the centered place. map/, panel/ and reports/ are the three parts of the screen.

It uses Stet's look, icons, data_table, zoomable, undo, uploads, tabs, menus, dialog, toasts and tooltips. The place-by-month chart is a heat map with nothing to sort, so it's drawn by hand, and the next tab has its shortfalls in a data_table. These parts were left out:

- panes, because the page scrolls as a whole and stacks on a phone, while panes fill a fixed frame.
- tree_view and combobox, because the map already shows the tree and picks a place.
- shortcuts, because the few commands all have a button in view.
