# Fastest Electric Cruising Speed

A road trip calculator for an electric car. It finds the speed at which driving faster starts to lose more time at chargers than it gains.

Enter the trip's length, the charger spacing, the limit, the wind, the heating and your reserve, and if you like, the charge to arrive with. Under **Car and curve**, pick a typical car, or give your own battery, consumption and a few points on its charging curve. Under **Stops**, you can list the road's real chargers in place of evenly spaced ones, by typing or pasting. The page tries every whole speed from 50 km/h (30 mph) to your limit, and shows the best one, where to stop and how full to charge. Click the chart to see the journey at any other speed. It works in km or miles, and copies a link to your trip. Each tab keeps a trip of its own, and the last to be changed is remembered for your next visit. If that displaces one that the tab wasn't showing, as after following a link, the page offers to bring it back.

It's written in Stet, whose pages are experimental. It needs no server, and has been tried only in Chromium.

    stet run --watch                  # serves it at http://127.0.0.1:8080 (needs Node 22.15)
    stet prove --thorough
    stet test --thorough --scripts
    stet release                      # writes the site to site/dist

## How it behaves

- **No speed under 50 km/h (30 mph) is tried,** though one might make a trip that's otherwise impossible. The page names the speeds that it tried.
- **If no speed works, a fuller start is advised** just when the start is under 100%, and at the thriftiest speed either the first gap fails, or the charge at destination does with no working charger on the way. With a start at or under the reserve, the advice is only that and a smaller reserve.
- **The lowest limit is 50 km/h (31 mph).** A lower one is turned down with a message, and the earlier limit stays in force.
- **One trip is remembered.** A trip that's reset or displaced can be brought back only until its notice goes, or the page is left.
- **An offer to bring a trip back gives that trip's length,** in its own units, and never changes its trip. A tab shows two at most, its oldest unanswered one and its newest, so the trip of any between them is gone. A trip that's on offer already isn't offered twice.
- **A reload keeps the trip that's showing,** after Back or Forward too, so long as the browser lets the page save. An address with a whole link shows that link's trip, and any other shows the tab's own. If Back restores a page as it was left, the trip on it becomes the tab's own again.
- **Undo brings back the whole earlier trip,** its limit and its chargers included, over anything that was entered since.
- **A swipe that scrolls changes no setting, nor the speed that's being looked at,** wherever it starts. A finger on a slider or on the chart of journey time counts once it has slid sideways, or has lifted as from a tap. On the charging curve it drags the points, and doesn't scroll.
- **A × removes one charger, or one point of the curve,** even at a double click, a double tap or a held key.

### Known limits

- A link that's opened over a tab's own trip offers back only the remembered one.
- The notice of a damaged link stays until it's dismissed, even over a good link.
- A new last point on the curve moves the taper, and two points at one percent step down.
- A held key can be slow on the largest trips.
- A touch that only stops a page that's still gliding counts as a tap, if it lands on a slider or on the chart of journey time.

### A list of chargers

- **A trip has evenly spaced chargers, or a list of up to 60.** Switching loses neither, and hides the settings and sentences that don't apply. An empty list is a road with no chargers.
- **Each has** a name of up to 40 characters (Unicode code points), which may be empty; a whole distance from the start, from 1 to 3,000 km (1,864 miles), which keeps the units it was entered in; a power from 10 to 400 kW; 0 to 120 extra minutes; and an "Out of service" switch. The list stays in the order that it was entered. A bad entry is turned down, as in any box.
- **"Add a charger"** adds one of 150 kW, 50 km or miles beyond the last in the list, to be edited. It counts at once.
- **One at or past the destination** stays listed, is marked as unused, and is ignored.
- **Pasted lines** have a name, a distance and a power, in the units shown, between commas or tabs. The name may be left out. Blank lines are skipped, but count when lines are numbered. If a line is bad, or the list would pass 60, nothing is added, the text is kept, and the page says which line and why.
  - **A line with a tab is split only at tabs,** and is bad if it has more than three fields, empty ones included. So its name may have commas, but no tab. A number can't have a comma in it.
  - **Any other line is split at commas.** The last two fields are the numbers, and all before them is the name. It's bad if it has four or more fields and the third from the end is a number, whole or not, as in `Mill, 1,200, 150` or `Mill, 100, 150, 20`. So a name such as "Inn, 12" needs tabs.
  - **Those rules can't catch every slip.** Three fields are always a name, a distance and a power, so `1,200, 150` is "1" at 200, `Mill 1,200, 150` is "Mill 1" at 200, and `100, 150, 20` is "100" at 150. And a figure with its unit isn't a number, so `Mill, 100 km, 150, 20` is "Mill, 100 km" at 150.
- **A stop** charges along the car's curve, capped by that charger's power. Its extra minutes count as stopping, on top of the time lost per stop, and only if the car stops there. Of chargers that share a place, a plan uses at most one.
- **For an impossible speed,** the page names the first gap that fails by its two ends, with the percent it takes and the percent there is above the reserve. If no speed works, it does that for the thriftiest.
- **The itinerary** gives each stop's name and power, and calls one with no name "Stop 2". On a phone its rows are cards. The battery chart marks the chargers before the destination, and those out of service look different.
- **The list and the kind of road belong to the trip,** in links, reloads, Reset and Undo. A link that's damaged or cut short is refused. The list follows a `#`, with a checksum, so any change to it counts as damage. The other figures have none, so one that's changed to another valid number still reads. Older links and saved trips open evenly spaced.

### The charge at destination

- **It's a whole percent from 0 to 90, or unset,** as it is at first. Emptying its box unsets it. Any other bad entry is turned down, as in any box.
- **When it's set, each speed is planned to arrive with at least that much,** as quickly as it can, on either kind of road. It asks nothing of the arrivals at stops. The answer says what the car arrives with, rounded down.
- **The reserve still holds at the destination.** Asking for less than the reserve changes no plan, and the box's hint says so.
- **A speed that can't arrive with that much is impossible.** If nothing else is in the way, the page gives what was asked for and the most that the car could arrive with, rounded down. If no speed works, it does that for the thriftiest. A gap that would fail anyway is named instead.
- **It belongs to the trip,** in links, reloads, Reset and Undo. A link or a saved trip that doesn't name it, as older ones don't, opens with it unset.

## The rules

These are **proved** for every trip, on its figures as they were entered, in any mix of km and miles.

They all count energy by the formula under "What it assumes", **rounded up** by less than 2 mWh for each km. That errs on the safe side, but it can show. With miles or heating, a journey that takes exactly 50% can be counted as taking a little more. The page then says that it arrives with 49%, and calls it impossible if 50% was asked for. In the same way, it can pass over a quicker plan that would have just kept the reserve.

- **The recommended speed is never over the limit that was entered,** whichever units the limit and the speed are in. Changing a setting that has a slider leaves the rest of the trip as it was entered. (trip.stet, settings.stet, sweep.stet)
- **Nothing beats the recommendation.** If any journey keeps the reserve and arrives with the charge that was asked for, then there's a recommendation, and it arrives no later. That covers every whole speed from 50 km/h (30 mph) to the limit, every choice of working chargers, and every whole percent to charge to. If two speeds tie to the millisecond, the slower is recommended. (search.stet, sweep.stet)
- **No plan takes the battery below the reserve,** anywhere on the road. Each runs from the start to the destination, and never charges past 100%. (energy.stet, route.stet, sweep.stet)
- **The recommendation arrives with at least the charge that was asked for,** and so does the plan for every other speed. The percent that it arrives with is rounded down, so it never promises more than there is. (sweep.stet, plan.stet)
- **Asking for a charge rules out the journeys that end with less, and no others.** So it asks nothing of the stops, and never lowers the reserve. (destination.stet)
- **A plan stops only at chargers,** and at no more than one in each place. With a list, they're listed ones that are in service and come before the destination. Each stop is timed by its own charger's power, and costs the time lost per stop plus that charger's extra minutes. (sites.stet, charging.stet, plan.stet, sweep.stet)
- **A better list never hurts.** Adding a charger, putting one back in service, raising its power or cutting its extra minutes never makes the best journey longer, or a possible speed slower or impossible. (upgrades.stet)
- **Driving, charging and stopping minutes add up exactly to the total.** The total is the time that the plan takes, to the nearest minute. (minutes.stet, plan.stet)
- **The itinerary matches the plan.** Each row has the plan's charger, the charge on arriving, rounded down, and the percent to charge to. The rows add up to the journey's driving, charging, stopping and total minutes, and the last "Time so far" is the total. To make them add up, a row's driving may be off by a minute and a half, and its charging by two. (plan.stet)
- **A speed is impossible just when it can't bridge some gap and keep the reserve, or can't arrive with what was asked for.** The first gap is driven on the starting charge, and later ones on a full battery. No way of stopping could make such a speed work, and the gap that's found is the first to fail. On an even road, that's always the first gap. (route.stet, sweep.stet)
- **The most that the car could arrive with can be had.** At a speed that bridges every gap, asking for that percent or less gives a plan, and asking for more doesn't. A gap that fails is the same one, whatever is asked for. (route.stet, destination.stet)
- **A paste never takes the list past 60.** (chargers.stet)

### Where the proofs stop

- They're about the plans, and not about reading what you enter, saving it or showing the answer.
- They don't cover the figures that only explain an answer: the percent that a failing gap takes, the minutes gained and lost at the limit, and the kWh used or saved.
- They say nothing of a speed under 50 km/h (30 mph), or of a journey whose speed varies.
- They take the curve's power at each percent as given. Of charging, it's proved that each percent goes in at that power or the charger's, whichever is less.
- They say what an answer is, and not that working it out can't panic. The indexes, ranges and sums that aren't proved safe are **checked at run time**, and tested with the figures at the ends of their scales.

### Only tested

- Reading the power off the curve, against answers worked out by hand and a plain version on generated curves.
- That the page keeps the limit that was typed, through generated runs of switching units, other changes, reloads, links and Undo.
- That switching units changes nothing that was entered. Generated trips are typed in a mix of units, and the itinerary is driven along the road that was entered.
- That a typed number counts once you've gone on to anything else, by touch too.
- That scrolling changes nothing, with slanting and crooked swipes from each control on Chromium's emulated touch screen. No real phone has been tried.
- That a × removes only its own row.
- That a reload keeps the trip that's showing, through generated runs of links, changes, Back and Forward. A test's browser restores no page as it was left, so the test of that acts it out.
- That each tab keeps its trip, and that a displaced one is offered back, through generated runs in two tabs. That an offer brings back the trip that it names, through generated runs of making, taking and dismissing them.
- That the page shows the proved figures. The answer, the sum, the itinerary and the table of speeds are read back on generated trips, in both units and on both kinds of road. That includes the gap that's named, what the car arrives with, and the most that it could.
- Entering and unsetting the charge at destination, keeping it through links, reloads, Reset and Undo, and choosing which reason and which speed to give when it can't be met.
- That a fuller start is advised just when it would bring a trip nearer to working, on generated trips.
- That with it unset, the page picks the same plan among equally quick ones, and uses the same words, as before there was such a setting. That rests on the tests from then, whose answers haven't changed.
- Editing the list, reading pasted lines, and keeping the list through links, reloads, Reset and Undo. A list's link is tried with each piece of the list cut out, and each character changed.
- That the itinerary and the list fit 390 pixels.
- The charts. Their layout is checked on generated trips, and what's drawn on a few fixed ones.
- Rounding a figure to show it in other units, and the rest of what the page does: its fields, curve editor and links.

The search is also compared with a plain one that tries every stop and every percent, on routes up to the longest, and on generated lists.

## What it assumes

It's an estimate, and nothing here has been measured against a real car.

- The road is flat and clear, the wind is steady and straight ahead or behind, and the car holds one speed.
- On an even road there's a working charger, with no queue, at every multiple of the spacing. With a list, the chargers are just as they're listed, and right on the road. There's none at the start.
- At 100 km/h (62 mph), three fifths of the consumption is air drag, which grows with the square of the air speed. The rest is the same for each km. Heating is a steady load while driving.
- The charging curve is straight between its points, level before the first, and tapers after the last to a fifth of that point's power. The charger's power caps it. Cold batteries and charging losses are left out.
- Each stop charges to a whole percent.
- Each figure stays in the units that it was entered in, and the plan is for that figure. In other units its box shows the nearest whole number, and says what that's rounded from. Typing the number makes it exact. The itinerary's places are to the nearest km or mile.
- A limit is rounded down. So 120 km/h shows as 74 mph, and is 120 again on switching back. The lowest, 31 mph, shows as 49 km/h, which is then the only speed tried.
- The typical cars are round figures, and not any real model's.

An ordinary trip is worked out in a few hundredths of a second. The largest, 3,000 km with a charger every 20 km and a huge battery, takes about a second, and a list of 60 about half that. Asking to arrive with 90% can make the largest take two or three times as long, since there are more stops to weigh.

## The code

It's all in site/src, with each file's tests and styles beside it.

| | |
|-|-|
| The rules | `trip`, `energy`, `sites`, `route`, `charging`, `search`, `minutes`, `plan` and `sweep`, each built on those before it. `route/proof` and `search/proof` say why those are right, `upgrades` why a better list never hurts, and `destination` what asking for a charge there changes |
| Entries and words | `settings`, `chargers`, `cars`, `link`, `wording` |
| The charts' geometry | `axis`, `speed_plot`, `battery_plot`, `curve_plot` |
| The state | `state` |
| Telling a slide from a scroll | `gesture` |
| The views | `app`, and the rest |

The page uses Stet's look, tabs, toasts, icons and data tables. It leaves out extra/zoomable, since a drag on the chart picks a speed and zooming would scale its labels; widgets/tooltips, since the chart's readout follows the pointer and not an element, and the hints are always in sight; widgets/range_slider, since each slider has one thumb; and the data table's grid for the list of chargers, since the list sits in the narrow panel beside the answer, and its boxes have to take and turn down entries as the others do.
