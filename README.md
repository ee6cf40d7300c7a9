# Fastest Electric Cruising Speed

This page plans a road trip in an electric car. Past some speed, driving faster loses more time at chargers than it gains on the road. The page finds that speed, and tells you where to stop and how full to charge.

It's written in Stet, whose pages are experimental. It needs no server, and has been tried only in Chromium.

## Plan a trip

With Stet and Node 22.15 or later, run this in the project's folder, and open http://127.0.0.1:8080.

    stet run --watch

A first visit shows an example trip, and **Reset** brings it back. Starting from that:

1. Under **Trip**, type a trip length of 600, a charger spacing of 100 and a speed limit of 150. Press Enter after each.
2. Under **Car and curve**, start from the typical car "Family crossover".

The page answers:

> **Cruise at 132 km/h**
>
> Charge to 55% at each of 4 stops, and arrive in 6 h 22 min.
>
> At your limit of 150 km/h, you'd gain 33 min on the road and lose 38 min at chargers.
>
> In no hurry? At 124 km/h you'd arrive 9 min later and save 15 kWh.

Below that, it lists the stops, at 200, 300, 400 and 500 km. Click the chart to see the journey at any other speed.

You can also set the wind, the heating, your reserve and the charge to arrive with, enter your own car and its charging curve, or list the road's real chargers under **Stops**. The page works in km or miles, and **Copy link** shares the trip.

## What it assumes

The answer is an estimate, and nothing here has been measured against a real car. The typical cars are round figures, and not any real model's.

- The road is flat and clear, the wind is steady and straight ahead or behind, and the car holds one speed.
- An even road has a working charger, with no queue, at every multiple of the spacing. Listed chargers are just as listed, and right on the road. There's none at the start.
- At 100 km/h (62 mph), three fifths of the consumption is air drag, which grows with the square of the air speed. The rest is the same for each km. Heating is a steady load while driving.
- The charging curve is straight between its points, level before the first, and tapers after the last to a fifth of that point's power. Each charger's power caps it, and each stop charges to a whole percent. Cold batteries and charging losses are left out.

## The rules

### Speeds and units

- The page tries every whole speed from 50 km/h (30 mph) to the limit, and names those that it tried.
- Each figure stays in the units that it was entered in, and the plan is for that figure. In other units, its box shows the nearest whole number and says what that's rounded from. Typing the number makes it exact. The itinerary's places are to the nearest km or mile.
- A limit is rounded down, so 120 km/h shows as 74 mph, and is 120 again on switching back. The lowest is 50 km/h or 31 mph, and 31 mph shows as 49 km/h, which is then the only speed tried.

### Entries and touch

- Any box turns down a bad entry with a message, and the earlier value stays in force.
- A swipe that scrolls changes no setting or picked speed, wherever it starts. A finger on a slider or the chart of journey time counts once it slides sideways, or lifts as from a tap. On the charging curve, it drags the points and doesn't scroll.
- A × removes one charger or one point of the curve, even at a double click, a double tap or a held key.

### Chargers

- A trip has evenly spaced chargers, or a list of up to 60. Switching loses neither, and hides the settings and sentences that don't apply. An empty list is a road with no chargers.
- A listed charger has a name of up to 40 Unicode code points, which may be empty, and a whole distance from the start, from 1 to 3,000 km (1,864 miles). It has a power from 10 to 400 kW, 0 to 120 extra minutes, which count only if the car stops there, and an "Out of service" switch.
- The list keeps the order of entry. "Add a charger" adds one of 150 kW, 50 km or miles beyond the last in the list, and it counts at once.
- A charger at or past the destination stays listed, is marked as unused, and is ignored.
- With a list, the itinerary gives each stop's name and power, and calls one with no name "Stop 2". On a phone, its rows are cards. The battery chart marks the chargers before the destination, and those out of service look different.

### Pasting chargers

- Each line has a name, a distance in the units shown and a power, between commas or tabs. The name may be left out. Blank lines are skipped, but count when lines are numbered.
- If a line is bad, or the list would pass 60, nothing is added, the text is kept, and the page says which line and why.
- A line with a tab is split only at tabs, and is bad if it has more than three fields, empty ones included. So its name may have commas, but no tab. A number can't have a comma in it.
- Any other line is split at commas. The last two fields are the numbers, and all before them is the name. It's bad if it has four or more fields and the third from the end is a number, whole or not, as in `Mill, 1,200, 150` or `Mill, 100, 150, 20`. So a name such as "Inn, 12" needs tabs.

### The charge at destination

- It's a whole percent from 0 to 90, or unset, as it is at first. Emptying its box unsets it.
- When it's set, each speed is planned to arrive with at least that much, and the answer says what the car arrives with.
- Asking for less than the reserve changes no plan, and the box's hint says so.

### When a speed is impossible

- The page names the first gap that fails, by its two ends if there's a list, with the percent that it takes and the percent above the reserve.
- If no gap fails, it gives the charge that was asked for at the destination, and the most that the car could arrive with, rounded down.
- If no speed works, it explains the thriftiest. It advises a fuller start just when the start is under 100%, and at that speed either the first gap fails, or the charge at destination does with no working charger on the way. With a start at or under the reserve, the advice is only a fuller start or a smaller reserve.

### Saving, links and Undo

- Links, reloads, Reset and Undo cover the whole trip, including its limit, kind of road, list and charge at destination. So Undo overwrites anything entered since, though undoing the choice of a typical car restores just the car.
- Each tab keeps its own trip, and the last to be changed is remembered for your next visit.
- An address with a whole link shows that link's trip, and any other shows the tab's own. A reload keeps the trip that's showing, after Back or Forward too, so long as the browser lets the page save. If Back restores a page as it was left, the trip on it becomes the tab's own again.
- If a change displaces a remembered trip that the tab wasn't showing, as after following a link, the page offers to bring that back. An offer gives its trip's length, in that trip's units, and never changes its trip. No trip is on offer twice. A tab keeps only its oldest unanswered offer and its newest, so any between them are gone.
- A trip that's reset or displaced can be brought back only until its notice goes, or the page is left.
- A link that's damaged or cut short is refused. Its list follows a `#`, with a checksum, so any change to the list counts as damage.
- A link or a saved trip opens evenly spaced if it names no list, and with the charge at destination unset if it names none.

## Known limits

- A speed that's too slow to be tried might make a trip that's called impossible.
- Energy is rounded up, by less than 2 mWh for each km. That errs on the safe side, but with miles or heating, a journey that takes exactly 50% can be counted as taking a little more. It then arrives with 49%, and is impossible if 50% was asked for. The page can also pass over a quicker plan that would have just kept the reserve.
- A new last point on the curve moves the taper, and two points at one percent step down.
- Pasting can't catch every slip. Three fields are always a name, a distance and a power, so `1,200, 150` is "1" at 200, `Mill 1,200, 150` is "Mill 1" at 200, and `100, 150, 20` is "100" at 150. A figure with its unit isn't a number, so `Mill, 100 km, 150, 20` is "Mill, 100 km" at 150.
- Only a link's list has a checksum, so another figure that's changed to a valid number still reads.
- A link that's opened over a tab's own trip offers back only the remembered one.
- The notice of a damaged link stays until it's dismissed, even over a good link.
- A touch that only stops a gliding page counts as a tap, if it lands on a slider or on the chart of journey time.
- A held key can be slow on the largest trips. An ordinary trip is planned in a few hundredths of a second, but 3,000 km with a charger every 20 km and a huge battery takes up to about a second. Asking to arrive with 90% can make that two or three times as long.

## What's proved

These hold for every trip, on its figures as they were entered, in any mix of km and miles. They count energy by the formula above, rounded up.

- **The recommended speed is never over the limit that was entered,** whichever units the limit and the speed are in. Changing a setting that has a slider leaves the rest of the trip as it was entered. (trip.stet, settings.stet, sweep.stet)
- **Nothing beats the recommendation.** If any journey keeps the reserve and arrives with the charge that was asked for, then there's a recommendation, and it arrives no later. That covers every whole speed from 50 km/h (30 mph) to the limit, every choice of working chargers, and every whole percent to charge to. If two speeds tie to the millisecond, the slower is recommended. (search.stet, sweep.stet)
- **No plan takes the battery below the reserve,** anywhere on the road. Each runs from the start to the destination, and never charges past 100%. (energy.stet, route.stet, sweep.stet)
- **Every plan arrives with at least the charge that was asked for,** and its percent on arriving is rounded down. Asking rules out just the journeys that end with less, so it asks nothing of the stops, and never lowers the reserve. (sweep.stet, plan.stet, destination.stet)
- **A plan stops only at chargers,** and at no more than one in each place. With a list, they're listed ones that are in service and come before the destination. Each stop is timed by its own charger's power, and its stopping time is the time lost per stop plus that charger's extra minutes. (sites.stet, charging.stet, plan.stet, sweep.stet)
- **A better list never hurts.** Adding a charger, putting one back in service, raising its power or cutting its extra minutes never makes the best journey longer, or a possible speed slower or impossible. (upgrades.stet)
- **Driving, charging and stopping minutes add up exactly to the total.** The total is the time that the plan takes, to the nearest minute. (minutes.stet, plan.stet)
- **The itinerary matches the plan.** Each row has the plan's charger, the charge on arriving, rounded down, and the percent to charge to. The rows add up to the journey's driving, charging, stopping and total minutes, and the last "Time so far" is the total. To make them add up, a row's driving may be off by a minute and a half, and its charging by two. (plan.stet)
- **A speed is impossible just when it can't bridge some gap and keep the reserve, or can't arrive with what was asked for.** The first gap is driven on the starting charge, and later ones on a full battery. No way of stopping could make such a speed work, and the gap that's found is the first to fail. On an even road, that's always the first gap. (route.stet, sweep.stet)
- **The most that the car could arrive with can be had.** At a speed that bridges every gap, asking for that percent or less gives a plan, and asking for more doesn't. A gap that fails is the same one, whatever is asked for. (route.stet, destination.stet)
- **A paste never takes the list past 60.** (chargers.stet)

The proofs say nothing of speeds that aren't tried, or of a varying speed. They take the curve's power at each percent as given, and show that each percent goes in at that power or the charger's, whichever is less. They don't rule out a panic. The indexes, ranges and sums that aren't proved safe are checked at run time, and tested at the ends of the scales.

## What's only tested

The proofs cover the plans, and everything around them is only tested.

- **Reading the power off the curve** is compared with answers worked out by hand, and with a plain version on generated curves.
- **What the page shows** is read back on generated trips, in both units and on both kinds of road. That includes the figures that only explain an answer, such as the percent that a failing gap takes, the minutes gained and lost at the limit, and the kWh used or saved. The advice and the charts' layout are tested on generated trips too, and the drawings on a few fixed ones.
- **Keeping what you entered** is tested through generated runs of switching units, changes in two tabs, reloads, links, Back, Forward, offers and Undo. A list's link is tried with each piece of the list cut out, and each character changed. A test's browser restores no page as it was left, so the test of that acts it out.
- **The controls** are tested too: the boxes, the curve editor, the list, pasting, the ×, and fitting 390 pixels. A typed number has to count once you've gone on to anything else. Touch is tried with slanting and crooked swipes on Chromium's emulated screen, but on no real phone.

The proved search is also compared with a plain one that tries every stop and every percent.

## The code

    stet prove --thorough
    stet test --thorough --scripts
    stet release                      # does both, and writes the site to site/dist

The code is in site/src.

| Job | Modules |
|-|-|
| Planning | `trip`, `energy`, `sites`, `route`, `charging`, `search`, `minutes`, `plan` and `sweep` each build on those before. |
| Proofs | `route/proof` and `search/proof` cover the plans, `upgrades` a better list, and `destination` the charge there. |
| Entries | `settings`, `chargers`, `cars` and `link` define and read entries. |
| Explaining | `obstacle` finds why a speed is impossible, and `wording` puts results into words. |
| State | `state` holds the trip and keeps it from being lost, `edits` changes it, and `results` has its plans and the picked speed. |
| Geometry | `axis`, `speed_plot`, `battery_plot` and `curve_plot` lay out the charts, and `gesture` tells a slide from a scroll. |
| Views | `app` is the page, and the other modules are its parts. |

A module's styles and tests are beside it, under the same name. The rules that span the page are tested in site/src/page, with a file each for `saving`, `links`, `offers`, `units`, `limit`, `destination`, `scrolling` and `figures`. extremes.tests tries the ends of the scales. Shared helpers are in samples.tests and page_steps.tests.

The spec functions, the plain searches and the tests' own sums and wording look like copies on purpose. Keep them apart from the code that they check.

The page uses Stet's look, tabs, toasts, icons and data tables. It leaves out these parts:

- extra/zoomable would scale the chart's labels, and a drag there already picks a speed.
- widgets/tooltips follow an element, but the chart's readout follows the pointer, and the hints are always in sight.
- widgets/range_slider has two thumbs, and each slider here has one.
- The data table's grid doesn't suit the list of chargers, which sits in a narrow panel, and whose boxes have to take and turn down entries as the others do.
