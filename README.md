# Fastest Electric Cruising Speed

A road trip calculator for an electric car. It finds the speed at which driving faster starts to lose more time at chargers than it gains.

Enter the trip's length, the charger spacing, the limit, the wind, the heating and your reserve. Under **Car and curve**, pick a typical car, or give your own battery, consumption and a few points on its charging curve. The page tries every whole speed from 50 km/h (30 mph) to your limit, and shows the best one, where to stop and how full to charge. Click the chart to see the journey at any other speed. It works in km or miles, remembers your last trip, and copies a link to it.

It's written in Stet, whose pages are experimental. It needs no server, and has been tried only in Chromium.

    stet run --watch                  # serves it at http://127.0.0.1:8080 (needs Node 22.15)
    stet prove --thorough
    stet test --thorough --scripts
    stet release                      # writes the site to site/dist

## The rules

These are **proved** for every trip:

- **The recommended speed is never over the limit,** and no speed that was tried has a quicker plan. There's a recommendation whenever any of them is possible. (sweep.stet)
- **No plan takes the battery below the reserve,** anywhere on the road. Each runs from the start to the destination, stops only at chargers, and never charges past 100%. (route.stet, sweep.stet)
- **Driving, charging and stopping minutes add up exactly to the total,** which is the unrounded time to the nearest minute. The itinerary's rows add up to the same four figures. (minutes.stet, plan.stet)
- **A speed is impossible just when it can't bridge the gap** to the first charger, or to the destination if that's nearer, and keep the reserve. No later gap is harder, and no way of stopping could make such a speed safe. (route.stet, sweep.stet)

The proofs take the energy used for each km, and the time to charge, as given. These are **only tested**:

- Those two formulas, against answers worked out by hand.
- That each speed's stops are the quickest ones. The search is compared with a plain one that tries every stop and every percent, on generated routes. A mistake in it could cost time, but couldn't break the rules above.
- All that the page shows and does: its sentences, charts and tables, its fields, units, saving and links.

## What it assumes

It's an estimate, and nothing here has been measured against a real car.

- The road is flat and clear, the wind is steady and straight ahead or behind, and the car holds one speed.
- There's a working charger, with no queue, at every multiple of the spacing. There's none at the start.
- At 100 km/h (62 mph), three fifths of the consumption is air drag, which grows with the square of the air speed. The rest is the same for each km. Heating is a steady load while driving.
- The charging curve is straight between its points, level before the first, and tapers after the last to a fifth of that point's power. The charger's power caps it. Cold batteries and charging losses are left out.
- Each stop charges to a whole percent. Of two speeds that take exactly as long, the slower is recommended.
- A row of the itinerary may be a minute or so from its exact time, so that the rows add up.
- The typical cars are round figures, and not any real model's.

An ordinary trip is worked out in a few hundredths of a second. The largest, 3,000 km with a charger every 20 km and a huge battery, takes most of a second.

## The code

It's all in site/src, with each file's tests and styles beside it.

| | |
|-|-|
| The rules | `trip`, `energy`, `charging`, `route`, `search`, `minutes`, `plan` and `sweep`, each built on those before it |
| Entries and words | `settings`, `cars`, `link`, `wording` |
| The charts' geometry | `axis`, `speed_plot`, `battery_plot`, `curve_plot` |
| The state | `state` |
| The views | `app`, and the rest |

The page uses Stet's look, tabs, toasts, icons and data tables. It leaves out extra/zoomable, since a drag on the chart picks a speed and zooming would scale its labels; widgets/tooltips, since the chart's readout follows the pointer and not an element, and the hints are always in sight; and widgets/range_slider, since each slider has one thumb.
