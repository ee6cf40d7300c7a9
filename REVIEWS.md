# Reviews

## 2027-01-09, of ed0bc45

I ran the built site in Chromium, by mouse, keys and touch. I compared 1,400 generated trips, in mixed units and on both kinds of road, with a model in exact fractions: the best speed, each arrival, and the totals of the rows in view in the table of speeds. Seven differed, all as in bug 3. I also tried the reasons given for impossible trips, odd names, entries and pastes, damaged links, Reset, Undo, two tabs, Back and Forward, 149 stops, 60 chargers and a phone's width. Nothing panicked, no plan broke the limit, the reserve or the charge at destination, and the largest trip took 2.3 s.

### Bugs

**1. A double click on a charger's × removes two chargers, for good.**
- *Input:* in a window of 1280 × 900, choose Stops and Listed, and paste these lines. Then double-click Orchard's ×.

      Orchard, 70, 150
      Fish & Chips, Dock Road, 145, 300
      Ridge, 200, 50
      Quarry, 265, 150
      , 310, 22
      Café #2, 380, 150

- *Right:* only Orchard goes, since it's the only one that was chosen. Or else what went can be brought back.
- *Seen:* "Fish & Chips, Dock Road" goes too, with no notice and no Undo, and is still gone after a reload. A double tap on a phone does the same, and so does a double click on a curve point's ×.

**2. After Back or Forward, the trip on the screen isn't the one that the tab keeps.**
- *Input:* set the trip's length to 777. In the same tab, open a link to another trip, and change its length to 450. Ignore "Bring it back", and press the browser's Back, which shows the 777 km trip. Reload.
- *Right:* a reload keeps the trip that's showing, as README.md says that each tab does.
- *Seen:* the 450 km trip replaces it, with no notice, and the 777 km one is saved nowhere.
- *Also:* open a link to a 400 km trip with a list, and then one that differs only in its list. Change the length to 300, and press Back and then Forward. The page shows the first link's trip, of 400 km, and a reload turns it into the 300 km one.

**3. A journey that uses an exact percent is counted as using one more, so a speed that works is called impossible.** It errs on the safe side. I saw it only with miles or heating.
- *Input:* miles, a trip of 100, an empty list, a limit of 62, no wind or heating, 60 kWh, 300 Wh/mi, a start of 100%, a reserve of 10%, and 50% at destination.
- *Right:* 62 mph, arriving with 50%. The box says that the consumption is "At 62 mph, heating off", so the trip takes 30 of the 60 kWh. The ticket's cases 2 and 6 allow an exact fit, and the same numbers in km, with a limit of 100, do work.
- *Seen:* 61 mph, and "At your limit of 62 mph, the car could arrive with 49% at most, where 50% was asked for."
- *Also:* unset the charge and make the trip 180 miles, which takes just the 90% that there is. At 62 mph it's "impossible", and "takes 91%". And 150 km at 75 km/h, with a headwind of 25, 2 kW of heating, 50 kWh and 200 Wh/km, takes just 68%, but arrives with "31%".

README.md does say that energy is rounded up, but it also called these percents "true" and "exact".

### For the owner to decide

These follow README.md, but each could hurt someone. I saw them all.

- **Should a pasted line with tabs be split at commas too?** A spreadsheet's `Mill⇥1,200⇥150` is taken without warning as a charger at 200 km, and a 400 km trip is then told to reach it with 20% and charge there. `Mill⇥200,5⇥150` puts one at 5 km. A fourth column shifts the figures too: `Mill, 100, 150, 20` is 20 kW at 150 km.
- **Should a link's checksum cover the whole trip?** A link that has lost `destination_charge=40`, or a letter of that name, opens with no warning and plans to arrive with 10%. One that has lost a point of the curve, or whose limit went from 100 to 190, opens too.
- **Should a link offer back the tab's own trip?** Enter 777 km in one tab, change it to 888 in a second, and then open a link in the first and change it. Only the 888 km trip is offered back.
- **Should Undo be undoable?** Reset, enter something new and press Undo, and what was entered is gone. Pasting has no Undo at all, so the same lines pasted twice have to be removed one by one.
- **Should "Impossible" suggest going slower than 50 km/h?** With the ticket's car and no chargers, 420 km is impossible, though by the page's own formula 45 km/h would do it.
- **Should the advice for a list mention a fuller start?** With a start of 8% and a reserve of 10%, it says "Try a charger in that gap, a smaller reserve or less heating", and only the second of those can help.
