# Reviews

## 2027-01-09, of ed0bc45

I ran the built site in Chromium, by mouse, keys and touch. I compared 1,400 generated trips, in mixed units and on both kinds of road, with a model in exact fractions: the best speed, each arrival, and the totals of the rows in view in the table of speeds. Seven differed, all as in bug 3. I also tried the reasons given for impossible trips, odd names, entries and pastes, damaged links, Reset, Undo, two tabs, Back and Forward, 149 stops, 60 chargers and a phone's width. Nothing panicked, no plan broke the limit, the reserve or the charge at destination, and the largest trip took 2.3 s.

### Bugs

**1. A double click on a charger's × removes two chargers, for good.**
- *Input:* in a window of 1280 × 900, choose Stops and Listed, and paste these lines. Then double-click Orchard's ×.

      Orchard, 70, 150
      Fish & Chips, Dock Road, 145, 300
      Ridge, 200, 50
      Quarry, 265, 150
      , 310, 22
      Café #2, 380, 150

- *Right:* only Orchard goes, since it's the only one that was chosen. Or else what went can be brought back.
- *Seen:* "Fish & Chips, Dock Road" goes too, with no notice and no Undo, and is still gone after a reload. A double tap on a phone does the same, and so does a double click on a curve point's ×.

**2. After Back or Forward, the trip on the screen isn't the one that the tab keeps.**
- *Input:* set the trip's length to 777. In the same tab, open a link to another trip, and change its length to 450. Ignore "Bring it back", and press the browser's Back, which shows the 777 km trip. Reload.
- *Right:* a reload keeps the trip that's showing, as README.md says that each tab does.
- *Seen:* the 450 km trip replaces it, with no notice, and the 777 km one is saved nowhere.
- *Also:* open a link to a 400 km trip with a list, and then one that differs only in its list. Change the length to 300, and press Back and then Forward. The page shows the first link's trip, of 400 km, and a reload turns it into the 300 km one.

**3. A journey that uses an exact percent is counted as using one more, so a speed that works is called impossible.** It errs on the safe side. I saw it only with miles or heating.
- *Input:* miles, a trip of 100, an empty list, a limit of 62, no wind or heating, 60 kWh, 300 Wh/mi, a start of 100%, a reserve of 10%, and 50% at destination.
- *Right:* 62 mph, arriving with 50%. The box says that the consumption is "At 62 mph, heating off", so the trip takes 30 of the 60 kWh. The ticket's cases 2 and 6 allow an exact fit, and the same numbers in km, with a limit of 100, do work.
- *Seen:* 61 mph, and "At your limit of 62 mph, the car could arrive with 49% at most, where 50% was asked for."
- *Also:* unset the charge and make the trip 180 miles, which takes just the 90% that there is. At 62 mph it's "impossible", and "takes 91%". And 150 km at 75 km/h, with a headwind of 25, 2 kW of heating, 50 kWh and 200 Wh/km, takes just 68%, but arrives with "31%".

README.md does say that energy is rounded up, but it also called these percents "true" and "exact".

### For the owner to decide

These follow README.md, but each could hurt someone. I saw them all.

- **Should a pasted line with tabs be split at commas too?** A spreadsheet's `Mill⇥1,200⇥150` is taken without warning as a charger at 200 km, and a 400 km trip is then told to reach it with 20% and charge there. `Mill⇥200,5⇥150` puts one at 5 km. A fourth column shifts the figures too: `Mill, 100, 150, 20` is 20 kW at 150 km.
- **Should a link's checksum cover the whole trip?** A link that has lost `destination_charge=40`, or a letter of that name, opens with no warning and plans to arrive with 10%. One that has lost a point of the curve, or whose limit went from 100 to 190, opens too.
- **Should a link offer back the tab's own trip?** Enter 777 km in one tab, change it to 888 in a second, and then open a link in the first and change it. Only the 888 km trip is offered back.
- **Should Undo be undoable?** Reset, enter something new and press Undo, and what was entered is gone. Pasting has no Undo at all, so the same lines pasted twice have to be removed one by one.
- **Should "Impossible" suggest going slower than 50 km/h?** With the ticket's car and no chargers, 420 km is impossible, though by the page's own formula 45 km/h would do it.
- **Should the advice for a list mention a fuller start?** With a start of 8% and a reserve of 10%, it says "Try a charger in that gap, a smaller reserve or less heating", and only the second of those can help.

## 2027-01-09, a second look, of 14eb08d

I ran the built site in Chromium, and looked where the review above didn't: scrolling by finger, notices left unanswered, the curve editor, swapping cars, held keys, drags that end outside a chart, sorting the table of speeds, blocked storage, and widths from 320 to 1,280. The phone was Chromium's emulated one, at 390 × 800. On 300 generated trips, of which 211 were possible, I read back the itinerary's sums, both charts' points, the minutes gained and lost, and the kWh saved, at the best speed and the others that the answer names. All agreed. In 900 random clicks, drags and entries, nothing panicked, and each of 30 reloads kept the answer. The code hasn't changed since the review above, so its bugs are still open.

### Bugs

These are numbered on from those above, worst first.

**4. On a phone, scrolling the page can change the limit or the reserve.**
- *Input:* on the example trip, type a speed limit of 100. Put a finger on that slider's track, near its right end, and swipe straight up to scroll.
- *Right:* the page scrolls, and the limit stays at 100. SPEC.md says that the recommendation never exceeds the entered limit, and the driver entered no other.
- *Seen:* the page scrolls, the limit becomes 190, and the recommendation goes from 100 to 124 km/h. There's no notice and no Undo, and it's still 190 after a reload.
- *Also:* the same swipe from the left end of the Reserve slider turns 10% into 0%, and the plan then reaches every stop with 0%.

A bare slider does this in Chromium too. But here seven of them span the panel that has to be scrolled past to reach the itinerary.

**5. "Bring it back" can change which trip it offers, and the first is then lost.**
- *Input:* set the trip's length to 777, and close the tab. Open a link to a 400 km trip, and set its limit to 120. Leave "Bring it back" showing. In a second tab, open a link to a 600 km trip, and set its limit to 120. Go back to the first tab, set its limit to 130, and press "Bring it back".
- *Right:* the 777 km trip can still be had. README.md says that a displaced trip can be brought back until its notice goes, and nobody answered or dismissed this one. Pressed just before the last change, it does give the 777 km trip.
- *Seen:* the first tab has one notice, in the same words, before and after that change. Pressing it gives the 600 km trip, which is open in the other tab anyway. That tab's notice gives the 400 km one. The 777 km trip is saved nowhere.

**6. A whole link is called damaged, if a cut one was tried first.**
- *Input:* take a link to a 400 km trip with five listed chargers, and open it without its last 30 characters. It's rightly refused. Then open the whole link in the same tab.
- *Right:* the trip opens, and nothing says that it's the wrong one.
- *Seen:* the trip opens, but the error "That link is incomplete or damaged, so this isn't its trip" stays over it, and doesn't time out.

**7. On a phone, scrolling from the chart swaps the itinerary for another speed's.**
- *Input:* on the example trip, put a finger on the chart of journey time, near its right edge, and swipe straight up to scroll.
- *Right:* the itinerary is still that of the best speed, 124 km/h. The project's own test says that "a touch that turns into a scroll picks nothing".
- *Seen:* it's that of 153 km/h, with five stops in place of four. Its heading does say so, while the answer still says 124.

### For the owner to decide

I saw all of these. None breaks a rule in SPEC.md or README.md.

- **Should "Add a point" change the answer?** The new point lies on the drawn curve, but if it comes last, the taper is worked out again from it. Take the example with 600 km, a spacing of 200 and just the points 10%, 150 kW and 50%, 100 kW. One press turns 100 km/h in 7 h 39 min into 98 km/h in 7 h 47 min, before anything is typed.
- **Should two points at one percent be able to step up?** They always step down, whichever was entered first, and only the drawing shows it. A battery that takes 50 kW up to 20%, and 150 kW from there to 80%, is read as climbing to 150, dropping to 50 and climbing again. On the example trip that gives 151 km/h in 5 h 21 min. With the 150 kW point at 21%, it's 160 km/h in 4 h 59 min.
- **Should a held key plan the trip for every step?** Thirty repeats of an arrow key on the Reserve slider, which is a second's worth, kept the page busy for 28 s on a 3,000 km trip with a charger every 20 km, 200 kWh, 100 Wh/km, a tailwind of 60, a limit of 200 and 90% at destination. It was 3 s with 1,500 km and 100 kWh, and the example kept up.
