# Reviews

## 2027-01-09, at e1b56f2

**Tried on the page, in Chromium:** exhibits in eleven windows, from a small phone's to 1440 by 900; double clicks on the exhibit's buttons; the same leaf twice; losing the GPU during an exhibit; 150 random steps; and growing a bunny, plucking it at 144 frames a second, rolling it out and reloading.

**Tried below the page:** twelve more five-minute games, and over 550 plucks of played bunnies, in the open, at the wall, in a corner and near the gap.

No fiber was lost or copied, no forecast was wrong, nothing panicked, and all 47 prizes from the long games were read back as they were won. I didn't try a real GPU, or a browser that refuses its storage.

### Bugs, worst first
1. **A piece that's plucked near the gap can become a saved prize that nobody rolled out.**
   - Input: in a window of aspect 1.6, a bunny of 200 hairs lies at (720, 240), in the world's millimeters. A bunny of 40 hairs, 32 lint and 28 ferret fur joins it from (720, 180), on the fringe's side. Move the pointer onto it, click it, choose the bunny of 100, press "Pluck it out", and touch nothing more. I sent these to a `Visit`.
   - Right answer: the piece is on the floor, as in the ticket's case 2 and in README.md. It's for the viewer to roll a prize out.
   - What it did: a quarter of a second later, the piece was on the shelf and on show, as a prize with Featherweight. A prize can't go back to the floor, or be removed. It's the same from 160 to 300 mm from the fringe, and with "Leave it in pieces" from 160 to 240. "Put it back whole" shelves nothing.
   - In played games it happened in 3 of 26 plucks of a piece with an award near the gap. Once, a third prize of 304 fibers, plucked from a bunny of 1,194, was shelved in the very next step.
2. **Rows are cut off, so a piece's size and time can't be read.**
   - Input: grow a third prize as `grow_a_prize` does in the tests, and open it in a window of 320 by 640.
   - Right answer: the row reads "Captain Snaggle, 82", "snagged by hair at 0:09". Rows are the only place that gives a piece's size and time, and pieces are chosen for plucking by them.
   - What it did: it shows "Captain Snagg…", "snagged by hair at …". None of the three bunnies' times shows. Choosing the row doesn't help, it has no tooltip, and it doesn't scroll sideways. It's the same at 1024 by 768, and at 1280 by 720 one time is still cut off. At 640 by 320, "Baron Fluffington, 25" in a built prize is just "Baro…".
3. **Clicking a leaf a second time doesn't find its row.**
   - Input: at 1440 by 900, open the first leader, and click the leaf of its fourth row, a lint. Scroll the rows to their end, and click that leaf again. Or, in a history with a folded row, click a leaf under it, close the fold, and click the leaf again.
   - Right answer: the row comes into sight, as it did the first time. README.md says that a leaf finds its row, even inside a fold.
   - What it did: nothing. The list stays where it is, and the fold stays shut. No row in sight is marked, though on the floor bunny "Pluck it out" is still enabled for that lint.

### For the owner to decide
- **A bunny that joined can seldom be plucked out alone,** which is what the ticket was for. This is README.md's open question. In 24 leaders from played games, only 6 of the 86 bunnies that had joined directly would come out alone. For 32 of them, more fibers would fall off with the piece than were in it. Of all 4,234 pieces, 2,954 would come out alone. The exhibit says how many would fall off, but not which, and a pluck can't be undone.
- **A plucked piece is sometimes snagged again with no help.** In 14 of 537 plucks, it was back in its bunny within six seconds, with the pointer untouched. That was commonest in a corner, at 6 of 135.

## 2027-01-09, at f1c26c7

This one looked where the first didn't, and didn't try its three bugs again.

**Tried on the built page, in Chromium in real time:** winning a prize with storage blocked, and after the site's data was cleared; leaving the page and coming back; taps and pinches on an emulated phone; where an exhibit opens, in fifteen windows; the storage warning over the card and an exhibit; a square window and a 4:1 one; and winding a played leader of 1,708 fibers and leaving it in pieces. That kept 60 frames a second with the GPU's drawing left out. In a copy that starts with two prizes in the gap, each was shown in turn, whether closed by a click, Enter or Escape.

**Tried below the page:** half an hour untouched in each of three shapes of window; the slider on 24 played leaders; and leaders left to the ferret and the slippers. Featherweight and Crumb Catcher were both won in play, with the help of plucking, and the leader on the page earned Dynasty.

No fiber or prize was lost, and nothing panicked. I didn't try a real GPU, a real phone or another browser.

### Bug
1. **On a phone, zooming in an exhibit leaves the floor stuck zoomed in.**
   - Input: on a touch screen of 390 by 664, open the leader, and spread two fingers on the lower left of its panel, as one would to read the rows. Mine zoomed to 1.84 times. Tap "Put it back whole", and then pinch to zoom out.
   - Right answer: the whole floor is in sight again, or a pinch brings it back. The game can't be played without the gap.
   - What it did: under a third of the page showed. The gap, the shelf and the header's buttons were out of sight, and the hint and the score were cut off. Pinching in four places, dragging and a double tap neither zoomed nor panned it, and a reload kept the zoom. The one way out that I found is to tap a bunny that's in sight and pinch inside its exhibit, which nothing suggests.

### For the owner to decide
- **On a phone, a floor bunny's exhibit opens with its name and its four measures out of sight.** The panel starts scrolled to its end, by 128 to 250 pixels, in all seven phone windows that I tried, from 320 by 640 to 412 by 915, and 844 by 390. Scrolling it up shows them. That keeps the buttons in sight, as the ticket's case 7 asks, but the measures are what a piece is plucked for.
- **A leader can become a prize that nobody rolled out, with no pluck.** README.md says that sparing a leader doesn't cover the ferret's drafts. Of 22 played leaders with a ribbon, left in the middle or front of the floor for 90 seconds while the pointer only twitched in a far corner, one went out while the ferret was in. Of 27 more, one went out within eight seconds of a poke at the ferret. Both lay within 160 mm of the fringe. Such a bunny can't be grown any further. I saw this through a `Visit`, and not in three tries on the page.
- **The slider's pieces are snagged again too,** like the plucked ones in the first review. With 10 pieces picked off each of 24 played leaders, 16 of the 240 were back within ten seconds, in 8 of the leaders, with the pointer untouched. So what the slider forecast may not last.
