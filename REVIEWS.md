# Reviews

## 2027-01-09, of 917b2ef

This one looked where the review below didn't: at the built page in real time, with fingers, and at how the flock splits in other layouts. The code is the same, so that review's two bugs still stand. Unless a line says otherwise, one duck in eight is pushy, the flock number is 1, and the page was opened paused.

### Bugs

**1. A pinch with a finger on a terrace doesn't zoom. It throws peas, starts a paused pond, and changes the experiment's record.**

- **Input:** on a touch screen of 390 by 800, start "Two to one". Put two fingers down together, one on Orchard's terrace at (343, 503) and one on the water at (243, 503). Spread them to twice as far apart, in a little under a second. Run to 1:00, and save.
- **Right:** the park doubles in size and stays paused, and the file is that of a run that was left alone. README.md says "pinch to zoom", that "a pinch throws nothing", and that the record is the same "however you pause, hurry, zoom or follow ducks". All of that holds for the same pinch 70 pixels to the left.
- **Seen:** nothing zooms, the pond starts, and "You" stand on Heron Point and throw 240 peas. 72 of the file's first 96 lines of figures differ. At 1:00, Orchard has 782 ducks, where it should have 871.
- It happens in the opening pond too, whichever finger lands first, and in a test's tab, by `finger_down("Who feeds at Orchard", …)`. The rings are on the terraces, so that's a likely place to pinch.
- **With both fingers on a terrace,** which is 185 pixels wide at four times the zoom, closing them does nothing. Spreading them magnifies the whole page five times instead of the park, which puts the toolbar out of view until you pinch back.

**2. A double click on "Start" throws peas into the new experiment.** This is a lesser one, since the dialog has gone by the second click, and the owner may prefer to call that a click on the water.

- **Input:** in a window of 1,280 by 760, click "Experiment", and double-click "Start". Run to 1:00, and save.
- **Right:** the same run as after one click, still paused at 0:00. The ticket for experiments says that "Start" takes your hand away and keeps your pace.
- **Seen:** the pond starts, and "You" stand on Reed Bed for 25 seconds. The file has `5,Reed Bed,You,,60,417,48`, and 76 of its first 96 lines of figures differ.
- A double click on a menu's item that's over the water throws too, as with "Generous" at Orchard.

### For the owner to decide

- **A generous and a stingy feeder can split 8 points from the food,** so the earlier review's second bug isn't only at low steady rates. Start "My feeders" with Generous at Old Ferry and Stingy at Mill Steps. At 10:00, the table gives Mill Steps 25% of the food and 33% of the ducks. Four other pairs of banks were 4 to 7 points off.
- **A feeder that has made way for you is hidden from its menu, which can still change it.** Put Steady 400 on all eight banks, and throw from Willows. Its menu has nothing checked, and offers "Steady, 100 peas a second". Picking that cuts the feeder's rate to 100, and "Nobody" sends the feeder home as well as you.
- **An hour's chart of an erratic feeder can't be read.** In "A day in the park" at 62:00, Boathouse's food line is a nearly solid band that hides most of its duck line.
- **The down arrow doesn't scroll the record** in a short window, such as 1,280 by 400, though it scrolls "How it works". Page Down does.

### What else was tried, and held

- The built page ran "A day in the park" to 62:00 on fast forward, with the record open. It kept nearly full pace and logged no error, and its JavaScript heap stayed under 10 MB. The file had 720 entries of 2,400 ducks each, and the table matched sums made from it.
- Mouse and keys: letting go of a throw over the toolbar, over a terrace or outside the window, and a second button during one. Closing a menu by a click or a tap on the water. Shortcuts in menus, with Caps Lock, and with Ctrl or Alt. Holding Enter on "Experiment". A "Move to" list that gains a name while it's open.
- The table's order and the chart's bank as entries come in, windows from 1 by 1 to 5,120 by 1,440, and a browser with no WebGPU.
- Without the page: a second feeder that arrives across the lake at 2:00 had its share by 5:00, to within a point if the two were alike, and five points if not. Steady 400 and 200 split within five points, even on neighboring banks or with half the flock pushy.
- Fingers were Chromium's emulated ones, and drawing was skipped except for pictures. Nothing was run on a real GPU or phone.

## 2027-01-09, of e1308af

Unless a line says otherwise, one duck in eight is pushy, and the flock number is 1.

### Bugs

**1. Early in a run, a duck's catch rate is far below what it has caught, and ducks swim to banks where they expect to do worse.**

- **Input:** open the page paused, at 0:07, and Shift-click the white duck at the top of Boathouse's peas. It's Duck 521, at (876, 376) in a window of 1,032 by 736.
  - **Right:** it has eaten 10 peas in the 7 seconds since the run began, so it's been catching about 70 to 85 a minute.
  - **Seen:** "with 10 peas inside. Lately catching 15.5 a minute."
- **Input:** start "Two to one", and follow Duck 529, which is off Orchard, 39 feet east and 28 north of the lake's middle, at 8.6 seconds.
  - **Right:** it stays. It has eaten 6 peas there, which is about 40 a minute, and expects 20.2 at Old Ferry. SPEC.md has a duck move only when its gain covers the swim, and README.md says that it never sets out for a bank "where it expects to do no better".
  - **Seen:** "with 6 peas inside… Was catching 12.0 a minute when it looked. Expects 20.2 a minute at Old Ferry. Gain in 36 s 5.0 peas. Cost of swim 4.9 peas. The gain covers the swim, so off it goes."
- **How many:** in the first 40 seconds of that run, 2,096 ducks make a first move. Going by the peas in their bellies, the gain doesn't cover the swim for 190 of them, and 134 expect no more than they've been catching. At 0:15, the ducks that have eaten and not yet moved show 14 a minute on average, and have caught 39. At 1:00, it's 26 against 35.
- The claims allow this. A fix will change the saved files, which the tickets pin byte for byte, so it needs the owner's word.

**2. With low steady rates, the flock stays 9 to 11 points from the food.** This is a lesser one, and the owner may prefer to call it a limit.

- **Input:** put steady feeders on Old Ferry and Orchard alone, start "My feeders", and read the record's table at 10:00.
- **Right:** README.md says that the flock splits "within a few points of the food" among steady feeders, and that a poor bank keeps "a few points more" than its share.
- **Seen:** the table below. It's about the same at 3:00, so the flock isn't still settling. With no pushy ducks and flock 7, the first two rows have 42% and 18% of the ducks.

| Old Ferry | Orchard | Orchard's food | Orchard's ducks |
|-:|-:|-:|-:|
| 20 | 10 | 33% | 44% |
| 100 | 10 | 9% | 20% |
| 40 | 20 | 33% | 42% |

With one feeder of 400 and seven of 10, the large one has 85% of the food and 75% of the ducks.

### For the owner to decide

- **A moved feeder's crowd doesn't go with it,** though the ticket says that it does. That's README.md's open question, and its figures for "A day in the park" are right: 146 of 429 ducks follow. A very poor feeder does worse than README.md shows. Start "My feeders" with a lone Steady 10 at Old Ferry, and move it to Heron Point at 2:00. Of Old Ferry's 1,850 ducks, 1,039 are left at 3:00, and 873 at 10:00, with no food. At 50 a second or more, the bank was empty by 10:00.
- **Picking the temper that's already checked brings a new feeder, and the chart doesn't mark it.** In the opening pond, Boathouse's feeder is in a lull from 0:17 until after 0:32. Pick "Erratic" at 0:22, and a flood starts at once. Picking a steady feeder's own rate changes nothing.
- **A swim can take far longer than the 24 seconds or so that it takes to cross the lake.** README.md names this limit. Under random throws and moves, the longest took 50 seconds.

### What else was tried, and held

- In Chromium: two runs of "The swap" with three moves each, one of them losing the GPU midway, saved the same file. Also starting over with the record open, sorting its table, letting go of a held throw behind either dialog, shortcuts in a dialog and in the chart's list, odd flock numbers, menus in desktop and phone windows, and 300 random steps.
- Without the page: random feeders, moves, throws and follows among 2,400 ducks, for four runs of 10 minutes and one of 61. No pea or feeder was lost, no duck or pea left the water, the record's peas matched the ledger, and the record ended with 720 entries. Every change of bank had a gain that covered its cost, by the duck's own figures.
- Eight feeders of 400, and two other mixes of high rates, split within two points of the food.
- Nothing was run on a real GPU or phone.
