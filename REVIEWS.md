# Reviews

## 2027-01-09, of e1308af

Unless a line says otherwise, one duck in eight is pushy, and the flock number is 1.

### Bugs

**1. Early in a run, a duck's catch rate is far below what it has caught, and ducks swim to banks where they expect to do worse.**

- **Input:** open the page paused, at 0:07, and Shift-click the white duck at the top of Boathouse's peas. It's Duck 521, at (876, 376) in a window of 1,032 by 736.
  - **Right:** it has eaten 10 peas in the 7 seconds since the run began, so it's been catching about 70 to 85 a minute.
  - **Seen:** "with 10 peas inside. Lately catching 15.5 a minute."
- **Input:** start "Two to one", and follow Duck 529, which is off Orchard, 39 feet east and 28 north of the lake's middle, at 8.6 seconds.
  - **Right:** it stays. It has eaten 6 peas there, which is about 40 a minute, and expects 20.2 at Old Ferry. SPEC.md has a duck move only when its gain covers the swim, and README.md says that it never sets out for a bank "where it expects to do no better".
  - **Seen:** "with 6 peas inside… Was catching 12.0 a minute when it looked. Expects 20.2 a minute at Old Ferry. Gain in 36 s 5.0 peas. Cost of swim 4.9 peas. The gain covers the swim, so off it goes."
- **How many:** in the first 40 seconds of that run, 2,096 ducks make a first move. Going by the peas in their bellies, the gain doesn't cover the swim for 190 of them, and 134 expect no more than they've been catching. At 0:15, the ducks that have eaten and not yet moved show 14 a minute on average, and have caught 39. At 1:00, it's 26 against 35.
- The claims allow this. A fix will change the saved files, which the tickets pin byte for byte, so it needs the owner's word.

**2. With low steady rates, the flock stays 9 to 11 points from the food.** This is a lesser one, and the owner may prefer to call it a limit.

- **Input:** put steady feeders on Old Ferry and Orchard alone, start "My feeders", and read the record's table at 10:00.
- **Right:** README.md says that the flock splits "within a few points of the food" among steady feeders, and that a poor bank keeps "a few points more" than its share.
- **Seen:** the table below. It's about the same at 3:00, so the flock isn't still settling. With no pushy ducks and flock 7, the first two rows have 42% and 18% of the ducks.

| Old Ferry | Orchard | Orchard's food | Orchard's ducks |
|-:|-:|-:|-:|
| 20 | 10 | 33% | 44% |
| 100 | 10 | 9% | 20% |
| 40 | 20 | 33% | 42% |

With one feeder of 400 and seven of 10, the large one has 85% of the food and 75% of the ducks.

### For the owner to decide

- **A moved feeder's crowd doesn't go with it,** though the ticket says that it does. That's README.md's open question, and its figures for "A day in the park" are right: 146 of 429 ducks follow. A very poor feeder does worse than README.md shows. Start "My feeders" with a lone Steady 10 at Old Ferry, and move it to Heron Point at 2:00. Of Old Ferry's 1,850 ducks, 1,039 are left at 3:00, and 873 at 10:00, with no food. At 50 a second or more, the bank was empty by 10:00.
- **Picking the temper that's already checked brings a new feeder, and the chart doesn't mark it.** In the opening pond, Boathouse's feeder is in a lull from 0:17 until after 0:32. Pick "Erratic" at 0:22, and a flood starts at once. Picking a steady feeder's own rate changes nothing.
- **A swim can take far longer than the 24 seconds or so that it takes to cross the lake.** README.md names this limit. Under random throws and moves, the longest took 50 seconds.

### What else was tried, and held

- In Chromium: two runs of "The swap" with three moves each, one of them losing the GPU midway, saved the same file. Also starting over with the record open, sorting its table, letting go of a held throw behind either dialog, shortcuts in a dialog and in the chart's list, odd flock numbers, menus in desktop and phone windows, and 300 random steps.
- Without the page: random feeders, moves, throws and follows among 2,400 ducks, for four runs of 10 minutes and one of 61. No pea or feeder was lost, no duck or pea left the water, the record's peas matched the ledger, and the record ended with 720 entries. Every change of bank had a gain that covered its cost, by the duck's own figures.
- Eight feeders of 400, and two other mixes of high rates, split within two points of the food.
- Nothing was run on a real GPU or phone.
