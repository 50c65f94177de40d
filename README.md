# Fair Shares at the Pond

Anyone who has fed ducks has seen the crowd rearrange itself when a second person arrives. This page lets you watch that happen to 2,400 ducks, and run experiments on it. Nobody tells the ducks where to go. Each knows only what it has lately caught and what it has seen thrown. Even so, each feeder's share of the ducks comes near their share of the food, within the [limits](#limits).

## What you're looking at

You see a lake in a park, from above. A day there lasts four minutes.

- The lake has eight named **banks**, and every duck belongs to one of them. Each bank has a **terrace**, which is the round patch of paving where one person can stand.
- A **feeder** stands on a terrace and throws peas. A generous one throws big handfuls, and a stingy one small ones. An erratic one throws in **floods**, and rests in the **lulls** between them. A steady one throws at a rate that you choose.
- Two **rings** are set in a terrace. The green one is that bank's share of the last 15 seconds' peas. The white one is its share of the ducks, with gray for those still on their way.
- A **tag** is the label beside a terrace. It says who is there, gives the two rings in figures, and draws how they've lately gone.
- A duck that's changing places leaves a **wake**, in the color of the person that it's bound for. The big white ducks are **pushy**, and take more than their share.
- The **ledger**, at the bottom of the window, counts the peas that are eaten, floating and sunk. In a larger window, it also says how many ducks are on their way, and how the pushy ones are doing.
- The **record** is a panel with a chart and a table of the present **run**, which is all that has happened since the clock read 0:00.

## Running it

It's written in Stet, and needs a browser that has WebGPU.

    stet run      # serves it at http://127.0.0.1:8080
    stet test     # runs the tests, which take ten minutes or more and need Chromium
    stet prove    # proves the claims

### A first experiment

If one feeder throws twice as much as another, do the ducks divide two to one?

1. Click "Experiment". Leave the scene as "Two to one", the pushy ducks as "One in eight" and the flock number as 1, and click "Start". Old Ferry now throws 400 peas a second, and Orchard 200.
2. Click "Record", and then the fast forward button. Don't click the water, since that would throw peas of your own.
3. As the clock nears 3:00, click the play button to slow down. Pause once the table is headed "Shares from 2:00 to 3:00". It has these rows, and 0% in all the others:

| Bank | Food | Ducks |
|-|-:|-:|
| Old Ferry | 67% | 61% |
| Willows | 0% | 2% |
| Orchard | 33% | 37% |

So they nearly do. The flock number settles all chance, so you'll get these figures every time. "Save" writes the record as a CSV file.

### What else you can do

- **Click a terrace** to put a feeder on it, or to send one home. A steady one throws 10 to 400 peas a second, in tens.
- **Move a feeder** by "Move to" in its terrace's menu, which lists the terraces that have neither a feeder nor you. It's there at once, but its crowd isn't sent along. Each duck chooses for itself, as it sees where the peas now land.
- **Hold the water** to throw peas yourself, from the nearest free bank.
- **Follow a duck,** by the button or a Shift-click. Its **card** shows it weighing each move against the swim, and says if it's been left behind, or saw no peas land at the bank that it weighed.
- **Try another scene.** In "The swap", two feeders exchange their rates at 2:00. "A day in the park" has a generous, a stingy and an erratic feeder, and "My feeders" has the ones that you've set out.
- **Look around.** Scroll or pinch to zoom, and drag the land or use the arrow keys to move. E opens "Experiment", R opens the record, and `?` lists all the keys.

## What's proved, and what's only tested

The pond's bookkeeping and the ducks' choices are proved, for any lake, of any size or age. No pea is lost or counted twice. A duck changes banks only when its expected gain covers the swim, and what it believes of a bank comes only from peas that it has seen land. It's also proved that the record counts each pea once, that a steady feeder's handfuls add up to its rate, that a move loses no feeder, and that the rounding of shares keeps their total at 100.

What comes of those choices is only tested: that the flock divides near the food, that pushy ducks take more than their share, that ducks stay on the water, and that a run repeats exactly. The division is tested at the scenes' steady rates, and with three layouts of generous and stingy feeders. Other feeders can divide the flock worse, as the limits say.

Nothing about the page is proved. It's only tested that your clicks and keys reach the pond as the right orders, that the panels show the pond's figures, and that the picture is drawn as it should be. Nor is it proved that the pond never panics.

Each rule below says just which parts of it are proved. Anything that isn't called proved is only tested.

## The rules

The pond moves in *ticks*, 30 to a second. The rules also use these words:
- A *look* is three seconds in which a duck watches one bank, counts the peas that land from it, and sees how large its crowd is. The ducks' looks are staggered, so most begin a run with a short one, which counts as a whole one.
- A duck's *luck* is the rate at which it has lately been catching peas. It's the mean of its looks since the run began or it last arrived, up to twelve, and then a running average in which each new look counts for a twelfth.
- A *trial* is a duck's first seven looks after a swim, or about 20 seconds, in which it won't leave. A *scattered* duck is one that began the run away from any crowd, and it has no trial until it has moved.
- A duck is *left behind* when it's over 40 feet from the edge of its own bank's crowd. Any nearer, it follows that bank's peas without weighing the swim.

### The three rules of the brief (SPEC.md)

**Every pea is floating, sunk or inside exactly one duck.** A pea joins the count when it hits the water.
- Proved: every pea that has left a hand is in the air or has landed, and those that have landed always equal those floating, sunk and in the ducks' bellies. The ledger is given those same counts.
- Proved: a pea sinks once it has floated for over nine seconds. Until then it stays where it is, unless a duck that can reach it eats.
- Proved: a duck eats at most one pea in a tick, and only if one that it could reach has left the water.
- Only tested: a thrown pea does come down, and on the water. A duck does eat what it can reach, which is a foot, or 1.3 feet if it's pushy. How long it takes to swallow, and who wins a scramble, are only tested too.

**A duck changes feeders, or makes a long swim to its own bank's peas, only when its expected gain covers the swim.** The gain is how many more peas it expects there than its luck would bring, over the next 36 seconds. The swim costs the meals that it misses on the way, and some effort.
- Proved: as a look ends, a duck weighs the bank that it watched, if that's another bank or it's left behind. It sets out exactly when the gain covers the cost and its trial is over.
- Proved: nothing else changes its bank. No order of yours touches a duck or a pea, apart from starting over.
- Proved: it goes by the ducks that really belong to that bank. It prices a straight swim to them at nine feet a second, rounded up to a whole second.
- Proved: it never expects more than it can swallow, which is 75 peas a minute, or 120 if it's pushy. Its gain, its cost and its choice all go by that figure.
- Proved: its luck is that average of the peas that it eats, and none counts twice. Looks that end during a swim don't count, and the average starts afresh when it arrives.
- Proved: from the first moment of a run, a duck that hasn't yet set out counts just the looks that it has really had. For the first twelve, its luck is the peas that it ate in them over their number, to within 0.2 a minute.
- Proved: it's crossing from when it sets out until it reaches its new crowd. If that has moved over 40 feet from the place that the duck paid for, the swim ends at that place instead.
- Proved: it never changes banks in the middle of a swim, and never sets out for a bank where it has just seen nothing land, where it expects no more than its luck, or that's 36 seconds or more away.
- Only tested: it does swim there, a duck that's left behind stays about where it is, and a crowd gathers where its peas land. A crowd's width is only tested too. A lone duck takes about the time that it paid for, but one in traffic can take twice as long.

**A duck goes by throws that it has seen, and never by a feeder's hidden settings.**
- Proved: a duck starts out knowing nothing. It counts each pea that lands from the bank that it's watching, once, and no other. Nothing else changes what it believes of a bank, and it never believes in more peas than it counted in its last look there. It expects its share of those, up to what it can swallow.
- Proved: when a pea lands, it lands where it was bound, and counts for the bank that it was marked with when thrown.
- Checked by the compiler: the ducks' folder, site/src/lake, can't import the feeders or anything else in the page.
- Only tested: a pea is marked with the bank where its thrower stood, a pushy duck counts as two in a share, and the ducks do the same with a replay of the splashes as with real feeders. Which bank a duck watches next is left to chance, and no claim covers it.

### Further rules

**A followed duck's card adds up.** It gives two rates a minute: what the duck expects, and its luck when it looked. The gain is 0.6 times their difference.
- Proved: each weighing adds up in that way. A duck that decides to stay notes truly whether it saw any peas land. The verdict "only just got here" is only given during a trial.
- Only tested: the card's figures and words match the weighing.

**A steady feeder throws exactly its rate in each whole second of the run.** A new feeder or rate begins at the next whole second. It throws nothing while you have its bank, and never makes that up.
- Proved: the handfuls that it has ready in any whole second add up to that second's rate, and none depends on what it threw or missed before. Once it's given a new rate, it finishes the present second at the old one, and uses the new one from then on.
- Only tested: the pond gives it a new rate when you pick one, each of those handfuls is thrown unless you have the bank, and the swap happens or is called off when it should.

**A move never adds or loses a feeder, or changes any other one.** The one that's moved keeps its temper, handfuls and rate, and its flood or lull. A steady one throws exactly its rate in that second, counting both banks. Peas in the air land where they were going, and count for the old bank.
- Proved: a feeder is moved exactly when the new bank has no feeder and you're on neither bank. It arrives just as it was, and its old bank has none. The number of feeders, every other feeder, the ducks, the peas and your hand stay as they were. A move calls the swap off if it's of one of the swap's feeders, and otherwise doesn't.
- Proved: a steady feeder's handful is the same from any bank.
- Only tested: the pond throws each of those handfuls once, from where the feeder then stands. Most ducks follow a Steady 400, and the menu lists the right terraces.

**Picking what's already checked changes nothing.** It only closes the menu.
- Proved: a bank gets the kind of feeder that's asked for, or none. If that's who was already seen there, nothing in the pond changes, not even its chance.
- Only tested: the menu checks the right item, and picking it does nothing even while the menu is a moment behind the pond.

**The record is true.** It gains an entry every five seconds, and keeps the latest 720. Each pea that lands is counted in exactly one entry, and each entry's ducks add up to the flock.
- Proved: there's one entry for each five seconds of the latest hour, and none changes once it's made. Each has just the peas that landed from each bank in its five seconds, so none of the ledger's is missed or counted twice.
- Proved: an entry has each bank's ducks and pushy ducks as they then are, and its ducks add up to the flock.
- Only tested: an entry names the right person and rate for each bank, and the table, the chart and the file match the entries.

**Left alone, the same feeders, pushy share and flock number give the same record,** whatever ran before, and however you pause, hurry, zoom or follow ducks. An experiment starts with 2,400 scattered ducks that know nothing, and they learn of a rate, a swap, a move or a scene only from throws that they see.
- Proved: an experiment begins at 0:00 with 2,400 ducks that know nothing, no peas, an empty record, and you on no bank. The rules for what a duck may learn, above, hold in every scene, through the swap and after a move.
- Only tested: two runs give the same record, the ducks begin scattered in the same way whatever the scene, and a run has the feeders and the pushy share that you chose. Five saved files are pinned, so that no change alters them unnoticed.

**The eight banks' shares add up to 100, and each is its true share, rounded down or up.** Those with the largest fractions go up, and of two that tie, the one that's first in the table before you sort it. That holds in the table, the chart and the tags. An empty bank with 1% or less has no tag, so the tags that you see may add up to less.
- Proved: they add up to 100 if there's anything to share, none is off by a whole point, and a bank with nothing has 0%.
- Proved: the pushy ducks' shares of the flock and of all that it has eaten are each the nearest whole number, and a half goes up.
- Only tested: the right shares go up, a bank with more never shows less, and the figures are the nearest whole numbers whenever those add up to 100. What's counted for each bank is only tested too.

## Where the brief was silent

### Ducks and their crowds

- The eight terraces are fixed, and a duck belongs to a bank and not to a person. If its feeder leaves, it has to find that out and decide to move like any other.
- One duck in eight is pushy, unless an experiment says otherwise. It reaches farther, swallows faster, shoves harder and expects a double share.
- A bank's ducks gather wherever its peas land: at the middle of its last 250 or so, leaving out any from before a gap of over a second. Any duck may snatch a pea that comes within reach, whoever threw it.
- A duck counts a bank's peas wherever they land. So in the look in which a thrower's aim jumps, it credits the new place with peas that fell at the old one.
- You can lead a crowd slowly round the lake, but a far throw leaves it behind, whoever is throwing. Such a duck still counts for its bank, though its feeder doesn't aim at it. It loafs and snatches peas within about ten feet of where it was left, until the peas come back or it pays for a swim. If it does swim, it has a wake and a new trial like any other, and the ledger counts it among those that are on their way.

### Feeders, and you

- A steady feeder throws five equal handfuls a second. Picking a rate from a terrace's menu brings one, if none is there. A rate that's set just on a whole second, as at 0:00, begins at once. Otherwise the tag and the record give it up to a second before it's thrown.
- All throws draw on one stream of chance. So after a move or any other change of feeder, the others' aim and timing, and the lengths of later floods and lulls, aren't what they would have been.
- If a terrace is taken just before you pick it under "Move to", nobody moves.
- You leave your bank after 25 seconds without a throw. If all eight are taken, a feeder makes way for you until then. Meanwhile it can't be moved, but "My feeders" still includes it.

### Runs and experiments

- The page always opens on the same moment, which is 0:07 of a run, so its record has one entry. It opens paused if your device asks for reduced motion.
- "Experiment" keeps your choices even if you close it without starting, apart from a flock number that isn't allowed.
- "My feeders" takes each feeder where it now stands, and the flock number draws each one's quirks afresh.
- The swap is called off if you change or move either of its feeders, even if you then undo that. Picking what's already checked leaves it on, and so does a move that can't be made. "My feeders" leaves out a swap that's still to come.

### The record

- The record's chart covers the run's latest hour, and its table the latest minute. Under the table are the ledger's two figures for pushy ducks, whose meals are the whole run's.
- An entry has whoever is on each bank as its five seconds end, and the chart marks a move or any other change of feeder by that. So the swap's entry at 2:00 has the old rates, and its mark is at 2:05. Moving a feeder and putting it back between two entries leaves no mark.
- The chart begins on the best fed bank, which is the one with the most peas in the table when the record opens. It stays there until you pick another.
- Once the record has more than 15 minutes, the chart is by the minute, and says so. It then has a point for each minute of the run, at its last entry, with shares worked out as the table's are. A part of a minute at either end has its own point. Marks keep their own times.

### The mouse and fingers

- A finger starts to throw after a fifth of a second, or as it lifts, so that a pinch throws nothing. It doesn't start while another finger is down, even on a panel.
- A pinch zooms the park from water, land and terraces alike, even while a menu is open. One finger that slides from a terrace moves the view, as it does from the land.
- When a click or tap on a button or item closes a dialog, menu or panel, a press within half a second and 20 pixels of it throws nothing, however long it's held. A click on the water that closes one doesn't count, and nor does a key.

### Room in the window

- In a small window, the park is drawn smaller so that no panel covers a terrace, and the tags move to free places. A followed duck's card may still cover terraces until you close it, as may any panel once you zoom in. A terrace's icon passes under a panel with it.
- In a window of at least 1,200 by 700, the park makes room for the record, and in a smaller one the record may cover terraces. While the park makes room, the view is the part of the window that's left of the record. The zoom buttons, the T key's throw and a followed duck go by the middle of that. If you've zoomed in, opening or closing the record keeps your scale, and slides what you were looking at to the middle of the view. If closing it at that scale would show the whole park, the picture grows as the park does, so that you stay zoomed in.
- While the record is open, a duck's card takes the title's place. On a phone, the record hides both.
- In a window up to 1,000 pixels wide, the toolbar has icons and no words, and in a small one a steady feeder's tag leaves off the "/s".

## Limits

The figures are for flock number 1, with one duck in eight pushy.

- **A poor bank keeps more than its share of the ducks.** Luck is noisy, as it is for real ducks. The excess can be about 11 points at low steady rates, and 8 for a stingy feeder against a generous one. These are from the record's table at 10:00 of "My feeders":

  | Old Ferry | The poor bank | Its food | Its ducks |
  |-|-|-:|-:|
  | Steady 100 | Steady 10 at Orchard | 9% | 20% |
  | Steady 20 | Steady 10 at Orchard | 33% | 42% |
  | Generous | Stingy at Mill Steps | 25% | 33% |

- **A very poor feeder that's moved far leaves many ducks behind for good.** Move a lone Steady 10 from Old Ferry to Heron Point at 2:00. Of Old Ferry's 1,852 ducks, 1,042 are still there at 3:00, 879 at 10:00 and 875 at 30:00, with no food. The same move of the Steady 400 in "Two to one" leaves 5 of 1,539 at 3:00.
- **A feeder that has made way for you isn't shown in its terrace's menu,** and a choice there replaces it.
- **In a short window, Page Down scrolls the record, and the down arrow doesn't.**
- **A duck prices a straight swim on open water,** and most arrive a little early. But crowds get in the way. In runs of 200 seconds, one swim in ten ran about 3 seconds over or more, or 6 with you feeding mid-lake, and the worst ran 19 over.
- **Peas that it snatches at the end of a swim count as luck at the new bank,** in the look in which it arrives, which is one of the seven that it has before it may leave. In runs of 200 seconds, that's 8% of arrivals in the opening pond, and 46% with eight generous feeders.
- **It has only been run on Chromium's software GPU,** so its frame rate on a real one is unknown.

## The code

It's all in site/src.

| Where | What |
|-|-|
| lake/ | The ducks and the peas, and in shore.stet the banks and their names. The rules of a tick are in rules.stet, and those of one pea or one duck in peas.stet and mind.stet. proofs/ has what's only needed to prove them |
| people/, pond.stet | The feeders, the viewer's hand and their throws, and the pond that joins those to the lake |
| experiment.stet | The opening pond, and the scenes that an experiment can begin with |
| record.stet, findings.stet | The record, and the table, chart and file that are made from it |
| shares.stet | A bank's two shares, and how all shares are rounded |
| wakes.stet, tally.stet, report.stet, portrait.stet | What's kept and counted for the wakes, the rings, the tags, the ledger and a duck's card |
| world.stet | The page's way in to all of that, which runs as Wasm |
| picture/ | The shaders, and in framing.stet the view. Start with scene.stet. There are no images, since each shape is cut out by its shader |
| app.stet, stage.stet, session.stet, layout.stet, panels/ | The page, its loop of frames, the viewer's choices, and the panels |
| pointer.stet, double_clicks.stet, targets.stet, keys.stet | The mouse, fingers and keys. The top of pointer.stet says what hears a press, and in what order |

lake/rules.stet, the spec functions, the figures that are written out in claims, and the tests' own models repeat the code on purpose. Keep them apart from it, so that one slip can't change both.

The page uses Stet's look, icons, menus, tooltips, dialog, shortcuts, gestures, zoom buttons and data table. It leaves out extra/zoomable's frame, which would stretch the canvas where this draws it again at each zoom, and would take the drag that throws peas. The record isn't a dialog or a sheet, since those are modal and would keep you from pausing or feeding. Its chart is drawn by hand, since Stet has no part for one. The tags don't use widgets/floating, which keeps a box in the window but not off the other boxes.

### The tests

A module's tests are beside it, so those of pointer.stet are in pointer.tests. The other test files each span several modules, or hold helpers.

| Where | What |
|-|-|
| dividing.tests | How the flock divides among the feeders |
| swims.tests | That no duck makes a long swim that it hasn't paid for |
| steady.tests, moving.tests | A steady feeder's rate, and moving a feeder |
| pinned.tests | The saved files that mustn't change |
| picture/drawn.tests | Finding in the picture the water, ducks, peas, splashes, wakes, people, rings, lilies, reeds, trees, lamplight, fireflies and a followed duck's line of sight |
| making_room.tests | That the record covers no water, terrace or tag, in 35 large windows |
| phone.tests | A whole experiment on a phone |
| helpers/runs.tests | Helpers that run a pond with no page |
| helpers/tabs.tests | Helpers that open the page and work it |
| helpers/looking.tests, helpers/boxes.tests | Helpers that read the picture's colors, and find where the panels are |
| lake/luring.tests | Helpers that lure a lone duck to a far bank. They're in lake/ because its tests can import nothing from outside it |

The page's tests read the panels and try the mouse, fingers and keys, with a pinch on each kind of ground and a second press after each kind of closing. layout.tests looks for overlaps in over a hundred sizes of window, from 320 pixels across.
