# Fair Shares at the Pond

2,400 ducks divide themselves among the people who throw peas from the banks of a lake. Each duck knows only what it has lately caught and what it has seen thrown. Even so, each bank's share of the ducks comes near its share of the food, within the limits that are given below. It's written in Stet, and needs a browser that has WebGPU.

    stet run      # serves it at http://127.0.0.1:8080
    stet test     # runs the tests, which take ten minutes or more and need Chromium
    stet prove    # proves the claims

- **Click a terrace** to put a generous, stingy, erratic or steady feeder on it, or to send one home. A steady one throws 10 to 400 peas a second, in tens. Picking what's already checked only closes the menu.
- **Move a feeder** by "Move to" in its terrace's menu, which lists the terraces that have neither a feeder nor you. It's there at once, but its crowd isn't sent along. Each duck chooses for itself, as it sees where the peas now land.
- **Hold the water** to throw peas yourself, from the nearest free bank.
- **Read the rings.** Green is a bank's share of the last 15 seconds' peas. White is its share of the ducks, with gray for those still on their way. A wake has the color of the person that its duck is bound for.
- **Follow a duck,** by the button or a Shift-click, to see it weigh each move against the swim. Its card says if it's been left behind, or saw no peas land at the bank that it weighed.
- **Run an experiment** (E) to start over at 0:00, with a scene, a share of pushy ducks, and a flock number that settles all chance.
- **Open the record** (R) for a chart and a table of the run's latest hour, and to save it as a CSV file. Once the record has more than 15 minutes, the chart is by the minute, and says so. Under the table are the ledger's two figures for pushy ducks, whose meals are the whole run's. In a window of at least 1,200 by 700, the park makes room for the record.
- Scroll or pinch to zoom, and drag the land or use the arrow keys to look around. You can pause and fast forward, and `?` lists the keys. A day lasts four minutes.

## Limits

The figures are for flock number 1, with one duck in eight pushy.

- **A poor bank keeps more than its share of the ducks.** That can be about 11 points more at low steady rates, and 8 for a stingy feeder against a generous one. These are from the record's table at 10:00 of "My feeders":

  | Old Ferry | The poor bank | Its food | Its ducks |
  |-|-|-:|-:|
  | Steady 100 | Steady 10 at Orchard | 9% | 20% |
  | Steady 20 | Steady 10 at Orchard | 33% | 42% |
  | Generous | Stingy at Mill Steps | 25% | 33% |

- **A very poor feeder that's moved far leaves many ducks behind for good.** Move a lone Steady 10 from Old Ferry to Heron Point at 2:00. Of Old Ferry's 1,852 ducks, 1,042 are still there at 3:00, 879 at 10:00 and 875 at 30:00, with no food. The same move of the Steady 400 in "Two to one" leaves 5 of 1,539 at 3:00.
- **A feeder that has made way for you isn't shown in its terrace's menu,** and a choice there replaces it.
- **In a short window, Page Down scrolls the record, and the down arrow doesn't.**
- **A duck prices a straight swim on open water,** and most arrive a little early. But crowds get in the way. In runs of 200 seconds, one swim in ten ran about 3 seconds over or more, or 6 with you feeding mid-lake, and the worst ran 19 over.
- **Peas that it snatches at the end of a swim count as luck at the new bank,** in the look in which it arrives, which is one of the seven that it has before it may leave. In runs of 200 seconds, that's 8% of arrivals in the opening pond, and 46% with eight generous feeders.

## The rules

The pond moves in ticks, 30 to a second. What a tick may do is written in site/src/lake/rules.stet, apart from the code, and is proved for any lake, of any size or age.

The proofs are about the pond, and not the page. For every rule, it's only tested that your clicks and keys reach the pond as the right orders, and that the page shows the pond's figures. Nor is it proved that a tick never panics.

These words are used below:
- A *look* is three seconds in which a duck watches one bank, counts the peas that land from it, and sees how large its crowd is. The ducks' looks are staggered, so most begin a run with a short one, which counts as a whole one.
- A duck's *luck* is the rate at which it has lately been catching peas. It's the mean of its looks since the run began or it last arrived, up to twelve, and then a running average in which each new look counts for a twelfth.
- A *trial* is a duck's first seven looks after a swim, or about 20 seconds, in which it won't leave. The ducks that begin a run scattered have no trial until they've moved.
- A duck is *left behind* when it's over 40 feet from the edge of its own bank's crowd. Any nearer, it follows that bank's peas without weighing the swim.

**Every pea is floating, sunk or inside exactly one duck.** A pea joins the count when it hits the water.
- Proved: every pea that has left a hand is in the air or has landed, and those that have landed always equal those floating, sunk and in the ducks' bellies. The ledger is given those same counts.
- Proved: a pea sinks once it has floated for over nine seconds. Until then it stays where it is, unless a duck that can reach it eats.
- Proved: a duck eats at most one pea in a tick, and only if one that it could reach has left the water.
- Only tested: that a thrown pea does come down, and on the water. That a duck does eat what it can reach, how long it takes to swallow, and who wins a scramble. That its reach is a foot, or 1.3 feet if it's pushy.

**A duck changes feeders, or makes a long swim to its own bank's peas, only when its expected gain covers the swim.** The gain is how many more peas it expects there than its luck would bring, over the next 36 seconds. The swim costs the meals that it misses on the way, and some effort.
- Proved: as a look ends, a duck weighs the bank that it watched, if that's another bank or it's left behind. It sets out exactly when the gain covers the cost and its trial is over.
- Proved: nothing else changes its bank. No order of yours touches a duck or a pea, apart from starting over.
- Proved: it goes by the ducks that really belong to that bank. It prices a straight swim to them at nine feet a second, rounded up to a whole second.
- Proved: it never expects more than it can swallow, which is 75 peas a minute, or 120 if it's pushy. Its gain, its cost and its choice all go by that figure.
- Proved: its luck is that average of the peas that it eats, and none counts twice. Looks that end during a swim don't count, and the average starts afresh when it arrives.
- Proved: from the first moment of a run, a duck that hasn't yet set out counts just the looks that it has really had. For the first twelve, its luck is the peas that it ate in them over their number, to within 0.2 a minute.
- Proved: it's crossing from when it sets out until it reaches its new crowd. If that has moved over 40 feet from the place that the duck paid for, the swim ends at that place instead.
- Proved: it never changes banks in the middle of a swim, and never sets out for a bank where it has just seen nothing land, where it expects no more than its luck, or that's 36 seconds or more away.
- Only tested: that it does swim there, that a duck that's left behind stays about where it is, that a crowd gathers where its peas land, and how wide it is. A lone duck takes about the time that it paid for, but one in traffic can take twice as long.

**A duck goes by throws that it has seen, and never by a feeder's hidden settings.**
- Proved: a duck starts out knowing nothing. It counts each pea that lands from the bank that it's watching, once, and no other. Nothing else changes what it believes of a bank, and it never believes in more peas than it counted in its last look there. It expects its share of those, up to what it can swallow.
- Proved: when a pea lands, it lands where it was bound, and counts for the bank that it was marked with when thrown.
- Checked by the compiler: the ducks' folder, site/src/lake, can't import the feeders or anything else in the page.
- Only tested: that a pea is marked with the bank where its thrower stood, that a pushy duck counts as two in a share, and that the ducks do the same with a replay of the splashes as with real feeders. Which bank a duck watches next is left to chance, and no claim covers it.

**A followed duck's card adds up.** It gives two rates a minute: what the duck expects, and its luck when it looked. The gain is 0.6 times their difference.
- Proved: each weighing adds up in that way. A duck that decides to stay notes truly whether it saw any peas land. The verdict "only just got here" is only given during a trial.
- Only tested: turning those into the card's figures and words.

**A steady feeder throws exactly its rate in each whole second of the run.** A new feeder or rate begins at the next whole second. It throws nothing while you have its bank, and never makes that up.
- Proved: the handfuls that it has ready in any whole second add up to that second's rate, and none depends on what it threw or missed before. Once it's given a new rate, it finishes the present second at the old one, and uses the new one from then on.
- Only tested: that the pond gives it a new rate when you pick one, that each of those handfuls is thrown unless you have the bank, and when the swap happens or is called off.

**A move never adds or loses a feeder, or changes any other one.** The one that's moved keeps its temper, handfuls and rate, and its flood or lull. A steady one throws exactly its rate in that second, counting both banks. Peas in the air land where they were going, and count for the old bank. Moving either of the swap's feeders calls the swap off.
- Proved: a feeder is moved exactly when the new bank has no feeder and you're on neither bank. It arrives just as it was, and its old bank has none. The number of feeders, every other feeder, the ducks, the peas and your hand stay as they were. A move calls the swap off if it's of one of the swap's feeders, and otherwise doesn't.
- Proved: a steady feeder's handful is the same from any bank.
- Only tested: that the pond throws each of those handfuls once, from where the feeder then stands, that most ducks follow a Steady 400, and what the menu lists.

**Picking what's already checked changes nothing.**
- Proved: a bank gets the kind of feeder that's asked for, or none. If that's who was already seen there, nothing in the pond changes, not even its chance.
- Only tested: which item the menu checks, and that picking it does nothing even while the menu is a moment behind the pond.

**The record is true.** It gains an entry every five seconds, and keeps the latest 720. Each pea that lands is counted in exactly one entry, and each entry's ducks add up to the flock.
- Proved: there's one entry for each five seconds of the latest hour, and none changes once it's made. Each has just the peas that landed from each bank in its five seconds, so none of the ledger's is missed or counted twice.
- Proved: an entry has each bank's ducks and pushy ducks as they then are, and its ducks add up to the flock.
- Only tested: that an entry names the right person and rate for each bank, and the table, the chart and the file that are made from the entries.

**Left alone, the same feeders, pushy share and flock number give the same record,** whatever ran before, and however you pause, hurry, zoom or follow ducks. An experiment starts with 2,400 scattered ducks that know nothing, and they learn of a rate, a swap, a move or a scene only from throws that they see.
- Proved: an experiment begins at 0:00 with 2,400 ducks that know nothing, no peas, an empty record, and you on no bank. The rules for what a duck may learn, above, hold in every scene, through the swap and after a move.
- Only tested: that two runs give the same record, that the ducks begin scattered in the same way whatever the scene, how many are pushy, and which feeders a scene has. The files of three scenes' first 30 seconds are pinned, so that no change alters them unnoticed.

**The eight banks' shares add up to 100, and each is its true share, rounded down or up.** Those with the largest fractions go up, and of two that tie, the one that's first in the table before you sort it. That holds in the table, the chart and the tags. An empty bank with 1% or less has no tag, so the tags that you see may add up to less.
- Proved: they add up to 100 if there's anything to share, none is off by a whole point, and a bank with nothing has 0%.
- Proved: the pushy ducks' shares of the flock and of all that it has eaten are each the nearest whole number, and a half goes up.
- Only tested: which shares go up, that a bank with more never shows less, and that the figures are the nearest whole numbers whenever those add up to 100. What's counted for each bank is only tested too.

Everything else is only tested: that the flock splits near the food, that pushy ducks take more than their share, that ducks stay on the water, and all that's drawn. The split is tested at the scenes' steady rates, and with three layouts of generous and stingy feeders. Other feeders can split worse, as the limits say.

The page's tests look in the picture for the water, ducks, peas, splashes, wakes, people, rings, lilies, reeds, trees, lamplight, fireflies and a followed duck's line of sight, and read the panels. They try the mouse, fingers and keys, with a pinch on each kind of ground and a second press after each kind of closing. They look for overlaps in over a hundred sizes of window, from 320 pixels across. In 35 large ones, they check that the record covers no water, terrace or tag. It has only been run on Chromium's software GPU, so its frame rate on a real one is unknown.

## Where the brief was silent

- Feeders stand on eight fixed terraces, and a duck belongs to a bank. If its feeder leaves, it has to find that out and decide to move like any other.
- A bank's ducks gather wherever its peas land: at the middle of its last 250 or so, leaving out any from before a pause of over a second. Any duck may snatch a pea that comes within reach, whoever threw it.
- You can lead a crowd slowly round the lake, but a far throw leaves it behind, whoever is throwing. Such a duck still counts for its bank, and loafs and snatches peas within about ten feet of where it was left, until the peas come back or it pays for a swim. Its bank's feeder doesn't aim at it.
- A duck that's crossing to its own bank's peas has a wake and a new trial like any other, and the ledger counts it among those that are on their way.
- A duck counts a bank's peas wherever they land. So in the look in which a thrower's aim jumps, it credits the new place with peas that fell at the old one.
- A finger starts to throw after a fifth of a second, or as it lifts, so that a pinch throws nothing. It doesn't start while another finger is down, even on a panel.
- A pinch zooms the park from water, land and terraces alike, even while a menu is open. One finger that slides from a terrace moves the view, as it does from the land.
- When a click or tap on a button or item closes a dialog, menu or panel, a press within half a second and 20 pixels of it throws nothing, however long it's held. A click on the water that closes one doesn't count, and nor does a key.
- You leave your bank after 25 seconds without a throw. If all eight are taken, a feeder makes way until then.
- Luck is noisy, so a poor bank keeps more than its share of the ducks, as it does with real ones. The limits say how much.
- One duck in eight is pushy, unless an experiment says otherwise. It reaches farther, swallows faster, shoves harder and expects a double share.
- In a small window, the park is drawn smaller so that no panel covers a terrace, and the tags move to free places. A followed duck's card may still cover terraces until you close it, as may the record in a window under 1,200 by 700, and any panel once you zoom in. A terrace's icon passes under a panel with it.
- While the park makes room for the record, the view is the part of the window that's left of it. The zoom buttons, T and a followed duck go by the middle of that.
- If you've zoomed in, opening or closing the record keeps your scale, and slides what you were looking at to the middle of the view. If closing it at that scale would show the whole park, the picture grows as the park does, so that you stay zoomed in.
- While the record is open, a duck's card takes the title's place. On a phone, the record hides both. In a window up to 1,000 pixels wide, the toolbar has icons and no words, and in a small one a steady feeder's tag leaves off the "/s".
- The page always opens on the same moment. It opens paused if your device asks for reduced motion. That moment is 0:07 of a run, so its record has one entry.
- A steady feeder throws five equal handfuls a second. Picking a rate from a terrace's menu brings one, if none is there.
- A rate that's set just on a whole second, as at 0:00, begins at once. Otherwise the tag and the record give it up to a second before it's thrown.
- An entry has whoever is on each bank as its five seconds end. So the swap's entry at 2:00 has the old rates, and its mark is at 2:05.
- Any change to either of the swap's feeders calls it off, even if you change it back. Picking what's already checked doesn't.
- A move shows in the record as any change of feeder does, by who is on each bank as an entry ends. So moving a feeder and putting it back between two entries leaves no mark.
- All throws draw on one stream of chance. So after a move, as after any change of feeder, the others' aim and timing, and the lengths of later floods and lulls, aren't what they would have been.
- A feeder that has made way for you can't be moved until you leave. If a terrace is taken just before you pick it, nobody moves, and the swap stays on.
- "My feeders" takes each feeder where it now stands, and includes one that has made way for you. It leaves out a swap that's still to come, and the flock number draws each feeder's quirks afresh.
- "Experiment" keeps your choices even if you close it without starting, apart from a flock number that isn't allowed.
- A chart that's by the minute has a point for each minute of the run, at its last entry, with shares worked out as the table's are. A part of a minute at either end has its own point. Marks keep their own times.
- The best fed bank is the one with the most peas in the table when the record opens. The chart then stays on it until you pick another.

## The code

It's all in site/src.

| Where | What |
|-|-|
| lake/ | The ducks and the peas. The rules of a tick are in rules.stet, and those of one pea or one duck in peas.stet and mind.stet. proofs/ has what's only needed to prove them |
| people/, pond.stet | The feeders, the viewer's hand, and their throws |
| experiment.stet | The scenes, and the pond that a run begins with |
| record.stet, findings.stet | The record, and the table, chart and file that are made from it |
| wakes.stet, tally.stet, report.stet, portrait.stet | What's recorded and counted for the viewer |
| world.stet | The page's way in to all of that, which runs as Wasm |
| picture/ | The shaders. Start with scene.stet. There are no images, since each shape is cut out by its shader |
| app.stet, stage.stet, session.stet, pointer.stet, double_clicks.stet, keys.stet, layout.stet, panels/ | The page |

The page uses Stet's look, icons, menus, tooltips, dialog, shortcuts, gestures, zoom buttons and data table. It leaves out extra/zoomable's frame, which would stretch the canvas where this draws it again at each zoom, and would take the drag that throws peas. The record isn't a dialog or a sheet, since those are modal and would keep you from pausing or feeding. Its chart is drawn by hand, since Stet has no part for one. The tags don't use widgets/floating, which keeps a box in the window but not off the other boxes.
