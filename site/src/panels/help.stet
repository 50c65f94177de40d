// A dialog that says what the viewer is looking at.
import widgets/dialog { Dialog }
import widgets/shortcuts
import ../keys
import ../pointer
import ../session
import ../tally { food_seconds }

pub view Help() {
  <Dialog
    class="help"
    aria-label="How the pond works"
    on.close={session.show_help(false)}
    on.wheel={pointer.keep_wheel(event)}
  >
    <h2 tabindex="-1" autofocus>"Nobody tells the ducks where to go"</h2>
    <p>
      "Each duck knows how many peas it has lately caught. It watches one bank at a time, counts the peas that land there, and sizes up the crowd. If its share there would beat its luck here by enough to pay for the swim, it goes. That's all, and yet each bank ends up with about the same share of the ducks as of the food."
    </p>
    <p>
      <b class="food">"The green ring"</b>
      " is a bank's share of the peas from the last {food_seconds} seconds. "
      <b class="ducks">"The white ring"</b>
      " is its share of the ducks, and is gray for those still on their way. "
      <b>"A wake"</b>
      " has the color of the person that its duck is bound for. "
      <b>"The big white ducks"</b>
      " are pushy, and take about twice their share."
    </p>
    <p>
      <b>"Move to"</b>
      ", in a terrace's menu, takes its feeder to an empty terrace. Nobody tells its ducks, so watch them find it again."
    </p>
    <p>
      "Try out-throwing the generous feeder, and then stop. Or send everyone home but two, and guess how the flock will split. To test your guess, start an experiment and open its record. Scroll or pinch to zoom, and drag the land to look around."
    </p>
    <shortcuts.Sheet commands={keys.commands}/>
    <button class="primary" on.click={session.show_help(false)}>"Back to the ducks"</button>
  </Dialog>
}
