// A dialog in which to choose a new run, and start it.
import lake/lake { PushyShare }
import widgets/dialog { Dialog }
import ../experiment { FlockNumber, Scene, Setup }
import ../pointer
import ../session
import ./run_clock { RunClock }

table title(scene: Scene) -> Str {
  :two_to_one      => "Two to one"
  :swap            => "The swap"
  :day_in_the_park => "A day in the park"
  :my_feeders      => "My feeders"
}

table what_to_watch(scene: Scene) -> Str {
  :two_to_one      => "Old Ferry throws 400 peas a second, and Orchard 200. Watch whether the ducks split two to one."
  :swap            => "Old Ferry throws 300 and Orchard 100, and at 2:00 they swap. Watch how long the ducks take to follow."
  :day_in_the_park => "A generous, a stingy and an erratic feeder. Watch the ducks chase the erratic one's fits."
  :my_feeders      => "The present feeders, at their present rates. Watch whether each gets the ducks that its peas deserve."
}

table share_name(share: PushyShare) -> Str {
  :zero    => "None"
  :eighth  => "One in eight"
  :quarter => "One in four"
  :half    => "Half"
}

// This outlasts the dialog, so that it opens on the last choice.
var setup = Setup {}

fn read_flock(typed: Str) -> FlockNumber? { FlockNumber.of(try typed.trim().parse_digits(10)) }

pub view ExperimentForm() {
  var typed_flock = "{@setup.flock}"
  var was_refused = false
  live flock = read_flock(@typed_flock)
  live shows_refusal = @was_refused and @flock is none

  fn close() {
    @setup.flock = @flock else @setup.flock
    session.show_experiment(false)
  }

  fn start() {
    if @flock is none {
      @was_refused = true
      Window.focus("flock")
      return
    }

    close()
    pointer.let_go()
    session.order(:start(@setup))
  }

  <Dialog
    class="experiment"
    aria-label="Run an experiment"
    on.close={close()}
    on.wheel={pointer.keep_wheel(event)}
  >
    <h2>"Run an experiment"</h2>
    <form on.submit={start()}>
      <fieldset>
        <legend>"Scene"</legend>
        for scene in Scene.all {
          <label class="scene">
            <input
              type="radio"
              name="scene"
              checked={@setup.scene == scene}
              autofocus={@setup.scene == scene}
              on.change={@setup.scene = scene}
            />
            <span><b>{title(scene)}</b><small class="muted">{what_to_watch(scene)}</small></span>
          </label>
        }
      </fieldset>
      <div class="pair">
        <label>
          "Pushy ducks"
          <select value={edit @setup.pushy}>
            for share in PushyShare.all {
              <option value={share.name}>{share_name(share)}</option>
            }
          </select>
        </label>
        <label>
          "Flock number"
          <input
            id="flock"
            inputmode="numeric"
            autocomplete="off"
            aria-invalid={@shows_refusal}
            value={edit @typed_flock}
          />
        </label>
      </div>
      if @shows_refusal {
        <p class="danger" role="alert">"The flock number must be a whole number from 1 to 999."</p>
      }
      <p class="muted">
        "The flock number settles all chance. Starting ends this run, now at "
        <RunClock/>
        ", and clears its record."
      </p>
      <footer>
        <button type="button" on.click={close()}>"Close"</button>
        <button class="primary">"Start"</button>
      </footer>
    </form>
  </Dialog>
}
