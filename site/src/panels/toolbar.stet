// The buttons along the bottom of the window.
import icons { Icon }
import extra/zoomable/buttons
import ../picture/framing { most_zoom }
import ../session { Pace }
import ./run_clock { RunClock }

pub view Toolbar() {
  <div class="zoom">
    <buttons.Buttons
      can_zoom_in={session.framing.zoom < most_zoom}
      can_zoom_out={session.framing.is_zoomed_in()}
      on.zoom={session.zoom_by(F32(value))}
    />
  </div>
  <div class="toolbar glass" role="group" aria-label="Controls">
    <RunClock/>
    <button class="ghost" data-tip="Run an experiment" on.click={session.show_experiment(true)}>
      <Icon name={icons.flask_conical}/><span class="words">"Experiment"</span>
    </button>
    <button
      id="record-button"
      class="ghost"
      class.closer={session.is_record_open}
      data-tip="The run's record"
      aria-pressed={session.is_record_open}
      on.click={session.show_record(not session.is_record_open)}
    >
      <Icon name={icons.chart_line}/><span class="words">"Record"</span>
    </button>
    <button
      class="ghost"
      data-tip="Or hold Shift and click one"
      on.click={session.follow_any_duck()}
    >
      <Icon name={icons.binoculars}/><span class="words">"Follow a duck"</span>
    </button>
    <PaceButton pace={:paused} label="Pause"><Icon name={icons.pause}/></PaceButton>
    <PaceButton pace={:normal} label="Play"><Icon name={icons.play}/></PaceButton>
    <PaceButton pace={:fast} label="Fast forward"><Icon name={icons.fast_forward}/></PaceButton>
    <button
      class="ghost icon"
      aria-label="How it works"
      data-tip="How it works"
      on.click={session.show_help(true)}
    >
      <Icon name={icons.info}/>
    </button>
  </div>
}

view PaceButton(pace: Pace, label: Str, children: view()) {
  <button
    class="ghost icon"
    aria-label={label}
    data-tip={label}
    aria-pressed={session.pace == pace}
    on.click={session.set_pace(pace)}
  >
    children()
  </button>
}
