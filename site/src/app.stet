// The page: the picture of the pond, and the panels that lie over it.
import site
import widgets/tooltips { Tooltips }
import ./double_clicks
import ./keys
import ./panels/banks { Banks }
import ./panels/duck_card { DuckCard }
import ./panels/experiment_form { ExperimentForm }
import ./panels/help { Help }
import ./panels/ledger { Ledger }
import ./panels/record_panel { RecordPanel }
import ./panels/toolbar { Toolbar }
import ./pointer
import ./session
import ./stage { Stage }

const config = site.Config { wasm: ["site/src/world"] }

view Page() {
  <main
    class="dark"
    on.mount={double_clicks.listen()}
    on.keydown={keys.press(event)}
    on.pointerdown={pointer.press_on_page(event)}
    on.pointerup={pointer.lift_from_page(event)}
    on.pointercancel={pointer.cancel_on_page(event)}
    on.wheel={pointer.wheel_on_page(event)}
  >
    <Stage/>
    // The banks come before every panel, so that they pass under it as their terraces do.
    if session.figures is some(figures) { <Banks banks={figures.banks}/> }
    <header class="title glass">
      <h1>"Fair Shares at the Pond"</h1>
      if stage.has_gpu == false {
        <p role="alert">"This page needs WebGPU."</p>
      } else {
        <p>"Hold the water to throw peas."<br/>"Click a terrace to choose its feeder."</p>
      }
    </header>
    if session.figures is some(figures) {
      <Ledger seen={figures}/>
      if figures.followed is some(duck) { <DuckCard duck={duck}/> }
    }
    if session.is_record_open { <RecordPanel entries={session.entries}/> }
    <Toolbar/>
    if session.is_help_open { <Help/> }
    if session.is_experiment_open { <ExperimentForm/> }
    <Tooltips/>
  </main>
}
