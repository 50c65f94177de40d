// One bank's shares of the food and of the ducks, against the run's time.
import lake/shore { Bank }
import ../findings
import ../record { Entry, entry_seconds }
import ../shares { Shares }
import ./run_clock

// The edges of the plot, within a drawing that's 360 by 170.
const left = 38.0
const right = 342.0
const top = 8.0
const bottom = 150.0

// The seconds at the plot's left and right edges.
data Span { from: Int, to: Int }

// A share, in percent, at a time.
data Reading { seconds: Int, share: Int }

pub view RecordChart(entries: [Entry]) {
  var bank: Bank = findings.best_fed(entries)
  live points = findings.points(entries, @bank)
  live marks = findings.marks(entries)
  live span = Span {
    from: (entries.first()?.seconds else entry_seconds) - entry_seconds,
    to: entries.last()?.seconds else entry_seconds,
  }

  <div class="legend">
    <select aria-label="Bank to chart" value={edit @bank}>
      for choice in shore.banks() {
        <option value="{choice}">{shore.name(choice)}</option>
      }
    </select>
    <span class="food">"Food"</span>
    <span class="ducks">"Ducks"</span>
    <span class="mark">"Feeder change"</span>
  </div>
  if findings.is_by_the_minute(entries) { <h3>"Shares by the minute"</h3> }
  <svg
    class="chart"
    viewBox="0 0 360 170"
    role="img"
    aria-label="The shares of the food and of the ducks at {shore.name(@bank)}, over time"
  >
    for share in 0..=100 by 25 {
      <line class="rule" x1={left} x2={right} y1={y_of(share)} y2={y_of(share)}/>
      <text class="share" x={left - 5.0} y={y_of(share) + 4.0}>"{share}%"</text>
    }
    for seconds in @span.round_times() {
      <line
        class="rule"
        x1={@span.x_of(seconds)}
        x2={@span.x_of(seconds)}
        y1={top}
        y2={bottom + 4.0}
      />
      <text class="time" x={@span.x_of(seconds)} y={bottom + 16.0}>
        {run_clock.reading(seconds)}
      </text>
    }
    for seconds in @marks {
      x = @span.x_of(seconds)
      <line class="mark" x1={x} x2={x} y1={top} y2={bottom}/>
    }
    <g class="ducks">
      <Line span={@span} stretches={unbroken(@points, both => some(both.ducks))}/>
    </g>
    <g class="food"><Line span={@span} stretches={unbroken(@points, both => both.food)}/></g>
  </svg>
}

// A reading with no neighbor is a dot.
view Line(span: Span, stretches: [List<Reading>]) {
  for k, stretch in stretches key k {
    if stretch is [lone] {
      <circle cx={span.x_of(lone.seconds)} cy={y_of(lone.share)} r="2"/>
    } else {
      <polyline points={stretch.map(at => "{span.x_of(at.seconds)},{y_of(at.share)}").join(" ")}/>
    }
  }
}

// The stretches of a line, which has a gap wherever there's no share.
fn unbroken(points: [findings.Point], share_of: fn(Shares) -> Int?) -> List<List<Reading>> {
  var stretches: List<List<Reading>> = [[]]
  for point in points {
    if share_of(point.shares) is some(share) {
      stretches[stretches.size - 1].push(Reading { seconds: point.seconds, share })
    } else {
      stretches.push([])
    }
  }

  stretches.filter(stretch => not stretch.is_empty())
}

fn y_of(share: Int) -> F64 { bottom - (bottom - top) * F64(share) / 100.0 }

fn Span.x_of(self, seconds: Int) -> F64 {
  left + (right - left) * F64(seconds - @from) / F64(@to - @from)
}

// The times to label, of which there are at most seven.
fn Span.round_times(self) -> List<Int> {
  step = [5, 10, 15, 30, 60, 120, 300].first_where(step => @to - @from <= step * 6) else 600
  first = @from.ceil_div(step)
  List.filled_by(@to / step - first + 1, k => (first + k) * step)
}
