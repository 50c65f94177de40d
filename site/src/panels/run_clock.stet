// A run's time, as the viewer reads it. The minutes go on past 60.
import ../session

pub view RunClock() {
  <span class="clock" role="timer" aria-label="The run's clock">
    {reading(session.figures?.seconds else 0)}
  </span>
}

pub fn reading(seconds: Int) -> Text { "{seconds / 60}:{(seconds % 60).zero_pad(2)}" }

test reading {
  0    => "0:00"
  65   => "1:05"
  3660 => "61:00"
}
