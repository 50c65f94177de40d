// What's on the mind of the duck that the viewer is following.
import icons { Icon }
import lake/mind { plan_seconds }
import lake/shore
import ../portrait { Portrait, Thought }
import ../session

fn conclusion(thought: Thought) -> Text {
  match thought.verdict {
    :going => "The gain covers the swim, so off it goes."
    :too_soon => "Tempting, but it has only just got here."
    :worth_another_look => "Tempting, but it needs another look."
    :not_worth_it => "Not worth the swim, so it stays."
    :saw_no_peas => "Saw no peas land at {shore.name(thought.bank)}, so it stays."
  }
}

pub view DuckCard(duck: Portrait) {
  <section class="duck-card glass" aria-label="The duck that you're following">
    <header>
      <h2>
        "Duck {duck.number.with_commas()}" if duck.is_pushy { ", who is pushy" }
      </h2>
      <button
        class="closer ghost icon small"
        aria-label="Stop following"
        on.click={session.order(:stop_following)}
      >
        <Icon name={icons.x}/>
      </button>
    </header>
    <p>
      if duck.is_crossing {
        "Bound for "
      } else if duck.is_left_behind {
        "Left behind by "
      } else {
        "At "
      }
      "{shore.name(duck.bank)}, with {duck.eaten.with_noun("pea", "peas")} inside."
    </p>
    <p>"Lately catching " <b>{duck.luck.to_fixed(1)}</b> " a minute."</p>
    if duck.thought is some(thought) {
      if thought.verdict != :saw_no_peas { <Weighing thought={thought}/> }
      <p class="verdict">{conclusion(thought)}</p>
    } else {
      <p>"It's looking about."</p>
    }
  </section>
}

view Weighing(thought: Thought) {
  most = max(max(thought.gain, thought.cost), 0.1)

  <p>"Was catching " <b>{thought.luck.to_fixed(1)}</b> " a minute when it looked."</p>
  <p>"Expects " <b>{thought.expected.to_fixed(1)}</b> " a minute at {shore.name(thought.bank)}."</p>
  <Bar label="Gain in {plan_seconds} s" peas={thought.gain} most={most}/>
  <Bar label="Cost of swim" peas={thought.cost} most={most}/>
}

view Bar(label: Str, peas: F64, most: F64) {
  <p class="bar">
    <span>{label}</span>
    <i style.width="{max(peas, 0.0) / most * 100.0}%"></i>
    <b>"{peas.to_fixed(1)} peas"</b>
  </p>
}
