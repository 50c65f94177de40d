// Where the peas have gone, and what the flock is doing.
import ../report { Report }

pub view Ledger(seen: Report) {
  <section class="ledger glass" aria-label="Where the peas are">
    <p>
      <b>{seen.thrown.with_commas()}</b>" peas = "
      <b>{seen.eaten.with_commas()}</b>" eaten + "
      <b>{seen.floating.with_commas()}</b>" floating + "
      <b>{seen.sunk.with_commas()}</b>" sunk"
    </p>
    <p>
      <b>{seen.crossing.with_commas()}</b>" of {seen.ducks.with_commas()} ducks are on their way"
    </p>
    <p>
      "Pushy white ducks: "
      <b>"{seen.pushy_ducks}%"</b>
      " of the flock, "
      <b>"{seen.pushy_peas}%"</b>
      " of the meals"
    </p>
  </section>
}
