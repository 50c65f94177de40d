// The run's record. It isn't a dialog, so that the pond can be watched, paused and fed meanwhile.
import browser
import fields
import icons { Icon }
import extra/data_table
import lake/shore
import ../findings
import ../pointer
import ../record { Entry, entry_seconds }
import ../session
import ./record_chart { RecordChart }
import ./run_clock

pub view RecordPanel(entries: [Entry]) {
  fn close() {
    session.show_record(false)
    Window.focus("record-button")
  }

  <section
    class="record glass"
    aria-label="The run's record"
    tabindex="-1"
    autofocus
    on.keydown.escape={close()}
    on.wheel={pointer.keep_wheel(event)}
  >
    <header>
      <h2>"The record"</h2>
      <button
        class="small"
        disabled={entries.is_empty()}
        on.click={Files.download(File([findings.file_text(entries)], "pond-record.csv"))}
      >
        <Icon name={icons.download}/>"Save"
      </button>
      <button class="closer ghost icon small" aria-label="Close the record" on.click={close()}>
        <Icon name={icons.x}/>
      </button>
    </header>
    if entries.is_empty() {
      <p>"The record has nothing yet. It gains an entry every five seconds."</p>
    } else {
      <RecordChart entries={entries}/>
      <ShareTable entries={findings.latest(entries)}/>
      if session.figures is some(seen) {
        <p>
          "Pushy ducks are "
          <b>"{seen.pushy_ducks}%"</b>
          " of the flock. Over the whole run, they've had "
          <b>"{seen.pushy_peas}%"</b>
          " of the meals."
        </p>
      }
    }
  </section>
}

data Row { bank: Text, food: Int?, ducks: Int }
Row is fields.Fields

view ShareTable(entries: [Entry]) {
  live pooled = findings.shares_over(entries)
  live rows = shore.banks().map(bank => {
    Row { bank: shore.name(bank), food: @pooled[bank].food, ducks: @pooled[bank].ducks }
  })

  live columns = [
    data_table.column("bank", "Bank"),
    data_table.column("food", "Food"),
    data_table.column("ducks", "Ducks"),
  ]

  live table = data_table.table(@rows, row => row.bank, @columns)

  if entries.first() is some(first) and entries.last() is some(last) {
    from = run_clock.reading(first.seconds - entry_seconds)
    <h3>"Shares from {from} to {run_clock.reading(last.seconds)}"</h3>
  }
  <data_table.Table table={@table} label="Each bank's shares" cards={false}>
    view cell(row, field) {
      match field {
        "food" => <span class="food">
          if row.food is some(food) { "{food}%" } else { "–" }
        </span>
        "ducks" => "{row.ducks}%"
        else => "{row.bank}"
      }
    }
  </data_table.Table>
}
