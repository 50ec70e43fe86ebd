// Looks back over a finished game: how the lead moved, which turns cost you, and who paid what.
import extra/data_table
import widgets/dialog
import ../coach_words { describe_mark }
import ../days { day_after }
import ../heat { ticks_per_coin }
import ../review { Outlook, outlooks, receipts }
import ../session
import ../turns
import ../words { outcome, signed_coins, turn_taken }

pub view ReviewPanel() {
  var shows_receipts = false

  <section class="panel review" aria-label="Review">
    <h2>{outcome(session.game.your_lead(), turns.rival.title)}</h2>
    <LeadChart moments={outlooks(session.history)}/>
    <Slips/>
    <div class="controls">
      <button type="button" on.click={@shows_receipts = true}>"Receipts"</button>
      <Onward/>
    </div>
  </section>
  if @shows_receipts { <Receipts on.close={@shows_receipts = false}/> }
}

view Onward() {
  match session.occasion {
    :day => <button
      class="primary"
      on.click={session.start_day(day_after(session.day), turns.rival)}
    >
      "Next day"
    </button>
    :lesson(lesson) if not session.has_won => <button
      class="primary"
      on.click={session.start_lesson(lesson)}
    >
      "Try again"
    </button>
    :lesson(lesson) if lesson.next() is some(next) => <button
      class="primary"
      on.click={session.start_lesson(next)}
    >
      "Next lesson"
    </button>
    :lesson(_) => <button class="primary" on.click={session.resume_day()}>"Play a full day"</button>

    // The drill's own bar has the way onward.
    :drill(_) => {}
  }
}

view Slips() {
  steps = session.history.steps

  if steps.all(step => step.side() is :rival or step.mark?.cost() == 0) {
    <p>"You played perfectly. No turn of yours could have been better."</p>
  }
  for at, step in steps key at {
    mark = step.mark else continue
    if step.side() is :rival or mark.cost() == 0 { continue }
    <p class="slip">
      "You {turn_taken(step.before.game, step.turn)}. {describe_mark(step, mark)} "
      <button type="button" class="link" on.click={session.rewind(at)}>
        "Retry turn {at + 1}"
      </button>
    </p>
  }
}

// The chart's size is fixed, so it's scaled to the number of turns and to the widest lead.
data Scale { turns: Int, widest: Int }

fn Scale.x(self, turn: Int) -> Int { 30 + 244 * turn / @turns }

fn Scale.y(self, lead: Int) -> Int { 70 - 48 * lead / @widest }

fn Scale.points(self, leads: [Int?]) -> Text {
  var points = List<Text>()
  for turn, lead in leads {
    if lead is some(known) { points.push("{@x(turn)},{@y(known)}") }
  }

  points.join(" ")
}

view LeadChart(moments: List<Outlook>) {
  widest =
    moments.map(moment => max(moment.estimated.abs(), (moment.solved else 0).abs())).max() else 0
  scale = Scale { turns: max(moments.size - 1, 1), widest: max(widest, 1).round_up(ticks_per_coin) }

  <svg
    class="chart"
    viewBox="0 0 280 134"
    role="img"
    aria-label="Your forecast lead after each turn"
  >
    <path class="axis" d="M30 22 V118 M30 70 H274"/>
    for lead in [scale.widest, 0, -scale.widest] {
      <text class="before" x="26" y={scale.y(lead) + 3}>{signed_coins(lead)}</text>
    }
    <polyline class="exact" points={scale.points(moments.map(moment => moment.solved))}/>
    <polyline
      class="estimated"
      points={scale.points(moments.map(moment => some(moment.estimated)))}
    />
    <path class="exact" d="M30 8 h18"/>
    <text x="53" y="11">"Solved"</text>
    <path class="estimated" d="M104 8 h18"/>
    <text x="127" y="11">"Estimate from the gauges"</text>
    <text class="middle" x="152" y="131">"Your forecast lead over {scale.turns} turns"</text>
  </svg>
}

view Receipts(on.close) {
  // One page holds every client of the day.
  var query = data_table.Query { page_size: 50 }
  live columns = [
    data_table.column("client", "Client"),
    data_table.column("counter", "Counter"),
    data_table.column("paid_to", "Paid to"),
    data_table.column("tip", "Tip", numeric: true),
  ]
  live rows = receipts(session.game, turns.rival.title)
  live table =
    data_table.table(@rows, receipt => receipt.client, @columns, @query, on.query: @query = value)

  <dialog.Dialog class="receipts" aria-label="Receipts" on.close={on.close()}>
    <h2>"Receipts"</h2>
    <data_table.Table table={@table} label="Tips paid" cards={false}/>
    <footer><button type="button" on.click={on.close()}>"Close"</button></footer>
  </dialog.Dialog>
}
