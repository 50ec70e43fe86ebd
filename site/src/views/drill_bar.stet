// Says which drill this is and how you've done so far, and opens other drills.
import ../days { Day }
import ../drilling
import ../drills { Call }
import ../words { bad_number }

pub view DrillBar(day: Day) {
  // A field that's tied to a number would warn of unsaved text, if you left a bad one and played
  // on.
  var typed = "{day}"
  live wanted: Day? = if @typed.trim().to_int() is some(number) { Day.of(number) } else { none }
  var refusal: Text? = none

  task follow_the_drill {
    restart on day

    start_over(day)
  }

  fn start_over(number: Day) {
    @typed = "{number}"
    @refusal = none
  }

  fn open(number: Day) {
    if not drilling.start(number) {
      @refusal = "Day {number} has no drill."
      return
    }

    start_over(number)

    // In the field, the keys wouldn't work and a phone's keyboard would hide the lines.
    Window.focus("drills")
  }

  fn open_next() {
    if not drilling.start_above(day) { @refusal = "There are no more drills above this one." }
  }

  record = drilling.record

  <section id="drills" class="panel drills" aria-label="Drill" tabindex="-1">
    <h2>"Drill {day}"</h2>
    <ul class="tallies">
      for kind in Call.all {
        <li>
          "Threats to {kind.name}: {record.called_right(kind)} of {record.called(kind)} right"
        </li>
      }
    </ul>
    <form on.submit={open(@wanted else return)}>
      <input
        inputmode="numeric"
        aria-label="Drill number"
        aria-invalid={@wanted is none}
        value={edit @typed}
        on.input={@refusal = none}
      />
      <button disabled={@wanted is none}>"Open"</button>
    </form>
    <div class="controls">
      <button
        type="button"
        disabled={record.missed.is_empty()}
        on.click={open(drilling.record.missed.first() else return)}
      >
        "Missed ({record.missed.size})"
      </button>
      <button type="button" class="primary" on.click={open_next()}>"Next drill"</button>
    </div>
    if @wanted is none {
      <p class="refusal" role="alert">{bad_number}</p>
    } else if @refusal is some(sentence) {
      <p class="refusal" role="alert">{sentence}</p>
    }
  </section>
}
