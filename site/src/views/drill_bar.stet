// Says which drill this is, and opens others.
import ../days { Day }
import ../drills { drill_of }
import ../session
import ../words { bad_number }

pub view DrillBar(day: Day) {
  <section class="panel drills" aria-label="Drill" tabindex="-1">
    <h2>"Drill {day}"</h2>
    <NumberForm key={day} day={day}/>
  </section>
}

view NumberForm(day: Day) {
  var typed: Day? = day
  var refused: Day? = none

  fn open() {
    if drill_of(@typed else return) is some(drill) {
      session.start_drill(drill)
    } else {
      @refused = @typed
    }
  }

  <form on.submit={open()}>
    <input
      inputmode="numeric"
      aria-label="Drill number"
      aria-invalid={@typed is none}
      value={edit @typed}
    />
    <button disabled={@typed is none}>"Open"</button>
  </form>
  if @typed is none {
    <p class="refusal" role="alert">{bad_number}</p>
  } else if @refused is some(number) and number == @typed {
    <p class="refusal" role="alert">"Day {number} has no drill."</p>
  }
}
