// Asks whom to play against, and on which day.
import widgets/dialog
import ../days { Day, day_after }
import ../rivals { Rival }
import ../session
import ../words { bad_number }

pub view NewGame(on.close) {
  var day: Day? = if session.has_begun_day { day_after(session.day) } else { session.day }
  var rival = session.days_rival

  fn start() {
    session.start_day(@day else return, @rival)
    on.close()
  }

  <dialog.Dialog aria-label="New game" on.close={on.close()}>
    <form on.submit={start()}>
      <h2>"New game"</h2>
      <fieldset>
        <legend>"Your rival, from the easiest to the hardest"</legend>
        for choice in Rival.all {
          <label>
            <input
              type="radio"
              name="rival"
              checked={@rival == choice}
              on.change={@rival = choice}
            />
            <span><b>{choice.title}</b>" {choice.habit}"</span>
          </label>
        }
      </fieldset>
      <label>
        "Day"
        <input inputmode="numeric" aria-invalid={@day is none} value={edit @day}/>
        <small>"A number always deals the same five lines, so a friend can play your day."</small>
      </label>
      if @day is none { <p class="refusal" role="alert">{bad_number}</p> }
      <footer>
        <button type="button" on.click={on.close()}>"Cancel"</button>
        <button class="primary" disabled={@day is none}>"Start"</button>
      </footer>
    </form>
  </dialog.Dialog>
}
