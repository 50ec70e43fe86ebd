import widgets/tooltips
import ./session
import ./views/coach_panel { CoachPanel }
import ./views/scoreboard { Scoreboard }
import ./views/street { LineRow }

view Page() {
  <div class="page light">
    <header class="masthead">
      <h1>"Five Lines at Once"</h1>
      <p>"Day {session.day}, against {session.rival.title}, who {session.rival.habit}"</p>
      <button type="button" on.click={session.start(session.day + 1, session.rival)}>
        "New game"
      </button>
    </header>
    <main class="table-top">
      <div class="street">
        for at, part in session.history.now.parts key at { <LineRow at={at} part={part}/> }
      </div>
      <div class="sidebar">
        <Scoreboard/>
        if not session.game.is_over() { <CoachPanel/> }
      </div>
    </main>
    <tooltips.Tooltips/>
  </div>
}
