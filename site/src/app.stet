import widgets/tooltips
import ./session
import ./views/close_up { CloseUp }
import ./views/coach_panel { CoachPanel }
import ./views/new_game { NewGame }
import ./views/review_panel { ReviewPanel }
import ./views/scoreboard { Scoreboard }
import ./views/street { LineRow }

view Page() {
  var is_choosing = false
  var inspected: Size = 0

  <div class="page light">
    <header class="masthead">
      <h1>"Five Lines at Once"</h1>
      <p>"Day {session.day}, against {session.rival.title}, who {session.rival.habit}"</p>
      <button type="button" class="primary" on.click={@is_choosing = true}>"New game"</button>
    </header>
    <main class="table-top">
      <div class="street">
        for at, part in session.history.now.parts key at {
          <LineRow at={at} part={part} on.visit={@inspected = at}/>
        }
      </div>
      <div class="sidebar">
        <Scoreboard/>
        if session.game.is_over() {
          <ReviewPanel/>
        } else {
          <CoachPanel/>
          <CloseUp position={session.history.now} at={@inspected} on.select={@inspected = value}/>
        }
      </div>
    </main>
    if @is_choosing { <NewGame on.close={@is_choosing = false}/> }
    <tooltips.Tooltips/>
  </div>
}
