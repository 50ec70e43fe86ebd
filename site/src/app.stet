import icons { Icon }
import widgets/tooltips
import ./drilling
import ./focus_scrolling
import ./game_keys
import ./lessons { Lesson }
import ./passed_lessons
import ./picking
import ./session
import ./sorting
import ./turns
import ./views/close_up { CloseUp }
import ./views/coach_panel { CoachPanel }
import ./views/drill_bar { DrillBar }
import ./views/drill_panel { Question, Verdict }
import ./views/help { Help }
import ./views/lesson_panel { LessonPanel }
import ./views/new_game { NewGame }
import ./views/order_switch { OrderSwitch }
import ./views/review_panel { ReviewPanel }
import ./views/scoreboard { Scoreboard }
import ./views/street { LineRow }

view Page() {
  <div
    class="page light"
    on.keydown={game_keys.press(event)}
    on.pointerdown={focus_scrolling.note_pointer()}
  >
    <Masthead/>
    <main class="table-top">
      <div class="street">
        if session.occasion is :lesson(lesson) { <LessonPanel lesson={lesson}/> }
        if drilling.drill is some(drill) { <DrillBar day={drill.day}/> }
        <OrderSwitch/>
        for at in sorting.order key at {
          <LineRow at={at} part={session.history.now.parts[at]}/>
        }
      </div>
      <div class="sidebar">
        <Scoreboard/>
        if session.game.is_over() {
          <ReviewPanel/>
        } else if drilling.is_covered and drilling.drill is some(drill) {
          <Question drill={drill}/>
        } else {
          if drilling.drill is some(drill) and drilling.judged_step is some(step) {
            <Verdict drill={drill} step={step} on.play_out={drilling.play_out()}/>
          } else {
            <CoachPanel/>
          }
          <CloseUp
            position={session.history.now}
            at={picking.close_up_line}
            on.select={picking.pick(value)}
          />
        }
      </div>
    </main>
    <tooltips.Tooltips/>
  </div>
}

view Masthead() {
  var is_choosing = false
  var shows_help = false
  live next_lesson =
    Lesson.all.first_where(lesson => not passed_lessons.has(lesson)) else :biggest_fight

  <header class="masthead">
    <h1>"Five Lines at Once"</h1>
    occasion = match session.occasion {
      :day => "Day {session.day}"
      :lesson(_) => "A lesson"
      :drill(_) => "A drill"
    }
    <p>"{occasion}, against {turns.rival.title}, who {turns.rival.habit}"</p>
    <div class="controls">
      <button type="button" on.click={@shows_help = true}>
        <Icon name={icons.book_open}/>"How to play"
      </button>
      if session.occasion is :day {
        <button type="button" on.click={session.start_lesson(@next_lesson)}>
          <Icon name={icons.graduation_cap}/>"Lessons"
        </button>
      } else {
        <button type="button" on.click={session.resume_day()}>"Back to day {session.day}"</button>
      }
      <button type="button" on.click={_ = drilling.start_above(0)}>
        <Icon name={icons.target}/>"Drills"
      </button>
      <button type="button" on.click={@is_choosing = true}>
        <Icon name={icons.sunrise}/>"New game"
      </button>
    </div>
  </header>
  if @shows_help { <Help on.close={@shows_help = false}/> }
  if @is_choosing { <NewGame on.close={@is_choosing = false}/> }
}
