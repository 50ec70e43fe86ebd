// The row of lessons, and the question or the moral of the one that's being played.
import icons { Icon }
import ../lessons { Lesson }
import ../passed_lessons
import ../session

pub view LessonPanel(lesson: Lesson) {
  <section class="panel lesson" aria-label="Lesson">
    <nav aria-label="All lessons">
      for other in Lesson.all {
        <button
          type="button"
          class="small"
          aria-current={other == lesson}
          on.click={session.start_lesson(other)}
        >
          if passed_lessons.has(other) { <Icon name={icons.check} class="passed"/> }
          "Lesson {Int(other) + 1}"
        </button>
      }
    </nav>
    <h2>{lesson.title}</h2>
    <p>
      if not session.game.is_over() {
        "{lesson.question()} Find the way to win."
      } else if session.has_won {
        <b>"Well played. "</b>
        {lesson.moral()}
      } else {
        "That could have been won. Have another go."
      }
    </p>
  </section>
}
