// One row of the street: a counter's rules, its line and its gauge.
import browser
import icons { Icon }
import ../game { Turn }
import ../hints
import ../line { Line, Move }
import ../session
import ../side { Side }
import ../signs { advance_sign, bag_sign, swap_sign, title_of }
import ../solved { Solved }
import ./figures { Suitcase }
import ./gauge { CoveredGauge, Gauge }
import ./moves { Moves, Pointer, keeps_button }
import ./scene { Scene, describe }

// A pointer came to the button for `move`, when the line stood as `line`.
data Pointing { by: Pointer, move: Move, line: Line }

pub view LineRow(at: Size, part: Frozen<Solved>, on.visit) {
  // If you're on two of a line's buttons, the one that you came to last is previewed.
  var pointings: List<Pointing> = []
  live preview = if session.is_your_turn { @pointings.last()?.move } else { none }

  fn leave(by: Pointer) { @pointings.retain(it => it.by != by) }

  fn point(by: Pointer, move: Move) {
    leave(by)
    @pointings.push(Pointing { by, move, line: part.line })
  }

  // A button that goes while it's under the pointer never says that the pointer has left.
  task forget_lost_buttons {
    restart on part.line

    @pointings.retain(it => keeps_button(it.line, part.line, it.move))
  }

  // Nor does one whose line changes places, so this listens for the pointer's arrival elsewhere.
  fn notice_leaving(row: HTMLElement) {
    document.on_pointerover(arrival => {
      button = arrival.target?.as<Element>()?.closest(".move")
      if row.contains(button) { return }
      leave(if arrival.pointer_type == "touch" { :finger } else { :mouse })
    })
  }

  // The pointer also enters a line when a dialog closes or the page shifts, and that isn't
  // pointing. Nor is the touch of a finger or a pen, which may be about to scroll. If it turns out
  // to be a tap, the browser sends a mousedown.
  var has_just_entered = false

  fn arrive() {
    if @has_just_entered { on.visit() }
    @has_just_entered = false
  }

  line = part.line
  taken = move_in(session.judged_step?.turn, at)

  <section
    class="line {line.counter.name}"
    aria-label={title_of(line.counter)}
    tabindex="-1"
    on.mount={notice_leaving(element)}
    on.pointerenter={@has_just_entered = true}
    on.pointermove={if not event.touch and not event.pen { arrive() }}
    on.mousedown={arrive()}
  >
    <Sign line={line}/>
    <div class="board">
      <Flags at={at}/>
      <Scene line={line} preview={if taken is none { @preview } else { taken }}/>
      if line.is_closed() {
        <p class="all-served">{describe(line)}</p>
      } else {
        <Moves
          line={line}
          suggested={move_in(hints.shown_turn, at)}
          taken={taken}
          is_enabled={session.is_your_turn}
          on.play={session.play(:act(at, value))}
          on.point={point(value.0, value.1)}
          on.leave={leave(value)}
        />
      }
    </div>
    if session.is_covered { <CoveredGauge/> } else { <Gauge part={part} preview={@preview}/> }
  </section>
}

fn move_in(turn: Turn?, line: Size) -> Move? {
  if turn is some(:act(at, move)) and at == line { move } else { none }
}

view Flags(at: Size) {
  <div class="flags">
    is_fresh = session.is_your_turn or session.judged_step is not none
    if is_fresh and session.news is some(news) and news.turn.is_in(at) {
      <span class="flag rival">"{news.who} moved here"</span>
    }
    if session.judged_step is some(step) and step.turn.is_in(at) {
      <span class="flag you">"You played here"</span>
    }
    if hints.advice is some(advice) and advice.turn().is_in(at) {
      <span class="flag advised">"{advice.label()}: play here"</span>
    }
  </div>
}

view Sign(line: Line) {
  counter = line.counter

  <div class="sign">
    <header>
      <h2>{title_of(counter)}</h2>
      for side in Side.all {
        if line.bags.of_side(side) is not :in_hand or line.is_closed() { continue }
        label = if side is :you { "You still have a bag" } else { "Your rival still has a bag" }
        <svg
          class="spare {side.name}"
          viewBox="-11 -19 22 21"
          role="img"
          aria-label={label}
          data-tip={label}
        >
          <Suitcase/>
        </svg>
      }
    </header>
    <ul>
      <li>
        <Icon name={icons.bell_ring}/>
        <span><b>"Advance"</b>" {advance_sign(counter.advance)}"</span>
      </li>
      <li>
        <Icon name={icons.arrow_left_right}/><span><b>"Swap"</b>" {swap_sign(counter.swap)}"</span>
      </li>
      <li><Icon name={icons.briefcase}/><span><b>"Bag"</b>" {bag_sign(counter.bag)}"</span></li>
    </ul>
  </div>
}
