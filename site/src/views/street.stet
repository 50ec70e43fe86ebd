// One row of the street: a counter's rules, its line and its gauge.
import icons { Icon }
import ../drilling
import ../game { Turn }
import ../line { Line, Move }
import ../picking { PickableLine }
import ../previewing { line_preview }
import ../shown_advice
import ../side { Side }
import ../signs { advance_sign, bag_sign, swap_sign, title_of }
import ../solved { Solved }
import ../turns
import ./figures { Suitcase }
import ./gauge { CoveredGauge, Gauge }
import ./moves { Moves }
import ./scene { Scene, describe }

pub view LineRow(at: Size, part: Frozen<Solved>) {
  live preview = line_preview(part.line.counter)

  line = part.line
  taken = move_in(drilling.judged_step?.turn, at)

  <PickableLine
    at={at}
    class="line {line.counter.name}"
    aria-label={title_of(line.counter)}
    tabindex="-1"
  >
    <Sign line={line}/>
    <div class="board">
      <Flags at={at}/>
      <Scene line={line} preview={if taken is none { @preview.move } else { taken }}/>
      if line.is_closed() {
        <p class="all-served">{describe(line)}</p>
      } else {
        <Moves
          line={line}
          suggested={move_in(shown_advice.shown_turn, at)}
          taken={taken}
          is_enabled={turns.is_yours}
          preview={@preview}
          on.play={turns.play(:act(at, value))}
        />
      }
    </div>
    if drilling.is_covered { <CoveredGauge/> } else { <Gauge part={part} preview={@preview.move}/> }
  </PickableLine>
}

fn move_in(turn: Turn?, line: Size) -> Move? {
  if turn is some(:act(at, move)) and at == line { move } else { none }
}

view Flags(at: Size) {
  <div class="flags">
    is_fresh = turns.is_yours or drilling.judged_step is not none
    if is_fresh and turns.news is some(news) and news.turn.is_in(at) {
      <span class="flag rival">"{news.who} moved here"</span>
    }
    if drilling.judged_step is some(step) and step.turn.is_in(at) {
      <span class="flag you">"You played here"</span>
    }
    if shown_advice.advice is some(advice) and advice.turn().is_in(at) {
      <span class="flag advised">"{advice.label()}: play here"</span>
    }
  </div>
}

view Sign(line: Line) {
  counter = line.counter

  <div class="sign">
    <header>
      <h2>{title_of(counter)}</h2>
      for side in Side.all {
        if line.bags.of_side(side) is not :in_hand or line.is_closed() { continue }
        label = if side is :you { "You still have a bag" } else { "Your rival still has a bag" }
        <svg
          class="spare {side.name}"
          viewBox="-11 -19 22 21"
          role="img"
          aria-label={label}
          data-tip={label}
        >
          <Suitcase/>
        </svg>
      }
    </header>
    <ul>
      <li>
        <Icon name={icons.bell_ring}/>
        <span><b>"Advance"</b>" {advance_sign(counter.advance)}"</span>
      </li>
      <li>
        <Icon name={icons.arrow_left_right}/><span><b>"Swap"</b>" {swap_sign(counter.swap)}"</span>
      </li>
      <li><Icon name={icons.briefcase}/><span><b>"Bag"</b>" {bag_sign(counter.bag)}"</span></li>
    </ul>
  </div>
}
