// Draws one line's thermograph, on its side, to show where its gauge's reading comes from.
import icons { Icon }
import widgets/tabs
import ../closing { note_for }
import ../estimates { urgency_elsewhere }
import ../heat { Heat, ticks_per_coin }
import ../position { Position }
import ../side { Side }
import ../signs { title_of }
import ../solved { Solved }
import ../words { coins, signed_coins }
import ./scene { emblem_of }

const left = 30.0
const right = 274.0
const top = 24.0
const bottom = 84.0
const axis = 104.0

pub view CloseUp(position: Position, at: Size, on.select: Size) {
  indexes: List<Size> = List.filled_by(position.parts.size, index => index)
  part = position.parts[at]

  <section class="panel close-up" aria-label="Close-up">
    <header>
      <h2>{title_of(part.line.counter)}</h2>
      <tabs.Tabs
        id="close-up"
        aria-label="Line to look at"
        items={indexes}
        selected={at}
        on.select={on.select(value)}
      >
        view label(index) {
          counter = position.game.lines[index].counter
          <Icon name={emblem_of(counter)}/>
          <span class="sr-only">"{title_of(counter)} close-up"</span>
        }
      </tabs.Tabs>
    </header>
    <tabs.Panel id="close-up">
      <Thermograph heat={part.heat} elsewhere={urgency_elsewhere(position, at)}/>
      <p class="muted">{caption(part)}</p>
    </tabs.Panel>
  </section>
}

fn caption(part: Solved) -> Text {
  settled = "Played well, this line ends the same way whoever goes first."
  match note_for(part) {
    :urgency => contested_caption(part.heat)
    :no_hurry => settled
    :collect(amount) =>
      "{settled} But it still needs a move: you have {amount} to collect here before the day ends."
  }
}

fn contested_caption(heat: Heat) -> Text {
  reading = "Going first here pays until a move elsewhere is worth about {coins(heat.urgency())}."
  is_flat = Side.all.any(starter => heat.lead(:you, starter, 0) == heat.lead(:you, starter, 1))
  if not is_flat { return reading }
  "{reading} A flat start means that the move forces an answer, and so costs no turn."
}

view Thermograph(heat: Heat, elsewhere: Size) {
  widest = max(10 * ticks_per_coin, max(heat.urgency(), elsewhere) + ticks_per_coin)
  (first, second) = (heat.lead(:you, :you, 0), heat.lead(:you, :rival, 0))
  (tip_x, tip_y) = (fee_x(heat.urgency(), widest), lead_y(heat, heat.mean))

  <svg
    class="chart"
    viewBox="0 0 280 134"
    role="img"
    aria-label="Your lead by what a move elsewhere is worth"
  >
    <path class="axis" d="M{left} 6 V{axis} H{right}"/>
    for fee in 0..=widest by 2 * ticks_per_coin {
      <text class="middle" x={fee_x(fee, widest)} y={axis + 12.0}>{coins(fee)}</text>
    }
    <text class="middle" x={(left + right) / 2.0} y={axis + 26.0}>
      "Worth of a move elsewhere " <tspan class="now">"(now about {coins(elsewhere)})"</tspan>
    </text>
    <path class="estimated elsewhere" d="M{fee_x(elsewhere, widest)} {top - 4.0} V{axis}"/>
    <path class="mast" d="M{tip_x} {tip_y} H{right}"/>
    <text class="before" x={left - 6.0} y={lead_y(heat, first) + 3.0}>{signed_coins(first)}</text>
    if first != second {
      <text class="before" x={left - 6.0} y={bottom + 3.0}>{signed_coins(second)}</text>
      for starter in Side.all {
        <polyline class="wall {starter.name}" points={wall_points(heat, starter, widest)}/>
      }
      <text class="starter you" x={left + 5.0} y={top - 8.0}>"You go first"</text>
      <text class="starter rival" x={left + 5.0} y={bottom + 13.0}>"You go second"</text>
    }
    <circle class="meeting" cx={tip_x} cy={tip_y} r="3.5"/>
  </svg>
}

fn fee_x(fee: Int, widest: Int) -> F64 { left + (right - left) * F64(fee) / F64(widest) }

// The results for moving first and second are at the top and the bottom.
fn lead_y(heat: Heat, lead: Int) -> F64 {
  (first, second) = (heat.lead(:you, :you, 0), heat.lead(:you, :rival, 0))
  if first == second { return (top + bottom) / 2.0 }
  top + (bottom - top) * F64(first - lead) / F64(first - second)
}

fn wall_points(heat: Heat, starter: Side, widest: Int) -> Text {
  points = List.filled_by(heat.urgency() + 1, fee => {
    y = lead_y(heat, heat.lead(:you, starter, fee))
    "{fee_x(fee, widest).to_fixed(1)},{y.to_fixed(1)}"
  })

  points.join(" ")
}
