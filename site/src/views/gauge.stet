// A line's urgency dial, and its exact results for moving first, moving second and closing now.
import icons { Icon }
import ../closing { note_for }
import ../heat { ticks_per_coin }
import ../line { Move }
import ../solved { Solved }
import ../words { coins, signed }

// The needle stops at this many coins, though the number below it doesn't.
const full_scale = 10
const bands = 5

const urgency_tip = "Roughly how many coins it's worth to move here first"
const collect_tip = "How many coins you'd miss here if the day ended now"

fn needle_degrees(urgency: Size) -> F64 {
  180.0 * min(F64(urgency) / F64(full_scale * ticks_per_coin), 1.0)
}

// With a `preview`, a second needle shows how urgent the line would be after that move of yours.
pub view Gauge(part: Frozen<Solved>, preview: Move?) {
  (urgency, note) = (part.heat.urgency(), note_for(part))
  previewed = part.choices.you
    .first_where(choice => choice.move == preview)
    .map(choice => choice.next.heat.urgency())

  <div class="gauge" class.settled={part.is_settled()}>
    <div data-tip={if note is :collect(_) { collect_tip } else { urgency_tip }}>
      <svg viewBox="-46 -44 92 50" aria-hidden="true">
        for band in 0..bands {
          <path
            class="band band-{band}"
            transform="rotate({band * 180 / bands})"
            d="M-36 -0.6 A36 36 0 0 1 -29.5 -20.6"
          />
        }
        if previewed is some(after) {
          <path class="next-needle" style.rotate="{needle_degrees(after)}deg" d="M0 0 H-40"/>
        }
        <path
          class="needle"
          style.rotate="{needle_degrees(urgency)}deg"
          d="M0 -2.6 L-38 0 L0 2.6 Z"
        />
        <circle r="4.5"/>
      </svg>
      <p class="urgency">
        if previewed is some(after) and (urgency > 0 or after > 0) {
          "{coins(urgency)} → {coins(after)}"
        } else if part.line.is_closed() {
          "Closed"
        } else if part.is_settled() {
          "Settled"
        } else {
          "≈ {coins(urgency)}"
        }
      </p>
      <small class.collect={note is :collect(_)}>
        match note {
          :urgency => "urgency"
          :no_hurry => "no hurry"
          :collect(amount) => "collect {amount}"
        }
      </small>
    </div>
    <div data-tip="Your final lead in this line, if it's played perfectly and by itself">
      <dl class="results">
        if part.line.is_closed() {
          <div><dt>"Final"</dt><Lead lead={part.line.lead(:you)}/></div>
        } else {
          <div><dt>"Go 1st"</dt><Lead lead={part.moving_first(:you)}/></div>
          <div><dt>"Go 2nd"</dt><Lead lead={part.moving_second(:you)}/></div>
          <div data-tip="Your final lead in this line, if everyone were served where they stand">
            <dt>"As it stands"</dt><Lead lead={part.line.lead(:you)}/>
          </div>
        }
      </dl>
      <small>"exact lead"</small>
    </div>
  </div>
}

// This is given nothing about its line, so it has nothing to give away.
pub view CoveredGauge() {
  <div class="cover"><Icon name={icons.eye_off}/>"Covered"</div>
}

view Lead(lead: Int) {
  <dd class.you={lead > 0} class.rival={lead < 0}>{signed(lead)}</dd>
}
