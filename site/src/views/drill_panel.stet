// A drill's question, and the verdict that takes its place once you've called.
import ../coach_words { gauges_remark, drill_verdict, describe_mark }
import ../drills { Drill }
import ../history { Step }
import ../signs { the }
import ../words { signed, turn_taken }
import ./labeled_header { LabeledHeader }

pub view Question(drill: Drill) {
  site = the(drill.position.game.lines[drill.threat].counter)

  <section class="panel call" aria-label="Your call">
    <h2>"A threat at {site}"</h2>
    <p>"Take one turn. A move at {site} answers it. Any other turn, even a wait, ignores it."</p>
    <p class="muted">"The gauges and the close-up are covered until you've called."</p>
  </section>
}

pub view Verdict(drill: Drill, step: Step, on.play_out) {
  call = drill.call_of(step.turn)
  remark = gauges_remark(drill)

  <section class="panel call" aria-label="Verdict">
    <div class="ruling" class.wrong={call != drill.right_call()}>
      <LabeledHeader certainty={:solved}>
        // On a phone, the focus brings the verdict into view from whichever line you moved in.
        <h2 tabindex="-1" autofocus>{drill_verdict(drill, step.turn)}</h2>
      </LabeledHeader>
      <p>"Answering is worth {signed(drill.answering)}, and ignoring {signed(drill.ignoring)}."</p>
      <p>
        "You {turn_taken(step.before.game, step.turn)}, which {call.name}s the threat."
        if step.mark is some(mark) { " {describe_mark(step, mark)}" }
      </p>
    </div>
    <div class="reading">
      <LabeledHeader certainty={:estimate}><h3>{remark.headline}</h3></LabeledHeader>
      <p>{remark.detail}</p>
    </div>
    <div class="controls">
      <button type="button" on.click={on.play_out()}>"Play it out"</button>
    </div>
  </section>
}
