// The rules that all five lines share, and how to read the gauges.
import widgets/dialog
import widgets/shortcuts
import ../game_keys { all_commands }
import ../line { Person }
import ../side { Side }
import ./figures { Figure, side_class }

pub view Help(on.close) {
  <dialog.Dialog class="help" aria-label="The rules" on.close={on.close()}>
    <h2 tabindex="-1" autofocus>"How to play"</h2>
    <p>
      "You and your rival stand in line for a living. Each place has a coin, which is the tip that "
      "a client pays on being served from there. Whoever collects more wins."
    </p>
    <div class="cast">
      <Portrait side={:you} excuses={0} caption="Your client"/>
      <Portrait side={:rival} excuses={0} caption="A rival client"/>
      <Portrait side={none} excuses={0} caption="A stranger, who pays nobody"/>
      <Portrait side={:you} excuses={2} caption="A client with two excuses"/>
    </div>
    <h3>"Each turn, make one move in one line"</h3>
    <ul>
      <li><b>"Advance"</b>" to have the front served, so that nobody can take those tips."</li>
      <li>
        <b>"Swap"</b>" a client with someone ahead. That uses up one of the client's excuses."
      </li>
      <li>
        <b>"Leave a bag"</b>" to mark a place. You each have one for every line. "
        "Until it's used, it stands by the counter's name, in its side's color."
      </li>
    </ul>
    <p>
      "Each counter does these its own way, as its sign says, and treats you both alike. When "
      "nobody in a line has an excuse left, they're all served. You can also "<b>"wait"</b>
      ", but if your rival then waits too, everyone is served where they stand and the day ends. "
      "On your turn, the sentence by the Wait button says who would win then, and by how much."
    </p>
    <h3>"Read the gauges"</h3>
    <ul>
      <li>
        <b>"Go 1st"</b>
        " and "
        <b>"Go 2nd"</b>
        " are your exact final lead in a line, if you both play it perfectly and by itself. "
        "They suppose that nobody has just waited, so if you wait, you may get less."
      </li>
      <li>
        <b>"As it stands"</b>
        " is your exact final lead in a line if everyone were served where they stand, counting "
        "those already served."
      </li>
      <li>
        "A settled line ends the same way whoever goes first, but it may still need a move. If it "
        "stands below its Go 2nd, it reads "<b>"collect"</b>" in place of “no hurry”, with how "
        "many coins you'd miss there if the day ended now."
      </li>
      <li>
        <b>"Urgency"</b>" estimates what it's worth to move there first, counting the follow-ups."
      </li>
      <li>
        "As a rule of thumb, answer a threat if its gauge is the highest. If another is higher, "
        <b>"ignore it."</b>
      </li>
      <li>
        <b>"Most urgent first"</b>
        ", the switch above the lines, sorts them by their gauges as each of your turns begins. "
        "Lines to collect come after the urgent ones, then other settled lines, then closed ones. "
        "A drill isn't sorted until you've called."
      </li>
    </ul>
    <h3>"Drill yourself on threats"</h3>
    <ul>
      <li>
        "A threat is a rival's move that leaves its line unsettled. A drill shows you one with the "
        "gauges covered, and you take one turn. A move in that line "<b>"answers"</b>
        " it, and any other turn, even a wait, "<b>"ignores"</b>" it."
      </li>
      <li>
        "Each call is worth the final lead that its best turn gives with perfect play, and the "
        "higher is right. So a poor move can still be the right call."
      </li>
      <li>
        "Only your first call on a drill counts in the record. A drill is "<b>"missed"</b>
        " while your latest call on it is wrong. To call again, open it afresh."
      </li>
      <li>
        "After the verdict you can "<b>"play it out"</b>" against Prudence. Nothing that you play "
        "there is a call, and your day's game waits for you throughout."
      </li>
    </ul>
    <h3>"Keys"</h3>
    <shortcuts.Sheet class="keys" commands={all_commands}/>
    <footer><button type="button" class="primary" on.click={on.close()}>"Got it"</button></footer>
  </dialog.Dialog>
}

view Portrait(side: Side?, excuses: u8, caption: Str) {
  <figure class={side_class(side)}>
    <svg viewBox="-32 -69 64 73" aria-hidden="true">
      <Figure person={Person { ticket: 0, side, excuses }} skin={excuses} is_leaving={false}/>
    </svg>
    <figcaption>{caption}</figcaption>
  </figure>
}
