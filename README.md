# Five Lines at Once

A game in a web page, drawn in HTML and SVG. You and a rival hold places for clients at a bakery, a post office, a pharmacy, a box office and a station, and you may act in only one line each turn. A coach solves every line, and draws a gauge of how urgent it is. The gauges teach when to answer a threat and when to ignore it.

    stet run --watch       # serves the page, and needs Node 22.15 or later
    stet prove             # proves the claims
    stet test --scripts    # runs the tests, some of them in Chromium

It's written in Stet, whose pages are experimental. It has only been tried in Chromium.

## How to play

Each place has a tip, which goes to the side whose client is served there. Whoever collects more wins. On your turn, press a button under a line, or wait. Pointing at a button previews its move. A key that's held down acts once.

| | Advance serves | Swap, for one excuse, with | Your one bag there |
|-|-|-|-|
| Bakery | the first person, if that's your client | the person just ahead | guards your client's place |
| Post office | the first two | the person two ahead | guards your client's place, and can't be passed |
| Pharmacy | the first person | the nearest stranger ahead | guards a stranger's place |
| Box office | your first client and all ahead | the nearest rival client ahead | stops the rival swapping up from a place |
| Station | the first person, and clears bags away | whoever is by your bag, or else just ahead | marks a rival client's place for your swap |

When nobody in a line has an excuse left, they're all served. Two waits in a row serve everyone where they stand, and end the day.

- **Go 1st** and **Go 2nd** are your final lead in a line that's played perfectly and by itself, with waiting allowed. They belong to the line alone, and never follow a wait, so after your own wait the rival may end the day and leave you less.
- **As it stands** is your final lead in an open line if everyone were served where they stand, counting those already served. A closed line shows only **Final**.
- A **settled** line ends the same way whoever moves first, but it may still need a move. It reads **collect N** if it stands N below its Go 2nd, and otherwise **no hurry**, even when your rival has something to collect.
- On your turn, **a sentence by the Wait button** gives the result of closing time, such as "If Juno waits too, you win by 7." Waiting takes one press, with no question. The sentence and the gauges show in days and lessons, with Advice on or off. A drill has the sentence too, except at its verdict, when you can't wait.
- **Urgency** estimates the worth of moving there first. It's the line's temperature, from combinatorial game theory, and the close-up draws its thermograph.
- **The coach** advises from the gauges, since that's the method that you can learn, and calls this an estimate. Press *Solve it exactly* and it searches the combined game. It says to ignore a threat only if another gauge is higher. It also marks each turn that you take. Undoing back to the game that was last solved may show "Solved" again, since that's true of it.
- There are five **lessons**, four **rivals** and numbered **days**. Two days may deal the same lines.
- The browser keeps the day's game and the lessons that you've passed, and its tabs share them. New game, Next day, Retry and Undo drop turns without asking, and a lesson that's under way isn't kept. A day is short, and can be dealt again by its number.
- You pick a line for the **close-up** by its tab, by a tap on the line, or by moving the mouse over it. A swipe that scrolls picks nothing, and a pen counts as a finger. Until you pick one, it shows the advised line if Advice is on, or else a drill's threatened line. That starts over with each day, lesson or drill that you open. While Advice is on but names no line, it shows the most urgent.
- On your turn, the button that's under your mouse or a held finger, or that you're on by keyboard, **previews** its move in the line as it now stands. If you're on two of one line's buttons, it's the one that you came to last. A button that you only tapped, or clicked and then left, previews nothing, even after U or W. A move that leaves a settled line settled previews as "Settled".
- In a narrow window the **scoreboard** is above the lines, and stays at the top as you scroll. If the window is under 450 pixels high, it scrolls away with the page.
- A bad number for a day or a drill gets a sentence that says why.

## Most urgent first

- **The switch** above the lines starts off. One switch serves days, lessons and drills, the browser remembers it, and its tabs share it.
- **While it's on,** the lines are listed as their gauges read: the highest urgency first, then those that say "collect", then the other settled lines, and closed lines last. Ties, and the lines within each of the last three groups, keep the usual order of bakery, post office, pharmacy, box office, station. While it's off, the order is the usual one.
- **The order is set** when the switch is flipped, when a game opens or ends, and when your turn begins, also after Undo or Retry. It holds still while you point at moves and while the rival is thinking. A reload opens the game afresh.
- **A covered drill keeps the usual order,** since sorting would give away the gauges that it covers. **It's sorted at its verdict,** when the gauges show and its one turn is over. So the lines can change places as you call, though no move can be pressed at a verdict.
- The Tab key and a screen reader meet the lines in the order shown, and the focus stays in a line that changes places. The close-up's tabs and the receipts keep their own order.
- **If the order changes while you play by keyboard,** the page scrolls until whatever has the focus in a line is in view and clear of the scoreboard, or its top is if it's too tall. You're playing by keyboard from a press of Tab, Enter, Space or one of the game's keys until your next tap, swipe or click, after which the page stays put. A drill's verdict comes into view however you called.
- Every line is shown once, with its own people, buttons and gauge. The switch never changes the advice, the rivals' turns, the scores or the saved game.

## Drills

- **The call.** A threat is a rival's move that leaves its line unsettled. A move of yours in that line answers it, and any other turn, even a wait, ignores it. Each call is worth the final lead that its best turn gives with perfect play, and the higher is right.
- **Drill N** comes from day N against Stella, with the estimate's turn taken for you each time. It's your first turn facing a threat at which the calls differ by 2 or more. A day without one has no drill. Playing day N against Stella can show you drill N's position with its gauges. That's allowed, and a call on that drill still counts.
- **Drills** opens the lowest drill that you haven't called, and **Next drill** the next such above this one. You can also type a number and open it. If its day has no drill, a sentence says so, and the board stays.
- **Until you call,** the gauges, the close-up and all advice are covered, and nothing that's shown or told to a screen reader gives any line's gauge. Pointing at a move still previews where people go. Pointing at a line doesn't steer the close-up, so a verdict's close-up always opens on the threatened line.
- **The verdict** comes after one turn, to which nobody replies. The board stays at the drill's position, uncovered, with your turn pointed out. Labeled Solved, it says whether the call was right, what each call is worth, and your turn's mark. Labeled Estimate, it says whether the gauges would answer, ignore or can't choose. To call again, open the drill afresh.
- **Play it out** goes on from your turn against Prudence, as in a lesson, and shares the lessons' Advice switch. Undo, Retry and the review go back no further than the drill's position, and nothing played there is a call.
- **The record** tallies your first call on each drill, by which call was right. Drills go by their number, so two days that deal the same lines are two drills in the record. A drill is **missed** while your latest call on it is wrong, and Missed opens the one whose latest call is oldest.
- The browser keeps the record and the missed drills, and its tabs share them. A drill that's under way isn't kept, and drills never change your day or your passed lessons.

## The rules that it keeps

The rules under the next four headings are proved, by the claims that are named in parentheses. Three limits apply to them all.

- The proofs are about the game and the coach, and not about the page. That the page hands them the right game, draws their answers and saves them is only tested.
- "More urgent" compares urgencies as the coach works them out. How high an urgency should be is only tested, and so is that the more urgent line still reads higher once it's rounded for its gauge.
- It isn't proved that the code always finishes, or that it never panics.

### The game

- **Each counter's moves are those in the table.** A move is accepted just when its counter allows it, and serves, swaps or marks just whom that counter says. A line closes when nobody waiting has an excuse (`follows_the_rulebook`). Both sides have the same rules (`treats_both_sides_alike`). The proof starts from rulebook.stet, which was written by hand from the table, so change the two together.
- **A move in one line never changes another** (`Game.after`). Closing time is not a move. It closes all five, with everyone where they stand.
- **Each client is served and scored once.** No turn adds or loses a person, changes whose client they are, or takes back a service. A side's score is one tip for each of its served clients, and your lead is your score less your rival's. Every game ends, and only when everyone has been served (`Game.after`, `Game.score`, `pays_once`, `matches_the_game`).
- **Each served client has one receipt, and nobody else has any.** It gives their place's tip and their side, and each side's receipts add up to its score (`receipts`). This supposes that no counter has two lines, and that no rival is called "You".
- **Undo and Retry bring back the earlier game,** with its turns and marks. Undo goes to just before your last turn, whether or not the rival has answered (`History.undo`, `undo_restores`, `retry_restores`).
- **The same turns from the same start give the same game.** A replay stops at the first turn that isn't allowed, and no sooner (`replays_as_it_was`, `replay`).

### The gauges

- **Go 1st and Go 2nd are exact.** They're what perfect play gives in that line by itself, as it now stands, if nobody has just waited. Its urgency is 0 just when the two are the same (`Solved`, `Position`, `matches_the_game`).
- **A line's figures change only with a move in that line, or at closing time** (`Position.after`).
- **Closing time pays what was shown.** If two waits end the day, each open line's Final is its "As it stands", and your final lead is the figure in the sentence by Wait (`closes_as_it_stands`).
- **If every line reads "no hurry", it's safe to end the day.** You get at least what the Go 2nd and Final figures add up to (`no_hurry_is_safe`).
- **A settled line reads "collect N" just when closing it would leave you N below its Go 2nd.** You then have a move that keeps its Go 2nd (`note_for`).
- **Sorting lists every line once, in the order given under "Most urgent first".** So as the lines are sorted, none is more urgent than the top one (`gauge_order`).

### The coach

- **Advice about the combined game is labeled "Estimate" unless it's solved.** Solved advice forecasts the result of perfect play, and gives a turn that achieves it. It's never left over from another position (`estimate`, `work_out`, `brief`).
- **An estimate's turn is legal, and its forecast is never more than the Go 1st results add up to** (`brief`). Its turn may not be a best one.
- **The coach's reason is true, except that an estimate's reason for waiting is only tested** (`brief`, `Reason.is_true`). The reasons are "no line is more urgent", "Ignore the threat", which needs a more urgent line, "The gauges can't choose", "Every move in a more urgent line ends worse", "Every line is settled, but that one needs a move" and "There's nothing to gain by moving".
- **A mark is exact.** It gives what your turn cost with perfect play from then on, and a turn that would have cost nothing (`Step`).

### Drills and their record

- **A drill is a real threat.** It's your turn, and the rival's last move has left its line unsettled (`Drill`).
- **A drill's verdict is exact, and never an estimate.** Each call is worth what its best turn gives with perfect play, and "Right call" is said just when you made the one that's worth more (`Drill`, `ruling`). So a best turn is never a wrong call, and a wrong call always costs at least 2 (`judges_fairly`).
- **The gauges "would answer" just when the threatened line is more urgent than every other,** and "would ignore" just when another is more urgent (`Drill.gauges_call`).
- **The record counts each drill once, by the first call that reaches it.** A later call changes neither that call nor the tallies. A wrong call puts its drill last among the missed, and a right one takes it off (`Record`, `Record.add`).

### What's only tested

- That the page gives the coach the game that's on the screen. hints.stet has a claim that's tested after each event of a page test, and hints.tests drives two tabs beside a model, through turns, undos, retries, lessons, new games and reloads.
- That a day's number deals the same lines as it did when a game was saved. Days 1 to 500 and four large ones are pinned, which takes in every opening, and so is one whole saved game.
- How near an estimated forecast comes.
- That each reason is put into the right sentence, and that an estimate says to wait when it should.
- That after a rival's wait, ending the day never pays you more in a line than its Go 1st.
- That *Solve it exactly* gives solved advice, and that turns get marks. The claims would allow a coach that never solved anything. The hardest days that were found take under a third of the search's budget. If it ran out, the advice would stay an estimate and the turn wouldn't be marked.
- All that the page shows, including that it draws the proved figures and labels in the right places, and each counter's sign. That takes in the wording of the sentence by Wait, that no button jumps as it comes and goes, and that a gauge's figures and words follow its own line alone. A gauge's preview isn't one of those.
- That just the buttons that you're on are previewed, in the lines as they stand. preview_sessions.tests checks every line against the rules after each step of random sessions, by mouse, finger and keyboard.
- That drill N is the first such threat of day N as it's played against Stella, and which drill each button opens. Days 1 to 100 are counted. It's proved that a position is only passed over if it has no threat or its calls are too close (`drill_at`), and that the next day tried is the lowest that's neither called nor noted as having no drill (`Record.untried_above`).
- That the order is set when it should be and otherwise holds still, that each line keeps its own people, buttons, gauge and focus, and that the switch changes nothing else. sorting.stet has claims that are tested after each event, and sorting_sessions.tests plays the same sessions with the switch and without it. The Tab key is tested, but no screen reader was tried. keyboard.tests checks that the focus is in view after each change of order, in random sessions in six sizes of window.
- That a covered drill gives nothing away. A covered gauge is drawn without its line, the lines aren't sorted, hints.stet has a claim that there's no advice, and a test points at moves and presses the keys. Drill 1's words are pinned. test/covered_drills.mjs points at every move of the first 40 drills, blanks the people, tips, bags, moves, scores and threat, and expects all other markup to be the same in every one. It doesn't check that what it blanks is true, which the other tests do.
- That the page gives the record one call for each drill that's opened and called, and none from a game that's played out, and that drills leave the saved day and lessons alone. drill_sessions.tests drives two tabs beside a model. A browser has no lock on its storage, so if two tabs saved within a few milliseconds, one call could be lost.
- That the buttons and keys undo, retry and save, and that no day or lesson has a counter twice.
- The rivals, the fairness of the deals, and the lessons.

A few conditions are checked as the page runs, and panic if a bug breaks them. For instance, a new line's people must be numbered in order, a retry must name a turn that was taken, and the coach can't be asked about a finished game.

## The code

It's all in site/src, apart from one script in test/.

| | |
|-|-|
| The rules | counter, line and game, and rulebook and fairness, which say what a move has to do |
| What "exact" means | perfect_play, and splitting, which proves the bounds that let the search solve a whole day, and settled, for when no line is urgent |
| The solvers | solved for one line, heat for its urgency, and position and search for the combined game |
| The coach | gauges, closing for what a wait puts at stake, coach, briefing, coaching, history, review |
| What there is to play | days, openings, lessons, rivals, drills and their record, and golden/, which has the pinned deals, saved game and covered drill |
| The page | session, hints and sorting have its state, listing puts the lines in order, keyboard keeps the focus in view, and app and views/ draw it |

A save has a day's number, a rival and the turns, and needs no version yet. **Any later change to a deal, a rule or what's saved must bring an old save back as the same game.** The drills' record is saved apart from it. That has each first call, which call was right, the missed drills and the days that were found to have no drill, so a change to the estimate or to Stella would put it out of date. The "Most urgent first" switch has a save of its own too.

It uses Stet's look, icons, dialog, tabs, tooltips, shortcuts and data table. It leaves out extra/undo, since the review and saving need the list of turns anyway, and toasts, since the rival's last move should stay in view. It leaves out extra/sortable too, which is for dragging, since the gauges decide the lines' order. The lessons are buttons and not tabs, since pressing one starts a game. The drills' two tallies are sentences, and not a table.
