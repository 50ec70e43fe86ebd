# Five Lines at Once

Five Lines at Once is a game that teaches you when to answer a threat and when to ignore it. You and a rival hold places for clients at a bakery, a post office, a pharmacy, a box office and a station. Each line is a little fight over tips, and you may act in only one of them each turn. A coach solves every line, and draws a gauge of how urgent it is, so that you can learn to pick the fight that matters most.

## Running it

The game is a web page of HTML and SVG. It's written in Stet, whose pages are experimental, and it has only been tried in Chromium. You need Stet, and Node 22.15 or later.

    stet run --watch       # serves the page at http://127.0.0.1:8080
    stet prove             # proves the claims
    stet test --scripts    # runs the tests, some of them in Chromium

## Your first turn

A fresh browser opens on day 1, against Juno. Your clients wear caps, and hers wear top hats. Each place in a line has a tip, which goes to the side whose client is served there, and whoever collects more wins. The five gauges read like this.

| Line | Urgency | Go 1st | Go 2nd | As it stands |
|-|-|-|-|-|
| Bakery | ≈ 2 | −2 | −6 | −2 |
| Post office | ≈ 7 | −1 | −3 | −3 |
| Pharmacy | ≈ 3.5 | 0 | −5 | −3 |
| Box office | ≈ 5 | +3 | −3 | +3 |
| Station | ≈ 4.5 | +18 | +10 | +12 |

Urgency is roughly what it's worth to move there first. The other three figures are your final lead in that line if you move first, if Juno does, and if nobody moves.

1. The post office has the highest gauge, so the coach says "Play at the post office", labeled "Estimate". It adds, "Moving there first is worth about 7, and no line is more urgent. You should finish about 8.3 ahead."
2. Press **Show the move**, and the button for "Swap Ida with Gia" lights up. Point at it, and the gauge previews the move as "7 → 6".
3. Press that button. Your client Ida spends an excuse, and takes the place that tips 15. The coach marks your turn, "Nothing was better."
4. A second later, the scoreboard says, "Juno swapped Jo with Hal at the post office. Your turn." That line now reads "Settled", and the coach says "Play at the box office", whose 5 is the highest gauge left.

Play on like that until everyone has been served. The keys are W to wait, U to undo, M to show the move and S to solve the game exactly. **Lessons** has five small puzzles to learn from, and **Drills** tests you on threats with the gauges covered.

## What's proved, and what's only tested

### Proved

Each of these is proved for every game, by the claims that are named in parentheses.

**The game**

- A move is accepted just when its counter allows it, and it serves, swaps or marks just whom the [table of moves](#turns) says. A line closes when nobody waiting has an excuse (`follows_the_rulebook`), and both sides have the same rules (`treats_both_sides_alike`).
- A move in one line never changes another. Closing time, which isn't a move, closes all five with everyone where they stand (`Game.after`).
- Each client is served and scored once. No turn adds or loses a person, changes whose client they are, or takes back a service. A side's score is one tip for each of its served clients, and your lead is your score less your rival's. Every game ends, and only when everyone has been served (`Game.after`, `Game.score`, `pays_once`, `matches_the_game`).
- Each served client has one receipt, and nobody else has any. It gives their place's tip and their side, and each side's receipts add up to its score (`receipts`). This supposes that no counter has two lines, and that no rival is called "You".
- Undo and Retry bring back the earlier game, with its turns and marks. Undo goes to just before your last turn, whether or not the rival has answered (`History.undo`, `undo_restores`, `retry_restores`).
- The same turns from the same start give the same game. A replay stops at the first turn that isn't allowed, and no sooner (`replays_as_it_was`, `replay`).

**The gauges**

- Go 1st and Go 2nd are exact for the line as it now stands, and its urgency is 0 just when the two are the same (`Solved`, `Position`, `matches_the_game`).
- A line's figures change only with a move in that line, or at closing time (`Position.after`).
- Closing time pays what was shown. Each open line's Final is its "As it stands", and your final lead is the figure in the sentence by Wait (`closes_as_it_stands`).
- If every line reads "no hurry", ending the day gives you at least what the Go 2nd and Final figures add up to (`no_hurry_is_safe`).
- A settled line reads "collect N" just when closing it would leave you N below its Go 2nd, and you then have a move that keeps its Go 2nd (`note_for`).
- Sorting lists every line once, in the [switch's order](#most-urgent-first), so no line is more urgent than the top one (`switch_order`).

**The coach**

- Advice about the combined game is labeled "Estimate" unless it's solved. Solved advice forecasts the result of perfect play, gives a turn that achieves it, and is never left over from another position (`estimate`, `work_out`, `advise`).
- An estimate's turn is legal, though it may not be a best one, and its forecast is never more than the Go 1st results add up to (`advise`).
- The coach's reason is true of the position and its latest turn, except that an estimate's reason for waiting is only tested (`advise`, `Reason.is_true`, `latest_news`). The reasons are "no line is more urgent", "Ignore the threat", "The gauges can't choose", "Every move in a more urgent line ends worse", "Every line is settled, but that one needs a move" and "There's nothing to gain by moving".
- A mark gives exactly what your turn cost with perfect play from then on, and a turn that would have cost nothing (`Step`).

**Drills**

- In every drill it's your turn, and the rival's last move has left its line unsettled (`Drill`). A position is only passed over if it has no threat or its calls are too close (`drill_at`).
- A verdict is exact. "Right call" is said just when you made the call that's worth more (`Drill`, `drill_verdict`). So a best turn is never a wrong call, and a wrong call always costs at least 2 (`judges_fairly`).
- The gauges "would answer" just when the threatened line is more urgent than every other, and "would ignore" just when another is more urgent (`Drill.gauges_call`).
- The record counts each drill once, by the first call that reaches it, and a later call changes neither that call nor the tallies. A wrong call puts its drill last among the missed, and a right one takes it off (`Record`, `Record.add`).
- The next day that's tried for a drill is the lowest that's neither called nor known to have none (`Record.untried_above`).

It isn't proved that the code always finishes, or that it never panics. A few conditions are checked as the page runs, and panic if a bug breaks them. For instance, a new line's people must be numbered in order, a retry must name a turn that was taken, and the coach can't be asked about a finished game.

### Only tested

- **The page is only tested,** since the proofs are about the game and the coach. That covers handing them the game that's on the screen, putting their answers into the right words and places, and saving. It also covers the layout, the keys, previews, the close-up, the focus, and when the lines are sorted. Much of this is checked after every step of random sessions, by mouse, finger and keyboard and in two tabs. No screen reader was tried.
- **How high an urgency should be is only tested.** Where a proof says "more urgent", it compares urgencies as the coach works them out. It's tested that the more urgent line still reads higher once it's rounded for its gauge.
- **The quality of an estimate is only tested.** That means how near its forecast comes, and that it says to wait when it should.
- **That the coach manages to solve a game is only tested.** The claims would allow one that never did. The hardest days that were found take under a third of the search's budget. If it ran out, the advice would stay an estimate, and the turn wouldn't be marked.
- **That a covered drill gives nothing away is only tested.** With the people, tips, bags, moves, scores and threat blanked out, the first 40 drills have to have the same markup, whichever move is pointed at.
- **Which drill a day gives, and which drill each button opens, are only tested,** and days 1 to 100 are counted. It's also tested that each call reaches the record once. A browser has no lock on its storage, so if two tabs saved within a few milliseconds, one call could be lost.
- **That old saves come back is only tested.** The deals of days 1 to 500 and of four large ones are pinned, which takes in every opening, and so is one whole saved game.
- **The rivals, the lessons and the fairness of the deals are only tested.** That includes that no day or lesson has a counter twice, and that after a rival's wait, ending the day never pays you more in a line than its Go 1st.

## The rules

### Turns

On your turn, you press a button under one line, or you wait. A key that's held down acts once. Each counter has three moves, and its sign gives them too.

| | Advance serves | Swap, for one excuse, with | Your one bag there |
|-|-|-|-|
| Bakery | the first person, if that's your client | the person just ahead | guards your client's place |
| Post office | the first two | the person two ahead | guards your client's place, and can't be passed |
| Pharmacy | the first person | the nearest stranger ahead | guards a stranger's place |
| Box office | your first client and all ahead | the nearest rival client ahead | stops the rival swapping up from a place |
| Station | the first person, and clears bags away | whoever is by your bag, or else just ahead | marks a rival client's place for your swap |

When nobody in a line has an excuse left, they're all served, and the line is closed. Two waits in a row bring closing time, which serves everyone where they stand and ends the day. Whenever you can wait, a sentence by the Wait button gives that result, such as "If Juno waits too, you win by 7." No button jumps as the sentence comes and goes.

### The gauges and the coach

- **Urgency** estimates the worth of moving there first. It's the line's temperature, from combinatorial game theory, and the close-up draws its thermograph.
- **Go 1st** and **Go 2nd** are your final lead in a line that's played perfectly and by itself, with waiting allowed. They suppose that nobody has just waited, so after your own wait the rival may end the day and leave you less.
- **As it stands** is your final lead in an open line if everyone were served where they stand, counting those already served. A closed line shows only **Final**.
- A **settled** line ends the same way whoever moves first, but it may still need a move. It reads **collect N** if it stands N below its Go 2nd, and otherwise **no hurry**, even when your rival has something to collect.
- A gauge's figures and words follow its own line alone. The gauges and the sentence by Wait show whether Advice is on or off.
- **The coach** advises from the gauges, since that's the method that you can learn, and it says to ignore a threat only if another gauge is higher. Press **Solve it exactly**, and it searches the combined game. Undoing back to the game that was last solved may show "Solved" again, since that's true of it. The coach also marks each turn that you take.
- **The Advice switch** starts on for days and off for lessons, and a reload sets it so again.

### Days, lessons and what's kept

- There are five lessons, four rivals and numbered days. A day's number always deals the same lines, though two days may deal the same ones. A bad number for a day or a drill gets a sentence that says why.
- New game offers the next day once you've taken a turn in this one, and day 1 after the very last.
- The browser keeps the day's game, the lessons that you've passed, the drills' record and the "Most urgent first" switch, and its tabs share them. A lesson or a drill that's under way isn't kept, and drills never change your day or your passed lessons.
- Wait, Undo, Retry, New game and Next day all act without asking, even when they drop turns. A day is short, and can be dealt again by its number.

### Pointing and scrolling

- On your turn, the button that's under your mouse or a held finger, or that you're on by keyboard, **previews** its move in the line as it now stands. If you're on two of one line's buttons, it's the one that you came to last. A button that you only tapped, or clicked and then left, previews nothing, even after U or W. A move that leaves a settled line settled previews as "Settled".
- You pick a line for the **close-up** by its tab, by a tap on the line, or by moving the mouse over it. A swipe that scrolls picks nothing, and here a pen counts as a finger. Each day, lesson or drill opens with no line picked. Until you pick one, the close-up shows the advised line if Advice is on, or the most urgent if the advice names none. With Advice off, it shows a drill's threatened line, or else the bakery.
- In a narrow window the **scoreboard** is above the lines, and stays at the top as you scroll. If the window is under 450 pixels high, it scrolls away with the page.

### Most urgent first

- **The switch** above the lines starts off, and serves days, lessons and drills alike. While it's off, the lines are in their usual order of bakery, post office, pharmacy, box office, station.
- **While it's on,** the highest urgency is first. After the urgent lines come those that say "collect", then the other settled lines, and closed lines last. Ties, and the lines within each of those three groups, keep the usual order.
- **The order is set** when the switch is flipped, when a game opens or ends, and when your turn begins, also after Undo or Retry. A reload opens the game afresh. The order holds still while you point at moves and while the rival is thinking.
- **Only the lines move,** each with its own people, buttons, gauge and focus, and the Tab key and a screen reader meet them in the order shown. The switch never changes the close-up's tabs, the receipts, the advice, the rivals' turns, the scores or the saved game.
- **If the order changes while you play by keyboard,** the page scrolls until whatever has the focus in a line is in view and clear of the scoreboard, or its top is if it's too tall. You're playing by keyboard from a press of Tab, Enter, Space or one of the game's keys until your next tap, swipe or click, after which the page stays put.

### Drills

- **A threat** is a rival's move that leaves its line unsettled, and a drill asks you to **call** it. A move of yours in that line answers it, and any other turn, even a wait, ignores it. Each call is worth the final lead that its best turn gives with perfect play, and the higher is right.
- **Drill N** comes from day N against Stella, with the estimate's turn taken for you each time. It's your first turn facing a threat at which the calls differ by 2 or more, and a day without one has no drill. Playing day N against Stella can show you that position with its gauges, and your call on the drill still counts.
- **Drills** opens the lowest drill that you haven't called, and **Next drill** the next such above this one. You can also type a number and open it. If its day has no drill, a sentence says so, and the board stays.
- **Until you call,** the gauges, the close-up and all advice are covered, and nothing that's shown or told to a screen reader gives any line's gauge. So the lines keep their usual order, even with the switch on. Pointing at a move still previews where people go, but pointing picks no line, so the close-up always opens on the threatened one.
- **The verdict** comes after one turn, to which nobody replies, and it comes into view however you called. The board stays at the drill's position with your turn pointed out. It's uncovered, and sorted if the switch is on, but you can't move or wait. Labeled Solved, the verdict says whether the call was right, what each call is worth, and your turn's mark. Labeled Estimate, it says whether the gauges would answer, ignore or can't choose. To call again, open the drill afresh.
- **Play it out** goes on from your turn against Prudence, as in a lesson, and shares the lessons' Advice switch. Undo, Retry and the review go back no further than the drill's position, and nothing played there is a call.
- **The record** tallies your first call on each drill, by which call was right. Drills go by their number, so two days that deal the same lines are two drills. A drill is **missed** while your latest call on it is wrong, and Missed opens the one whose latest call is oldest.

## The code

The code is in site/src. These modules have no page state, so they're where the proofs are.

| Subject | Modules |
|-|-|
| The game | side, counter, line and game are the rules, and rulebook and fairness say what a move has to do. |
| What "exact" means | perfect_play defines it, splitting proves the bounds that let the search solve a whole day, and settled covers a game in which no line is urgent. |
| The solvers | solved solves one line, heat finds its urgency, and position and search solve the combined game. |
| The coach | estimates judges a game by its urgencies, and advice gives a turn and its reason. closing says what a wait puts at stake, and listing orders the lines for the switch. |
| A game's past | history has its turns and their marks, news its latest turn, and review its forecasts and receipts. |
| What there is to play | days deals from openings, which are written in notation. Then there are lessons, rivals, drills and the drills' record. |
| The words | signs names the counters and people, words describes moves and results, and coach_words has what the coach says. |

These are the page, which app and views/ draw. Its shared colors are named in site/style.css.

| Subject | Modules |
|-|-|
| Playing | session has the open game and the saved day, and turns has your turn and the rival's reply. drilling opens, judges and records drills, passed_lessons keeps the lessons that you've won, and shown_advice has the advice that you've asked for. |
| Pointing | previewing decides which move a line previews, picking decides which line the close-up shows, and devices tells a mouse, a finger and a pen apart. |
| Keys and order | game_keys has the keys, sorting has the switch, and focus_scrolling keeps the focus in view as the lines move. |

A module's tests lie beside it, and the files that end in _sessions.tests play long random sessions. The tests share rule_helpers and page_helpers, and golden/ has what they pin. The script test/covered_drills.mjs compares the markup of covered drills.

Take care over three things when you change the code.

- **Any change to a deal, a rule or what's saved must bring an old save back as the same game.** A day's save has only its number, its rival and the turns, and needs no version yet.
- The drills' record has each first call, which call was right, the missed drills and the days that were found to have no drill. A change to the estimate or to Stella would put it out of date.
- The proofs start from rulebook.stet, which was written by hand from the table of moves, so change the two together. Keep it, perfect_play.stet, the spec functions and the tests' own models apart from the code that they check.

The page uses Stet's look, icons, dialog, tabs, tooltips, shortcuts and data table. It leaves out extra/undo, since the review and saving need the list of turns anyway, and toasts, since the rival's last move should stay in view. It leaves out extra/sortable too, which is for dragging, since the gauges decide the lines' order. The lessons are buttons and not tabs, since pressing one starts a game. The drills' two tallies are sentences, and not a table.
