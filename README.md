# Five Lines at Once

A game in a web page, drawn in HTML and SVG. You and a rival hold places for clients at a bakery, a post office, a pharmacy, a box office and a station, and you may act in only one line each turn. A coach solves every line, and draws a gauge of how urgent it is. The gauges teach when to answer a threat and when to ignore it.

    stet run --watch    # serves the page, and needs Node 22.15 or later
    stet prove          # proves the claims
    stet test           # runs the tests, some of them in Chromium

It's written in Stet, whose pages are experimental. It has only been tried in Chromium.

## How to play

Each place has a tip, which goes to the side whose client is served there. Whoever collects more wins. On your turn, press a button under a line, or wait. Pointing at a button previews its move.

| | Advance serves | Swap, for one excuse, with | Your one bag there |
|-|-|-|-|
| Bakery | the first person, if that's your client | the person just ahead | guards your client's place |
| Post office | the first two | the person two ahead | guards your client's place, and can't be passed |
| Pharmacy | the first person | the nearest stranger ahead | guards a stranger's place |
| Box office | your first client and all ahead | the nearest rival client ahead | stops the rival swapping up from a place |
| Station | the first person, and clears bags away | whoever is by your bag, or else just ahead | marks a rival client's place for your swap |

When nobody in a line has an excuse left, they're all served. Two waits in a row serve everyone where they stand, and end the day.

- **Go 1st** and **Go 2nd** are your final lead in a line that's played perfectly and by itself, with waiting allowed. They suppose that nobody has just waited.
- **Urgency** estimates the worth of moving there first. It's the line's temperature, from combinatorial game theory, and the close-up draws its thermograph.
- **The coach** advises from the gauges, since that's the method that you can learn, and calls this an estimate. Press *Solve it exactly* and it searches the combined game. It also marks each turn that you take.
- There are five **lessons**, four **rivals** and numbered **days**. The browser keeps the day's game and the lessons that you've passed, and its tabs share them. A lesson that's under way isn't kept.

## The rules that it keeps

These are proved, for calls that return. It isn't proved that the code never panics.

- **A move in one line never changes another** (`Game.after`). Closing time is not a move, and closes all five.
- **Each client is served and scored once.** No turn adds or loses a person, changes whose client they are, or takes back a service. A score is one tip for each of that side's served clients. Every game ends, and only when everyone has been served (`Game.after`, `Game.score`, `pays_once`).
- **Each line's results for moving first and second are exact.** They equal plain minimax over the game's own moves and scores, and belong to the line as it now stands (`Solved`, `Position`, `matches_the_game`).
- **Advice about the combined game is labeled "Estimate" unless it's solved.** With any other label, its forecast is the result of perfect play, and its turn is a legal one that achieves that (`estimate`, `work_out`).
- **A mark is exact.** It gives what a turn cost with perfect play from then on, and a turn that would have cost nothing (`Step`).

These are only tested.

- That each counter's moves are those in the table. The proofs take the rules as the code has them.
- The urgencies, the estimated forecasts and the coach's explanations.
- That the search finishes within its budget. If it doesn't, the advice stays an estimate and the turn isn't marked.
- All that the page shows, including that it draws the proved figures and labels in the right places.
- Undo, saving, the receipts, the rivals, the deals and the lessons.

## The code

It's all in site/src.

| | |
|-|-|
| The rules | counter, line, game |
| What "exact" means | perfect_play, and splitting, which proves the bounds that let the search solve a whole day |
| The solvers | solved for one line, heat for its urgency, and position and search for the combined game |
| The coach | gauges, coach, coaching, history, review |
| What there is to play | days, openings, lessons, rivals |
| The page | session and hints have its state, and app and views/ draw it |

It uses Stet's look, icons, dialog, tabs, tooltips, shortcuts and data table. It leaves out extra/undo, since the review and saving need the list of turns anyway, and toasts, since the rival's last move should stay in view. The lessons are buttons and not tabs, since pressing one starts a game.
