# Reviews

## 2027-01-08, at 0757c58

One bug was found. No wrong figure, score or order was seen, and no panic.

### Bug: with the lines sorted, the keyboard's focus can be left off the screen

**Input.** Use a window of 390 by 800, and open day 17 against Juno. From then on use only Tab, Shift+Tab, Space and Enter. Turn on "Most urgent first". Press "Advance to serve Gia and Hal", and after her reply, "Advance to serve Tess, Uma and Vic". Wait for her next reply.

**Right answer.** The box office has the focus and goes from second to last, so the page should scroll to it. README.md says, "If you play by keyboard, the page scrolls to keep that line in view", and it does so after the first of those two turns.

**What it did.** The page didn't scroll. The box office kept the focus, but its top was 933 pixels down a window that's 800 high, so none of it showed. The same happens at 700 by 600, and at 640 by 360, which is a laptop zoomed to 200%. With the switch off, the line stays in view.

**It happens after Undo too,** where Enter then takes a turn that you can't see. In the same window, with the switch on, open day 11 against Juno. By keyboard, leave a bag by Otto, by Eli and by Tess, and advance to serve Gia and Hal, with her reply after each. Press U. The focused button ends up 157 pixels above the window, and Enter serves Gia and Hal.

At 390 by 800, the focused line was lost in 9 of 132 changes of order, over days 1 to 22.

### For the owner to decide

README.md allows each of these, but each could hurt a player.

- **A resting mouse can get another line's button.** With the switch on in day 27 against Juno, click "Advance to serve Abe". After her reply, a click on the same spot serves Tess at the box office. Undo takes it back.
- **New game drops a day without a word, and for good.** Take two turns, open Lessons, and press New game and Start. The day, which wasn't on the screen, is gone. Its number deals the lines again, but not the turns.
- **One stray W in a covered drill is a first call.** In drill 1 it leaves "0 of 1 right". U doesn't take it back, and the page has no way to clear the record.
- **A wait can pay less than Go 2nd.** In day 89 against Juno, press "Leave a bag by Ben", "Swap Pia with Nia", "Swap Kit with Ida", "Swap Hal with Jo", "Leave a bag by Bea", "Swap Dev with Eve" and Wait. The station's Go 2nd was −2, and its Final is −6. The sentence by Wait did give the true result.
- **Two tabs that call drills at the same instant lose a call,** as they did in 10 of 10 scripted tries. One person is unlikely to manage it.

### What was tried

- **A separate model of the rules,** written from README.md's table, beside the built page in Chromium. It followed 139 whole days of random turns, undos and reloads against all four rivals, by mouse and by touch at 320 pixels, with the switch on. It agreed on the moves offered, Go 1st, Go 2nd, As it stands, "collect", the scores, the sentence by Wait, the receipts and the order of the lines.
- **The coach,** at 34,801 turns of days 1 to 300. Whenever an estimate said to wait, end the day or collect, its turn was a best one and its forecast was exact. The search solved the game after every first turn of days 1 to 400 and of the hardest known days. On those days, an opening estimate was at most 3 out. Each lesson's winning starts fit its moral.
- **The page:** held keys, double clicks, odd and huge day numbers, a full storage (it warns), two tabs, a frozen tab and the Back button. On the hardest days, solving or reloading took under a second.
- **Not tried:** a screen reader, or any browser but Chromium.

Two small things aren't counted as bugs. A gauge's tooltip can cover the last button under its line, and took one click that was meant for it. New game reads "1,000" as day 1000, but the drill's field refuses it.
