# Reviews

## 2027-01-08, at 0757c58

One bug was found. No wrong figure, score or order was seen, and no panic.

### Bug: with the lines sorted, the keyboard's focus can be left off the screen

**Input.** Use a window of 390 by 800, and open day 17 against Juno. From then on use only Tab, Shift+Tab, Space and Enter. Turn on "Most urgent first". Press "Advance to serve Gia and Hal", and after her reply, "Advance to serve Tess, Uma and Vic". Wait for her next reply.

**Right answer.** The box office has the focus and goes from second to last, so the page should scroll to it. README.md says, "If you play by keyboard, the page scrolls to keep that line in view", and it does so after the first of those two turns.

**What it did.** The page didn't scroll. The box office kept the focus, but its top was 933 pixels down a window that's 800 high, so none of it showed. The same happens at 700 by 600, and at 640 by 360, which is a laptop zoomed to 200%. With the switch off, the line stays in view.

**It happens after Undo too,** where Enter then takes a turn that you can't see. In the same window, with the switch on, open day 11 against Juno. By keyboard, leave a bag by Otto, by Eli and by Tess, and advance to serve Gia and Hal, with her reply after each. Press U. The focused button ends up 157 pixels above the window, and Enter serves Gia and Hal.

At 390 by 800, the focused line was lost in 9 of 132 changes of order, over days 1 to 22.

### For the owner to decide

README.md allows each of these, but each could hurt a player.

- **A resting mouse can get another line's button.** With the switch on in day 27 against Juno, click "Advance to serve Abe". After her reply, a click on the same spot serves Tess at the box office. Undo takes it back.
- **New game drops a day without a word, and for good.** Take two turns, open Lessons, and press New game and Start. The day, which wasn't on the screen, is gone. Its number deals the lines again, but not the turns.
- **One stray W in a covered drill is a first call.** In drill 1 it leaves "0 of 1 right". U doesn't take it back, and the page has no way to clear the record.
- **A wait can pay less than Go 2nd.** In day 89 against Juno, press "Leave a bag by Ben", "Swap Pia with Nia", "Swap Kit with Ida", "Swap Hal with Jo", "Leave a bag by Bea", "Swap Dev with Eve" and Wait. The station's Go 2nd was −2, and its Final is −6. The sentence by Wait did give the true result.
- **Two tabs that call drills at the same instant lose a call,** as they did in 10 of 10 scripted tries. One person is unlikely to manage it.

### What was tried

- **A separate model of the rules,** written from README.md's table, beside the built page in Chromium. It followed 139 whole days of random turns, undos and reloads against all four rivals, by mouse and by touch at 320 pixels, with the switch on. It agreed on the moves offered, Go 1st, Go 2nd, As it stands, "collect", the scores, the sentence by Wait, the receipts and the order of the lines.
- **The coach,** at 34,801 turns of days 1 to 300. Whenever an estimate said to wait, end the day or collect, its turn was a best one and its forecast was exact. The search solved the game after every first turn of days 1 to 400 and of the hardest known days. On those days, an opening estimate was at most 3 out. Each lesson's winning starts fit its moral.
- **The page:** held keys, double clicks, odd and huge day numbers, a full storage (it warns), two tabs, a frozen tab and the Back button. On the hardest days, solving or reloading took under a second.
- **Not tried:** a screen reader, or any browser but Chromium.

Two small things aren't counted as bugs. A gauge's tooltip can cover the last button under its line, and took one click that was meant for it. New game reads "1,000" as day 1000, but the drill's field refuses it.

## 2027-01-08, a second review, at 603448d

Two small bugs were found, both in what pointing at things shows. No wrong result, mark or verdict was seen, and no lost data or panic. The code hasn't changed since the review above, so its bug still stands.

### Bug: once its line changes, the button that you're pointing at has no preview

**Input.** In a fresh browser, on day 1 against Juno, click "Advance to serve Abe", and keep the mouse on that button. Juno swaps Cy with Bea, and the button becomes "Advance to serve Cy". Move the mouse about within it.

**Right answer.** Cy is lit up, and the station's gauge reads "0 → 1.5". README.md says, "Pointing at a button previews its move." The page shows just that if you leave the button and come back.

**What it did.** Nobody was lit up, and the gauge read "Settled". That misleads, since "Settled" is also the preview of a move that leaves its line settled, and this move unsettles it.

**It also happens** by keyboard, if you press Enter on that button and keep the focus there, and after U. It happens too when the rival moves in the line where you're already pointing. In day 1, leave a bag by Ada, and point at "Advance to serve Gia and Hal" while Juno thinks. On your turn the gauge reads "≈ 9.5", and should read "9.5 → 6". If she moves in another line, the preview does show.

### Bug: on a phone, scrolling down to the close-up changes its line

**Input.** On a touch screen of 390 by 700, open day 1 in a fresh browser. The coach says to play at the post office. Tap nothing, and swipe up from the lower part of the screen until the close-up, which is below the lines, comes into view.

**Right answer.** It shows the post office. README.md says, "Until you pick or point at a line, the close-up shows the advised line", and the owner asked for that in the ticket on drills. A swipe that scrolls the page picks nothing.

**What it did.** It showed the station. Each swipe turned the close-up to the line that the finger came down on, so it had changed before it could be seen. With "Most urgent first" on, it showed the bakery, which is the least urgent line. In drill 2, after a tap on Wait, the verdict spoke of the threat at the post office, and the close-up showed the station. The close-up's tabs can bring the right line back.

### For the owner to decide

- **The same drill can count twice in the record.** README.md allows two days to deal the same lines, and 389 of days 1 to 3,000 repeat an earlier day. The first is day 115, which is day 45 again. Waiting in both of those drills gives "2 of 2 right", though the first verdict gave away the second's answer.
- **In a very low window, the scoreboard hides the game.** It stays at the top, and takes half of a phone on its side at 568 by 270. At 320 by 180, which is a small laptop zoomed to 400%, it leaves 25 pixels, which is less than one move's button.

### What was tried

The review above checked whole days' scores and Go figures, so this one looked at urgency, drills, marks, and pointing and scrolling.

- **How high each urgency is,** which is only tested. A separate thermograph, four times as fine, agreed exactly on the urgency, the fair value, Go 1st and Go 2nd in all 31,550 positions that a day's openings can reach, with either side's clients as yours.
- **A separate solver of the combined game,** which read each position from the built page in Chromium. It agreed on the verdicts of 459 drills and the tallies after each, on 1,741 marks, on 1,488 pieces of solved advice, and on 210 reviews. Prudence gave nothing away in the 165 drills that were played out. It also agreed on 1,233 previews and their close-ups, when the pointer came from outside the line. Like the page's search, it prunes by the sums of Go 1st and Go 2nd, so it doesn't check those bounds.
- **Days 1 to 3,000,** in a native build of the rules. Every opening position was solved, and can be won. Against the estimate's turns, the rivals get harder in the order that New game lists them.
- **Scrolling:** in 574 turns and undos by touch and by mouse, most of them with the lines sorted, the page didn't jump with a line. Each drill's verdict came into view.
- **The rest:** keys behind a dialog, Caps Lock, a storage that's blocked (it warns, and plays on), drills numbered past 2^53 through a reload, sorting the receipts, another tab starting a day while the receipts are open, dark mode and forced colors.
- **Not tried:** a real phone, a screen reader, or any browser but Chromium. Touch was Chromium's emulation.
