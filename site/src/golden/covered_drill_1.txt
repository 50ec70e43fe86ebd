at /
Five Lines at Once A drill, against Stella, who follows the gauges [How to play] [Back to day 1] [Drills] [New game]
Drill 1
Threats to answer: 0 of 0 right
Threats to ignore: 0 of 0 right
<Drill number: "1"> [Open]
[Missed (0), disabled] [Next drill]
[Most urgent first] Most urgent first
Bakery (You still have a bag) (Your rival still has a bag)
Advance serves the first person, if that's your client.
Swap with the person just ahead.
Bag by your client: no rival can take that place.
(Ada, your client, tip 13. Ben, rival client, tip 11, 1 excuse. Cleo, rival client, tip 10. Dev, stranger, tip 9. Eve, your client, tip 8, 1 excuse. Finn, rival client, tip 2, 1 excuse.) 13 11 10 9 8 2 Ada ! Ben Cleo Dev ! Eve ! Finn
[Advance to serve Ada]
[Leave a bag by Ada]
[Swap Eve with Dev] [Leave a bag by Eve]
Covered
Post office (You still have a bag) (Your rival still has a bag)
Advance serves the first two people.
Swap with the person two places ahead.
Bag by your client: no rival can take or pass that place.
(Ida, your client, tip 15, 1 excuse. Jo, rival client, tip 10. Gia, rival client, tip 8. Hal, your client, tip 4. Kit, rival client, tip 2, 1 excuse.) 15 10 8 4 2 Gia Hal ! Ida Jo ! Kit
[Advance to serve Ida and Jo]
[Leave a bag by Ida]
[Leave a bag by Hal]
Covered
Pharmacy (You still have a bag) (Your rival still has a bag)
Advance serves the first person.
Swap with the nearest stranger ahead.
Bag by a stranger: no rival can take that place.
(Max, stranger, tip 15. Nia, rival client, tip 9, 1 excuse. Otto, stranger, tip 7. Pia, your client, tip 4, 1 excuse. Raj, your client, tip 3, 1 excuse. Sam, rival client, tip 1.) 15 9 7 4 3 1 Max ! Nia Otto ! Pia ! Raj Sam
[Advance to serve Max]
[Leave a bag by Max]
[Leave a bag by Otto]
[Swap Pia with Otto]
[Swap Raj with Otto]
Covered
Box office (You still have a bag) (Your rival still has a bag)
Advance serves your first client and all ahead of them.
Swap with the nearest rival client ahead.
Bag by a rival client: no rival can swap up from there.
(Tess, your client, tip 8. Uma, stranger, tip 6. Vic, stranger, tip 5. Wes, rival client, tip 4. Zoe, your client, tip 2, 1 excuse. Yan, rival client, tip 1, 2 excuses.) 8 6 5 4 2 1 Tess Uma Vic Wes ! ! Yan ! Zoe
[Advance to serve Tess]
[Leave a bag by Wes]
[Swap Zoe with Wes]
[Leave a bag by Yan]
Covered
Station (You still have a bag)
Advance serves the first person and clears bags away.
Swap to your bag if it's ahead, or else up one place.
Bag by a rival client: marks that place for your swap.
Stella moved here
(Abe, your client, tip 15, by your rival's bag. Bea, stranger, tip 11. Cy, rival client, tip 6, 1 excuse. Dot, your client, tip 3, 2 excuses. Eli, stranger, tip 1.) 15 11 6 3 1 Abe Bea ! Cy ! ! Dot Eli
[Advance to serve Abe]
[Leave a bag by Cy]
[Swap Dot with Cy]
Covered
You
0
Stella
0
Stella left a bag by Abe at the station. Answer or ignore?
If Stella waits too, you win by 11.
[Wait] [Undo, disabled]
A threat at the station
Take one turn. A move at the station answers it. Any other turn, even a wait, ignores it.
The gauges and the close-up are covered until you've called.
