# Reviews

## 8 January 2027, after the wagons (1596ce0)

**No bug was found.**

### What was tried

All of it was in Chromium, with the page as it's served.

- About 25 random journeys, with 366 showings, 107 of them with wagons. Each showing's crowd, mood, money and fatigue were as forecast, and a tired giraffe was never offered a road. The accounts added up, and a replay and a reload gave the same figures. None of those reached Paris, so her debut, a warning about Paris with wagons, and arriving on 15 July or a day late were played separately.
- Wagons to the same town twice, and then going there: nobody paid twice. Wagons chosen by keyboard, while a day was being watched, and just before another tab walked her away.
- Double clicks on a showing, a walk, the stops and each way of starting over. Taking purchases back. A tab that had missed a save, full storage, a save cut short, and a save with wagons that the rules refuse.
- 23 stops with the longest stays (117 lines, into 1829), 60 lines of accounts on a phone, and picking each town at four window sizes.

### For the owner to decide

README.md gives each of these rules, so they aren't bugs, but each can cost a player. All are on the first journey.

1. **The date for Paris can say that she's in time when she isn't.** Show her at 8 sous, rest 18 days in a field, and fill the cart. Travel says "about 15 July". Follow her route, filling the cart and showing her once in each town, and she's too late. Rain after the week that's shown isn't counted, and Travel doesn't say that.
2. **The itinerary's figure for Paris leaves out the news of the showings that it plans.** In Fontainebleau on 20 June, four days after a peddler told the truth there, with three showings planned, it lists Paris as 100% astonished. Show her at 20, 10 and 1 sous, and she finds it 88% astonished. The showing itself does warn of the 12 points.
3. **A rumor for the stop that she's waiting in looks useless.** Show her at 8 sous, fill the cart, add Aix with 4 days of waiting, and walk there. The truth by peddler to Aix says "On 22 May she'd find it 50% excited, either way". On 26 May, when she's to be shown, it makes 52% in place of 32%, and 579 fr in place of 375 fr at 13 sous. The town that she's in is dated today, and until she got there the forecast did count her waiting.
4. **Wagons are dropped by a look at another tab of the desk.** In Aix as in the ticket's case 2, choose Toulon and 10 sous (668 fr), open Travel, and come back. It's "No wagons" at 13 sous (568 fr). The forecast shows that, but a showing can't be taken back.
5. **The best price for passengers can be out of reach.** Show her at 8 sous, rest a day, and send wagons to Aix. The slider stops at Marseille's 16 sous, where the wagons are still full and the takings still rising (340 fr). By the rules, 18 sous would leave 390 fr.

## 8 January 2027, a second look (cea1b92)

**No bug was found.**

### What was tried

This looked where the review above didn't, again only in Chromium.

- 20 whole journeys with later seeds, against a model written for this review. Eleven reached Paris, and four were played by touch on the release build. They had 241 showings, 96 of them with wagons. Each forecast, figure and score agreed, and so did the itinerary's towns, excitement and astonishment. Its dates weren't modeled. The rules' tests also pass as JavaScript.
- Old saves, opened both in the old builds themselves (4a1b4e6, from before the stops, and 0f9649f, from before the wagons) and in today's. All 38 comparisons gave the same figures and totals.
- Storage that's blocked, which the page reports, and storage that another tab clears. Leaving the page and coming back with Back.
- Reordering stops by finger, by keyboard while another tab removes one, and by mouse while a day is being watched. Sorting the accounts, and reading them during a replay. The zoomed map, dark mode, high contrast, and windows from 320 to 2,560 wide. With 28 peddlers, 23 stops and a processor slowed six times, the slowest press tried took 0.7 seconds.

### For the owner to decide

None of these gives a wrong result by the rules, but each can cost or mislead a player. All are on the first journey.

1. **A showing can make her late with no warning.** Go by Arles, Nîmes, Le Puy, Clermont, Moulins and Nevers to Fontainebleau, showing her once before each walk and filling the cart, and rest there until 13 July. Travel says "about 15 July". "Show her" says only "So few will make no news. Fatigue +3." Open the gates, and she can't reach Paris in time. The days left are the only clue on that tab.
2. **In high contrast, the chosen tile looks like the others.** With forced colors on (emulated), go to Aix as in the ticket's case 2, and choose Toulon. All four tiles look alike, and Toulon and Avignon both cost 120 fr, so nothing on the screen says where the wagons will go. The tiles for a rumor do the same. In the dark theme, the card's "She'd come about…" is nearly black on black. README.md says that colors aren't tested.
3. **A town's card looks only 18 days ahead, and doesn't say what it leaves out.** On 20 May, 11 of the 24 cards have no date for her, including Dijon's and Paris's, though README.md says to pick a town to see about when she'd get there. Later news is denied, too. Show her at 8 and 4 sous, walk to Aix, and show her at 13. Add Toulon, Gap, Nîmes, Grenoble, Clermont, Dijon and Bourges, and send a peddler along her route to Bourges. It "hears on 14 June", yet its card says "No excitement is on its way." That takes a route on which she's late anyway.
4. **A warning about Paris can be for more than will be left to lose.** Show her at 8 sous, run the truth in the gazette, walk to Aix, and show her at 13. The itinerary has Paris 24% astonished. The truth by peddler to Paris warns of 60 points, and takes that figure to 0%. As README.md says, the limit is what Paris has today.
5. **At her debut, the top price hides that the journey will end.** At 30 sous the button says only "Nobody new would come at this price", and drops "She has one debut, and it ends the journey." It can still be pressed, and there's no second day in Paris.
