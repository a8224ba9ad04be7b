# Reviews

## 8 January 2027, after the wagons (1596ce0)

**No bug was found.**

### What was tried

All of it was in Chromium, with the page as it's served.

- About 25 random journeys, with 366 showings, 107 of them with wagons. Each showing's crowd, mood, money and fatigue were as forecast, and a tired giraffe was never offered a road. The accounts added up, and a replay and a reload gave the same figures. None of those reached Paris, so her debut, a warning about Paris with wagons, and arriving on 15 July or a day late were played separately.
- Wagons to the same town twice, and then going there: nobody paid twice. Wagons chosen by keyboard, while a day was being watched, and just before another tab walked her away.
- Double clicks on a showing, a walk, the stops and each way of starting over. Taking purchases back. A tab that had missed a save, full storage, a save cut short, and a save with wagons that the rules refuse.
- 23 stops with the longest stays (117 lines, into 1829), 60 lines of accounts on a phone, and picking each town at four window sizes.

### For the owner to decide

README.md gives each of these rules, so they aren't bugs, but each can cost a player. All are on the first journey.

1. **The date for Paris can say that she's in time when she isn't.** Show her at 8 sous, rest 18 days in a field, and fill the cart. Travel says "about 15 July". Follow her route, filling the cart and showing her once in each town, and she's too late. Rain after the week that's shown isn't counted, and Travel doesn't say that.
2. **The itinerary's figure for Paris leaves out the news of the showings that it plans.** In Fontainebleau on 20 June, four days after a peddler told the truth there, with three showings planned, it lists Paris as 100% astonished. Show her at 20, 10 and 1 sous, and she finds it 88% astonished. The showing itself does warn of the 12 points.
3. **A rumor for the stop that she's waiting in looks useless.** Show her at 8 sous, fill the cart, add Aix with 4 days of waiting, and walk there. The truth by peddler to Aix says "On 22 May she'd find it 50% excited, either way". On 26 May, when she's to be shown, it makes 52% in place of 32%, and 579 fr in place of 375 fr at 13 sous. The town that she's in is dated today, and until she got there the forecast did count her waiting.
4. **Wagons are dropped by a look at another tab of the desk.** In Aix as in the ticket's case 2, choose Toulon and 10 sous (668 fr), open Travel, and come back. It's "No wagons" at 13 sous (568 fr). The forecast shows that, but a showing can't be taken back.
5. **The best price for passengers can be out of reach.** Show her at 8 sous, rest a day, and send wagons to Aix. The slider stops at Marseille's 16 sous, where the wagons are still full and the takings still rising (340 fr). By the rules, 18 sous would leave 390 fr.
