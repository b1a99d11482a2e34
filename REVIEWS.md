# Reviews
Bugs 1 to 3 and 5 to 8 have since been fixed. Bug 4 and the questions for the owner stay as they are, and README.md lists them under Limits.

## 2027-01-08, at a439a37
**Tried in test tabs:** two tabs on one trip, a lost GPU in mid-stroke, full storage, odd saves, random steps, 5 to 15 frames a second, small and turned phones, a release over a button, a click during a lunge, a lunge in the corner, and nets that are far too tight or held until they pop. **Tried on the built page, in Chromium in real time:** whole trips, crashing the GPU's process around a gulp, and killing the browser (SIGKILL) and opening it again on the same profile.

No proved rule broke. Every report added up, nothing panicked, and a catch outlasted a kill just after it was shown, four times out of four.

### Bugs, worst first
1. **A killed browser loses "Best trip" for good.**
   - Input: in a new profile, play a trip of five clicks, and choose "Free play". The page shows "Best trip" 15,926. Kill the browser 15 seconds later, and open the page again.
   - Right: 15,926. README.md says that it's remembered, and that a trip is meant to outlast a kill.
   - Seen: "Best trip" is 0, and the trip's table is gone too. So it is with a kill after 3 seconds, whether "Free play" or "Another trip" was chosen. With a kill after 70 seconds it was kept.
2. **A hidden tab's lunge, from a trip that was left, is scored in the next trip.**
   - Input: in tab A, start a trip, click the school in hunt 1, and hide A while the whale is rising. In a new tab B, choose "Leave trip" and "Start a trip", and have a touch interrupted in hunt 1. B shows hunt 2 and a total of 0. Show A for a few seconds, and then B.
   - Right: a total of 0 in both. A trip that was left never comes back, and an interrupted touch scores 0.
   - Seen: both show hunt 2 with a total of 5,491, which is the left trip's catch.
3. **A finished trip's table changes after it has been shown.**
   - Input: in tab A, with catches of 17,000, 16,000, 12,000 and 15,000, click the school in hunt 5, and hide A while the whale is rising. Open the page in tab B. Show A for a few seconds, and then B.
   - Right: one fifth catch, whichever it is. Coming back never changes a catch that the trip has shown.
   - Seen: B's table first has 0 for hunt 5, a total of 60,000 and "Best trip" 60,000. Then it has 4,920 and 64,920. The player only gains by it.
4. **After a kill, a trip that was left comes back for a moment.**
   - Input: as in bug 1. Choosing "Leave trip" at hunt 3 and killing the browser a second later does the same.
   - Right: free play from the start, since a trip that was left never comes back.
   - Seen: the page shows the old trip at "Hunt 2 of 5: Running" for about 0.3 seconds, and then free play.
5. **On a small phone on its side, the final table covers the figures.**
   - Input: finish a trip with a lunge, and make the window 640 by 300 or 568 by 320.
   - Right: "Best trip" and the other figures can be read, as they can at 667 by 331.
   - Seen: the table's panel lies over all four, and the report is printed across them.

### For the owner to decide
README.md allows each of these, but they could hurt a player.
- **Should a net that's been let go of score 0 if the page or its GPU goes before the gulp?** It does, though the player has done everything. That's a window of 0.8 seconds, but a hidden tab stays in it, so it lasts for the whole of a look at another app.
- **Should one press use up two hunts?** Lose the GPU during a net and keep holding. That hunt scores 0, and the same press begins the next hunt's net as soon as it opens.
- **Should the player be told when the trip can't be saved?** With storage full, a reload loses the whole trip, even the catches that were saved before. The page only warns when a best can't be saved, and at 390 by 844 that notice covers "Another trip" and "Free play" until it's dismissed.
- **Should "within fifteen seconds" hold on a slow page?** Under about 14 frames a second, the whole game slows down. At 5, Scattered opened 15 seconds after the last lunge was over, which is over 20 after the release. At 10 it took 9.

## 2027-01-08, at 2503424
The code is the same as in the review above, so its bugs and questions stand, and the numbers here go on from them.

**Tried in test tabs:** double clicks on each button, a held Enter, and the layout at five more sizes. **Tried on the built page, in Chromium in real time:** double clicks, Back and Forward in mid-stroke, two mouse buttons, a release outside the window, storage that's blocked altogether, windows from 1 by 1 to 10,000 by 200, and four minutes of memory use. **Tried on the world alone:** whole trips in square, tablet and very wide windows, a minute's wait in each hunt, turning the window in an open hunt, a sea that's 8 or 72 hours old, loose rings among newcomers, and the ring's place for ovals and for outward, shaky and reversed strokes.

No proved rule broke. Every report added up, every hunt opened within fifteen seconds, nothing panicked, and memory stayed level.

### Bugs, worst first
6. **A double click on "Another trip" can use up hunt 1 for a catch of 0.**
   - Input: at 960 by 600 and 60 frames a second, finish a trip and reload. Click "Another trip", and click again 0.2 seconds after letting go, without moving.
   - Right: hunt 1 is waiting, with its breath. Both clicks were meant for the button, and README.md says that the buttons never draw or lunge.
   - Seen: the whale lunges where the button was, the report has 0 caught and 30,000 missed, and the trip is saved with 0 for hunt 1. So it is with gaps of 0.25 and 0.4 seconds, but not 0.15. With no reload and a gap of 0.25, it happened at a table that had stood for 12 seconds, but not for 4. That was all in test tabs: at the built page's 9 frames a second, the hunt hadn't opened by the second click. A double click on "Free play" lunges in both.
7. **After Back and Forward, a net goes on being drawn with nothing held down.**
   - Input: on the built page, press on the sea in hunt 1, and go Back while still holding. Let go on the other page, go Forward, and move the mouse. The browser has to keep the page in memory, as Chromium did.
   - Right: the net is over and scores 0, and the trip is at hunt 2, as README.md says of a net that's cut short. Bubbles are only blown while the pointer is down.
   - Seen: the page still says "Close in gently.", and just moving the mouse blew 84 bubbles. "Leave trip" is disabled until the next click on the sea, which lunges and scores that net (2,461). After a touch, the net was still open 30 seconds later.
8. **A double click on "Start a trip" starts no trip.**
   - Input: in free play, click "Start a trip", and click again 0.1 to 0.3 seconds after letting go.
   - Right: hunt 1. The player never chose "Leave trip".
   - Seen: the trip begins and is left at once, so the page is in free play. That's so in a test tab and on the built page, though not with `tab.double_click`. In a test tab, a double click on "Leave trip" likewise ends in a new trip.

### For the owner to decide
- **Should the stroke that README.md gives for Running always earn its star?** It depends on when it's begun. Drawn as the tests draw it, 0, 2, 4 and 6 seconds after the hunt opened in a fresh sea, it caught 15,523, 16,597, 17,469 and 13,216, and the goal is 15,000. All four were told "Too tight: they burst through.", so a player who follows README.md is told that the net was wrong.
- **Should letting go of the left button lunge while the right one is down?** It doesn't. The net stays open until both are up. A browser's context menu may take that last release, which I couldn't try, since this Chromium has no window.
