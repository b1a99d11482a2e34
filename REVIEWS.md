# Reviews

## 2027-01-08, at a439a37
**Tried in test tabs:** two tabs on one trip, a lost GPU in mid-stroke, full storage, odd saves, random steps, 5 to 15 frames a second, small and turned phones, a release over a button, a click during a lunge, a lunge in the corner, and nets that are far too tight or held until they pop. **Tried on the built page, in Chromium in real time:** whole trips, crashing the GPU's process around a gulp, and killing the browser (SIGKILL) and opening it again on the same profile.

No proved rule broke. Every report added up, nothing panicked, and a catch outlasted a kill just after it was shown, four times out of four.

### Bugs, worst first
1. **A killed browser loses "Best trip" for good.**
   - Input: in a new profile, play a trip of five clicks, and choose "Free play". The page shows "Best trip" 15,926. Kill the browser 15 seconds later, and open the page again.
   - Right: 15,926. README.md says that it's remembered, and that a trip is meant to outlast a kill.
   - Seen: "Best trip" is 0, and the trip's table is gone too. So it is with a kill after 3 seconds, whether "Free play" or "Another trip" was chosen. With a kill after 70 seconds it was kept.
2. **A hidden tab's lunge, from a trip that was left, is scored in the next trip.**
   - Input: in tab A, start a trip, click the school in hunt 1, and hide A while the whale is rising. In a new tab B, choose "Leave trip" and "Start a trip", and have a touch interrupted in hunt 1. B shows hunt 2 and a total of 0. Show A for a few seconds, and then B.
   - Right: a total of 0 in both. A trip that was left never comes back, and an interrupted touch scores 0.
   - Seen: both show hunt 2 with a total of 5,491, which is the left trip's catch.
3. **A finished trip's table changes after it has been shown.**
   - Input: in tab A, with catches of 17,000, 16,000, 12,000 and 15,000, click the school in hunt 5, and hide A while the whale is rising. Open the page in tab B. Show A for a few seconds, and then B.
   - Right: one fifth catch, whichever it is. Coming back never changes a catch that the trip has shown.
   - Seen: B's table first has 0 for hunt 5, a total of 60,000 and "Best trip" 60,000. Then it has 4,920 and 64,920. The player only gains by it.
4. **After a kill, a trip that was left comes back for a moment.**
   - Input: as in bug 1. Choosing "Leave trip" at hunt 3 and killing the browser a second later does the same.
   - Right: free play from the start, since a trip that was left never comes back.
   - Seen: the page shows the old trip at "Hunt 2 of 5: Running" for about 0.3 seconds, and then free play.
5. **On a small phone on its side, the final table covers the figures.**
   - Input: finish a trip with a lunge, and make the window 640 by 300 or 568 by 320.
   - Right: "Best trip" and the other figures can be read, as they can at 667 by 331.
   - Seen: the table's panel lies over all four, and the report is printed across them.

### For the owner to decide
README.md allows each of these, but they could hurt a player.
- **Should a net that's been let go of score 0 if the page or its GPU goes before the gulp?** It does, though the player has done everything. That's a window of 0.8 seconds, but a hidden tab stays in it, so it lasts for the whole of a look at another app.
- **Should one press use up two hunts?** Lose the GPU during a net and keep holding. That hunt scores 0, and the same press begins the next hunt's net as soon as it opens.
- **Should the player be told when the trip can't be saved?** With storage full, a reload loses the whole trip, even the catches that were saved before. The page only warns when a best can't be saved, and at 390 by 844 that notice covers "Another trip" and "Free play" until it's dismissed.
- **Should "within fifteen seconds" hold on a slow page?** Under about 14 frames a second, the whole game slows down. At 5, Scattered opened 15 seconds after the last lunge was over, which is over 20 after the release. At 10 it took 9.
