# Reviews

## 2027-01-08, of commit 0110db3

Four bugs, all in the page. None was found in the water, the fathers' choices or the seasons.

**What I tried.** In Chromium, with a mouse and by touch, in windows from 320 by 568 to 960 by 600: Undo pressed twice and too late, taps on the panels, a turned phone, keys under a dialog, piled-up messages, random steps, and seven days left alone. In the simulation, with all 1,600 nests: eight seasons left alone in each of four shapes of desert, and nine runs of three seasons with random showers, Undos and steering, mostly around nightfall and dawn. In those nine, the spec's three rules held at every tick, and the record's showers added up. I didn't try a real GPU or a real phone.

Points below are in pixels from the window's top left corner.

### Bugs, worst first

1. **A double click or double tap on Undo spends the shower again, and opens a pool under the button.**
   - Input: at 960 by 600, pause, click the sand at (400, 130), and double-click Undo. Or at 390 by 844, tap (100, 450), and a second later tap Undo twice, 150 ms apart.
   - Right: two showers, three pools and no Undo. The ticket says that a shower that's taken back costs nothing, and both presses were meant for Undo.
   - Seen: one shower, a cloud behind the button, and Undo still showing, as if the press had missed. On the phone, ten seconds later, there was a fourth pool of 249.2 L, and the shower was gone for good. A third press within five seconds is the only way back.
   - A late press does the same. On the phone, a tap where Undo was, 5.25 seconds after the stray one, spent the last shower too.

2. **One pool's label can hide another's, so that a pool seems to have the wrong name and liters.**
   - Input: at 960 by 600, click the sand at (670, 515), south of Bone Pan, and wait 15 seconds.
   - Right: both labels can be read. The field guide says that each pool's label gives its water, and the viewer needs that to decide which to refill.
   - Seen: "Sage Spring 245.4 L, 4% of nests" is just under Bone Pan, where Bone Pan's label belongs. It covers "Bone Pan 175.7 L, 30% of nests", which can't be read. Labels also overlap in part with no tap at all, at 390 by 664 on the morning of day 5.

3. **On a phone that's 320 wide, the controls run off the screen.**
   - Input: open the page at 320 by 568, and tap the sand at (60, 200).
   - Right: Undo and the toolbar fit, since the ticket asks that Undo be easy to reach on a phone.
   - Seen: the toolbar is 348 wide, and only 15 of the field guide button's 38 pixels are on the screen. Undo is cut off in the middle of its last letter, though it can still be pressed.

4. **With nothing to take back, U changes a paused page's figures.**
   - Input: at 960 by 600, pause 0.2 seconds after the page opens, and press U.
   - Right: nothing changes. The ticket says "With nothing to take back, there's no button, and U does nothing."
   - Seen: In pools went from 584.7 to 584.0 L, In feathers from 10.0 to 9.7, Drunk from 96.5 to 97.3, and Evaporated from 59.4 to 59.7.

### For the owner to decide

README.md gives the first three as choices.

- **A shower that's taken back can still move the night's shower.** In a desert of 960 by 600, spend one two seconds before the first nightfall, where the night's would fall, at about (235, 144). Take it back three seconds later. The night's has gone elsewhere, and 822 fledge in place of 877. With eight pools, the cloud also takes the ninth place, so the night refills a pool and doesn't open one. Does that count as costing nothing, and taking up none of the room?
- **Dark rings can send the viewer to broods that need nothing more.** "Thirsty" goes by the last delivery alone, and the guide says to try a pool there. Left alone at 960 by 600, 318 broods are thirsty as day 1 ends, and 167 of them have had their 60 ml. Their cards say "still thirsty", while the map says "Had 60 ml".
- **Scouting has no proved limit.** Left alone, about one trip in five is a scout's, and so is excused from choosing the best pool.
- **A tap on the legend goes through to the sand.** At 390 by 844 with Broods on, a tap on the legend spends a shower. The legend and the tallies hide its cloud and dial, and its label appears just above Honey Well. The ticket asks that a tap show at once where its shower is.
- **A turned phone shows sand that isn't in the desert.** Open the page at 390 by 844, and turn it. The desert is now a strip 180 wide, with no edge drawn. A tap at (60, 200) spends a shower at (332, 200).
