# Reviews

## 2027-01-08, of commit 0110db3

Four bugs, all in the page. None was found in the water, the fathers' choices or the seasons.

**What I tried.** In Chromium, with a mouse and by touch, in windows from 320 by 568 to 960 by 600: Undo pressed twice and too late, taps on the panels, a turned phone, keys under a dialog, piled-up messages, random steps, and seven days left alone. In the simulation, with all 1,600 nests: eight seasons left alone in each of four shapes of desert, and nine runs of three seasons with random showers, Undos and steering, mostly around nightfall and dawn. In those nine, the spec's three rules held at every tick, and the record's showers added up. I didn't try a real GPU or a real phone.

Points below are in pixels from the window's top left corner.

### Bugs, worst first

1. **A double click or double tap on Undo spends the shower again, and opens a pool under the button.**
   - Input: at 960 by 600, pause, click the sand at (400, 130), and double-click Undo. Or at 390 by 844, tap (100, 450), and a second later tap Undo twice, 150 ms apart.
   - Right: two showers, three pools and no Undo. The ticket says that a shower that's taken back costs nothing, and both presses were meant for Undo.
   - Seen: one shower, a cloud behind the button, and Undo still showing, as if the press had missed. On the phone, ten seconds later, there was a fourth pool of 249.2 L, and the shower was gone for good. A third press within five seconds is the only way back.
   - A late press does the same. On the phone, a tap where Undo was, 5.25 seconds after the stray one, spent the last shower too.

2. **One pool's label can hide another's, so that a pool seems to have the wrong name and liters.**
   - Input: at 960 by 600, click the sand at (670, 515), south of Bone Pan, and wait 15 seconds.
   - Right: both labels can be read. The field guide says that each pool's label gives its water, and the viewer needs that to decide which to refill.
   - Seen: "Sage Spring 245.4 L, 4% of nests" is just under Bone Pan, where Bone Pan's label belongs. It covers "Bone Pan 175.7 L, 30% of nests", which can't be read. Labels also overlap in part with no tap at all, at 390 by 664 on the morning of day 5.

3. **On a phone that's 320 wide, the controls run off the screen.**
   - Input: open the page at 320 by 568, and tap the sand at (60, 200).
   - Right: Undo and the toolbar fit, since the ticket asks that Undo be easy to reach on a phone.
   - Seen: the toolbar is 348 wide, and only 15 of the field guide button's 38 pixels are on the screen. Undo is cut off in the middle of its last letter, though it can still be pressed.

4. **With nothing to take back, U changes a paused page's figures.**
   - Input: at 960 by 600, pause 0.2 seconds after the page opens, and press U.
   - Right: nothing changes. The ticket says "With nothing to take back, there's no button, and U does nothing."
   - Seen: In pools went from 584.7 to 584.0 L, In feathers from 10.0 to 9.7, Drunk from 96.5 to 97.3, and Evaporated from 59.4 to 59.7.

### For the owner to decide

README.md gives the first three as choices.

- **A shower that's taken back can still move the night's shower.** In a desert of 960 by 600, spend one two seconds before the first nightfall, where the night's would fall, at about (235, 144). Take it back three seconds later. The night's has gone elsewhere, and 822 fledge in place of 877. With eight pools, the cloud also takes the ninth place, so the night refills a pool and doesn't open one. Does that count as costing nothing, and taking up none of the room?
- **Dark rings can send the viewer to broods that need nothing more.** "Thirsty" goes by the last delivery alone, and the guide says to try a pool there. Left alone at 960 by 600, 318 broods are thirsty as day 1 ends, and 167 of them have had their 60 ml. Their cards say "still thirsty", while the map says "Had 60 ml".
- **Scouting has no proved limit.** Left alone, about one trip in five is a scout's, and so is excused from choosing the best pool.
- **A tap on the legend goes through to the sand.** At 390 by 844 with Broods on, a tap on the legend spends a shower. The legend and the tallies hide its cloud and dial, and its label appears just above Honey Well. The ticket asks that a tap show at once where its shower is.
- **A turned phone shows sand that isn't in the desert.** Open the page at 390 by 844, and turn it. The desert is now a strip 180 wide, with no edge drawn. A tap at (60, 200) spends a shower at (332, 200).

## 2027-01-08, a second review, of commit fedc15c

Seven more bugs: six in the page, and one in the burial of dry pans. The program hasn't changed since the review above, so its findings stand, and aren't repeated.

**What I tried.** In Chromium, with a mouse, keys and emulated touch: pinches on the panels and with Falcon chosen, Follow at full zoom, short windows and phones opened on their side, tooltips, held keys, Caps Lock, taps on labels and outside dialogs, a GPU lost while a cloud waits, nine pools, and seven seasons in a hurry. In the simulation, with all 1,600 nests and left alone: 40 seasons in each of three shapes of desert, with no panic or stall, and 20 in each of eight, counting the nights that each dry pan lasts. I didn't try a real GPU or a real phone.

### Bugs, worst first

1. **On a phone, a pinch on the record can leave the page magnified, with no control in reach.**
   - Input: at 390 by 844, tap Season. Spread two fingers on the record, about (195, 440), from 80 pixels apart to 160. Tap above the record to close it.
   - Right: a pinch zooms out again, or a drag brings the toolbar back. README.md says "Scroll or pinch to zoom", and the ticket asks that Undo be easy to reach on a phone.
   - Seen: the whole page stays 2.6 times its size, and shows only sand and labels. Pinches, drags, a double tap and turning the phone all leave it so. The double tap spent a shower, with Undo off the screen. I found no way back on the page, and a reload loses the seasons.
   - A pinch on a father's card or the field guide magnifies the page in the same way.

2. **Follow can pick a different father from the one that's tapped.**
   - Input: at 960 by 600, pause before the desert has moved, and choose Follow. Scroll all the way in at (388, 110), and click there, on the blue breast of a father in flight.
   - Right: his card, which says "Racing home from Honey Well".
   - Seen: the card of a dry father 50 pixels away, which says "Flying to Honey Well" and "His feathers are dry".
   - In the simulation, at that moment, a tap on the very middle of a flying father picks another for 153 of the 672. It depends on when the pause comes, and averages about one in fourteen.

3. **A dry pan can outlast the three nights that README.md gives it.**
   - Input: open the page at 1366 by 650, and leave it alone, or in a hurry.
   - Right: "sand buries a dry pan within three nights". Until then, it takes up some of the room for nine.
   - Seen: Honey Well is Dry by dusk on day 5, and isn't buried until the fourth night, on day 3 of season 2. Sky Mirror is Dry from the first morning of season 7, and is still there five nights later, as season 8 begins.
   - In the simulation, 14 of 627 pans took four nights or more, in seven of the eight shapes.

4. **With Falcon chosen, a pinch to zoom also sends the falcon.**
   - Input: at 390 by 844, choose Falcon. Spread two fingers from (150, 500) and (250, 600), by 15 pixels each way. Lift the first, let the second slip by one pixel, and lift it.
   - Right: the view zooms, and she stays in her tree, since nobody tapped or dragged.
   - Seen: four seconds later she's circling at Bone Pan's shore, where the second finger was. Without the pinch, she's still in her tree.

5. **On a small phone that's on its side, a father's card shrinks to a strip.**
   - Input: open the page at 640 by 280, which is a 360 by 640 phone on its side, less the browser's bars. Follow any father.
   - Right: his card can be read. README.md says that everything fits a phone that's 360 pixels wide or more.
   - Seen: the card is 21 pixels tall, for 144 of content, and even its title is cut through. With Broods on and Undo showing, it also covers two of the legend's counts. At 568 by 320 it's 56 tall, or 37 while Undo shows. At 667 by 331 it's fine.

6. **Pause's tooltip covers a corner of Undo, and takes the click.**
   - Input: at 960 by 600, click the sand at (400, 130). Rest the mouse on Pause until its tooltip shows, move up to (659, 526), which is within Undo, and click.
   - Right: two showers, as the same click gives when there's no tooltip.
   - Seen: nothing happens, and the viewer still has one.

7. **Holding P turns Pause on and off at each repeat of the key.**
   - Input: hold P until it has repeated five times.
   - Right: the desert is paused, by one press.
   - Seen: Pause flips six times, and the desert is left running.

### For the owner to decide

- **A father can be hidden by his own card.** At 375 by 553, press F, press Z three times, and wait 100 seconds. He now remembers three pools, and his card covers the middle of the window, which is where the camera keeps him.
- **The message about room asks for what has already happened.** With nine pools, at dusk on day 5, two were labeled Dry, and a tap on the sand brought "Refill one, or wait for one to dry up." Room only comes when a pan is buried, at night.
- **While the falcon flies home, an arrow steers from her tree, and not from her.** At 960 by 600, press Up eight times, wait just over 25 seconds, and press Up again. "Steer the falcon north" takes her 200 pixels south.
- **A double click on the record's Close spends a shower.** The second click lands on the sand, as in the first review's bug 1. Here Undo can take it back.
