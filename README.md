# Water Carried in Feathers

This is a red desert, seen from above and drawn in the browser by WebGPU. Each morning, 1,600 male sandgrouse fly to a few shrinking pools, soak their breast feathers, and race home to their chicks. Their latest 4,000 flights draw pale fans, which show how the desert is divided among its waterholes. You can just watch, or spend a few showers to help more chicks fledge.

## A first visit

1. Run `stet run` in this folder, and open http://127.0.0.1:8080 in a browser that has WebGPU. You see three pools: Bone Pan, Sky Mirror and Honey Well.
2. Press P straight away. The birds stop.
3. Click the sand halfway between Sky Mirror and Honey Well. A cloud appears, labeled "Sage Spring 0.0 L", and the Pool button's count falls from 2 to 1.
4. Press P again. Within ten seconds, the cloud has rained and left a fourth pool.
5. Press H to hurry. In about a minute and a half, a notice says "Season 1 is over", and how many broods fledged.
6. Click Season. The record shows that season's five days.

`stet prove` proves the claims. `stet test` runs the tests, which need Chromium and take about twenty minutes.

## The controls

- **Pool** spends a shower. Tap the sand to open a pool, or tap on or near one to refill it. Dark rings are thirsty broods, so try there.
- **Undo,** or the key U, takes a shower back.
- **Falcon** steers her to a tap or a drag. Keep her over a shore, and watch its fan thin out.
- **Follow** shows the route, water, brood and memories of the father that you tap.
- **Broods,** or the key B, dims the fans and marks who needs help.
- **Season** opens the record.

Scroll or pinch to zoom, and drag or press Shift and an arrow to look around. The toolbar also has Pause, Hurry and a field guide that lists the keys.

## The rules

In this section, **what's in bold is proved,** and the rest has only the tests behind it. The next section says how far each of those goes.

### Water and pools

- **Every drop is in a pool, in feathers, drunk or evaporated. Those four add up to all the rain that has fallen, and none is ever negative.**
- **A pool rises only under a shower, and every shower ends.** A pool's size follows its water, and there's room for nine.
- **Apart from yours, a shower starts only as night falls, and it always rains then if water is scarce.** A night shower opens a pool, or refills the lowest if there's no room. It's free, doesn't wait, and can't be taken back.
- Sand buries a dry pan at nightfall, usually within three nights. **Only an empty pool is buried, and a dry pan stays while a father is on a trip to it.** So it can outlast three nights, as about one in 45 does.
- **A buried pan's fan and the fathers' memories of it go too, so a new pool inherits neither.**
- Every nest is on dry ground in the desert. A brood that a new pool displaces moves at once, even if its father is in the air.

### Fathers and the falcon

- **Apart from marked scouting trips, a father chooses the pool with his best remembered delivery. In a tie, the lower-numbered pool wins. Until a pool is buried, what he remembers of it is just what his last trip there brought his chicks.**
- **He never arrives with more water than he soaked up. He sets out dry, and soaks up just what his pool loses.** His feathers dry all the way home.
- **He doesn't change pools or stop being a scout on the way, and nothing that he does changes another father's trip or memory.**
- **At dawn and in the morning, he rests for under eleven seconds at a time. Then, unless his brood has fledged, he sets out if he remembers a pool or any has water. Each flight ends when its time is up.** He makes several trips in a morning.
- He picks his landing place as he sets out, and wades ashore if the pool has filled meanwhile. **He soaks only once he's given a place at the shore.** Places go to whoever came first.
- **He's at a pool for less than five seconds, whatever the crowd and the falcon do.** Without a late fright, it's under four. He leaves however little he has, which is how a queue or the falcon costs him water. **His chicks drink only as his flight home ends.**
- His first trip is a scouting trip. He scouts more often when others leave a pool wetter than he has been coming home.
- **The pool that's picked for a scout has water, and isn't his favorite. One is always picked if his favorite is a dry pan that gave him nothing, and there's water anywhere.** That's usually the nearest water. A scout sets out for the pool that was picked.
- Left alone, the falcon raids the busiest pool each morning. She leaves 25 seconds after she was last steered, even if a finger is still down. She never catches anyone. **Steering her moves no water, and changes no trip, memory or brood.** It leaves clouds and showers alone too.

### Seasons and broods

- A day lasts 80 seconds. **A season is five days, from dawn to dawn. Then each brood is counted, and a new one takes its place.** Pools, fans, memories, showers and the four tallies carry over.
- **Until it fledges, a brood grows one stage at dawn if its own father brought it 60 ml the day before, and in no other way. It starts each day with no water.** A delivery counts for the day on which it arrives, so one that comes after the season's end goes to the new brood.
- **At stage 4 a brood has fledged. It's never thirsty, and its father starts no trip.** It flies off, and is left out of the thirsty figure and the pools' shares. He finishes any trip that he's on, and that water is in the day's row. After the fifth day's growth, the unfledged walk away. No chick dies.
- **A brood is too far behind just when it has missed two days or more, and then it never fledges.** The map marks each nest as the first of these that fits: fledged, too far behind, has had its 60 ml today, or still short.
- **Each day, what the broods drink adds up to just what Drunk rises by, so no drop counts for two broods or two days. The day's row in the record has that amount.**
- The record has a row for each finished day of this season and the last. It also has the most that any season has fledged, including this one so far. A notice gives each season's count as it ends.
- A father's card says that his chicks have drunk well once they've had their 60 ml today, and until then that they need more. After a delivery of under 7.5 ml, it says that they're still thirsty, whatever they've had. It rounds their water down, so 59.95 ml doesn't read as 60.
- The page opens 16 seconds after the first season's dawn. The fathers have already flown for a day, whose water is in the four tallies, but counts for no brood and no row.

### Your showers, and Undo

- You start with two showers. **You gain one each dawn, and hold three at most. A day's row has how many you spent that day.**
- **Asking for a shower either costs one and brings a cloud, or changes nothing. None of yours falls without being spent, and none is spent without falling, unless it's taken back.**
- A tap costs nothing, and leaves Undo as it was, if there's no room or the pool is already under a cloud or rain. The second of those brings no message, even with no showers left. A tap on a full pool does spend one.
- **The cloud rains after five of the desert's seconds, or as soon as another shower is spent, and goes on until its pool is full.** Until then it changes nothing on the ground, so no father flies to a pool that then vanishes. It shows at once, with a dial that runs down, and so does a new pool's label.
- A cloud keeps its place and its share of the room for nine, and a night shower falls somewhere else. Sand can still bury a dry pan under it, and then it opens a pool there with the same name.
- **Only your latest shower can be taken back, only once, and only while it's a cloud. With nothing to take back, Undo leaves the desert as it was.**
- **After Undo, you hold as many showers as if it had never been spent, even if a dawn came between, and the record doesn't count it. Undo itself changes no pool, father, brood or fan, and not the clock.** The desert goes on as if there had been no tap, except that an earlier shower that the tap made fall is final, and a night shower that kept clear of the cloud stays where it fell.

### Presses and labels

- **Once a button is seen to have left its place, that place is out of use for one second, and no other is.** That's real time, and goes for every button, including a message's and one that has only moved. A press there spends no shower, steers no falcon and picks no father, however long it's held. The keys still work.
- Once a touch has had two fingers, it does nothing to the desert until all have lifted, even if one is on a panel or a button. It can still move the view.
- No pinch magnifies the page, and one on a panel or a button does nothing. A finger still scrolls a long panel.
- **Follow picks the father who's nearest to the tap, going by where each is between two ticks.** That's where he's drawn.
- **No two labels in the window overlap, and each is wholly in the space that it's given.** That space is between the heading and the controls. A label goes under its pool unless another side is clearer, and a line in the pool's color joins the two.
- Every label is 152 by 36 pixels with text of the usual size, so none moves as its figures change. The space holds as many as fit in rows and columns, and the newest pools go without. Only pools in sight count, so zooming in brings a label back. All nine fit at 320 by 568 or 667 by 331, and eight at 640 by 280.

## How it's checked

The desert moves in *ticks*, twenty to a second, and a *ledger* counts its water in whole drops. The proofs are about that ledger, the simulation, and the sums behind a press or a label. They leave these out:

- They say nothing of what the page draws or the browser does. That the page gives those sums the right figures, and acts on their answers, is only tested. The proof about buttons covers any press that the page hears of within ten seconds.
- They don't say where a bird is, how long a flight takes, or where a tap's shower falls.
- They count seconds in ticks, and don't say that those keep pace with a real clock, Pause and Hurry, or when dawn and night come.
- They take a pool to have water for a father if it has any width or is under rain. They don't tie that width to its liters, or say what counts as scarce.
- They don't say how many places a shore has. A father who never got one would satisfy them, and so would one who scouted on every trip. In fact, about one trip in five is a scout's.
- They say nothing of a call that panics. That only a waiting bird is given a place, and that no count overflows, are checked at run time.

The compiler also checks that there's no back door, by the `never uses` claims in site/src/app.stet. Only a pool's own turn fills or evaporates it, and only a father's own turn starts, soaks, dries or ends his trip. Only the queue gives out places, only a burial makes fathers forget, and only an arrival feeds a brood. Only you, the night and the opening scene send a shower, and only Undo gives one back or takes it off the record. Only a tick ends a day, and only the opening scene starts the seasons afresh. Apart from the keys, you reach the desert only through the function that turns stray presses away.

The tests do the rest:

- They check at each tick that the birds are where the ledger has them, for 14 days with 600 nests, and in smaller deserts while a viewer meddles at random.
- They compare the broods, the record and the showers with a plain model, over whole seasons.
- They measure what waiting, flying and the falcon cost, how pools evaporate, and that fans shift toward a new pool and away from a crowd or the falcon. Left alone, about half of the broods fledge, and a viewer who spends each shower among the needy fledges at least 400 more.
- They open the page, press its controls, read its figures and look at its picture. They check that everything fits a phone of 360 by 640, or 667 by 340 on its side.

Touch is emulated in Chromium, and a trackpad's pinch was only tried by hand there. The tests' GPU is drawn in software, so the frame rate on a real one hasn't been measured.

## Known limits

- A double click outside a dialog closes it, and then reaches the sand. A tap on the legend reaches the sand too.
- A father's card or a message can lie over a label, and a line can cross one. On a phone, a father's card can hide the father.
- No pinch enlarges a panel's text. The browser's own zoom, from its menu or keys, still does.
- At 320 pixels wide, the toolbar and Undo run off the screen. At 640 by 280, a father's card shrinks to a strip.
- The desert keeps the shape that it opened with, so a turned phone shows sand that's outside it. A tap there lands at the desert's edge.
- Pause's tooltip covers a corner of Undo, and takes a click there.
- Holding P turns Pause on and off as the key repeats.
- With nothing to take back, U can still bring a paused page's figures up to date.
- While the falcon flies home, an arrow key steers from her tree, and not from her.
- Thirst goes by the last delivery alone, so a dark ring can mark a brood that has had its 60 ml.
- The message about room says to wait for a pool to dry up, but room only comes once its pan is buried.
- A shower that's taken back can change how many fledge, if a night shower had to keep clear of it.

## The code

It's all in site/src, and each file's tests are beside it. Start with rules/father.stet, rules/season.stet and sim/desert.stet.

- rules/ has the ledger.
- sim/ moves everything. sim/desert.stet has the order of a tick, and sim/desert/ has a file for each subject.
- draw/ has the shaders.
- ui/ has the controls. ui/button_watch.stet and ui/label_room.stet measure the page, for the rules in footprints.stet and labels.stet.
- world.stet joins them, and viewer.tests has the helpers for tests that open the page.

The page uses Stet's look, icons, gestures, dialog, data table, toasts, tooltips and shortcuts. It leaves out four parts that might have fitted:

- widgets/floating keeps one popup in the window, where the labels also have to keep clear of each other and of the controls.
- extra/zoomable magnifies its content, where this canvas is redrawn for each view and needs drags for the falcon.
- A toast's own button could have been Undo, but a toast runs on the wall's clock, which Pause doesn't hold.
- widgets/tabs switches between panels, and the three tools have none. The record's two tables fit one above the other, where they can be compared.
