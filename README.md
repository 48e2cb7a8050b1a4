# Water Carried in Feathers

A red desert from above, drawn in the browser by WebGPU. Each morning, 1,600 male sandgrouse fly to a few shrinking pools, soak their breast feathers, and race home to their chicks. A queue or a falcon cuts the soak short, and feathers dry all the way home. Each father remembers what reached the nest, and changes his commute. Their latest 4,000 flights draw pale fans, which show how the desert is divided among its waterholes. You have a few showers, and five days in which to get the chicks fledged.

- **Pool.** Spend a shower: tap the sand to open a pool, or tap on or near a pool to refill it. There's room for nine. Dark rings are thirsty broods, so try one there.
- **Undo,** or the key U, takes back your latest shower, for five seconds after you spend it.
- **Falcon.** Tap or drag to steer her. Keep her over a shore, and watch its fan thin out.
- **Follow.** Tap a father to see his route, his water, his brood and what he remembers. It picks the one who's drawn nearest to the tap.
- **Broods,** or the key B, dims the fans and marks who needs help.
- **Season** opens the record of each day.

Scroll or pinch to zoom, and drag or press Shift and an arrow to look around. The toolbar also has a pause, a hurry, and a field guide that lists the keys. A day lasts 80 seconds. Left alone, the falcon raids the busiest pool each morning, sand covers dry pans, and when water is scarce a night shower opens a pool, or refills the lowest if there's no room.

    stet run      # serves it on this computer, for a browser that has WebGPU
    stet prove    # proves the rules
    stet test     # runs the tests, some of which need Chromium

## Seasons

A season is five days, from dawn to dawn, and each gives every nest a new brood. Pools, fans, memories, showers and the four tallies carry over.

- **Growing.** A delivery counts for the day on which it arrives. At dawn, a brood that drank 60 ml the day before grows a stage, and no surplus carries over. At stage 4 it fledges and flies off. Its father finishes any trip that he's on, and makes no more that season. After the fifth day's growth, the unfledged walk away.
- **Showers.** The viewer starts with two, gains one each dawn, and holds three at most. Opening or refilling a pool spends one. A tap costs nothing if there's no room, or the pool is already under a shower. Night showers are free.
- **Taking one back.** The viewer's shower waits as a cloud for five of the desert's seconds, and then falls. Until then, Undo gives it back, and the record doesn't count it. Only the latest can be taken back, and only once, so spending another makes the one before fall at once. A tap that costs nothing leaves Undo as it was. Night showers fall without waiting, and can't be taken back.
- **Who needs help.** The map marks each nest as the first of these that fits: fledged, too far behind to fledge this season, has had its 60 ml today, or still short. A fledged brood never calls, and is left out of the thirsty figure and the pools' shares.
- **The record** has a row for each finished day of this season and the last, and the most that any season has fledged. A notice gives each season's count as it ends.

## Presses and labels

- **For one second of real time after a button leaves the screen, a press where it was does nothing to the desert.** It spends no shower, steers no falcon and picks no father, however long it's held. Presses elsewhere work at once, and so do the keys. That goes for every button, including a message's, and one that moves has left its old place.
- **Once a touch has had two fingers, it does nothing to the desert until all have lifted,** even if one of them is on a panel or a button. It can still move the view.
- **No pinch magnifies the page.** One on the sand zooms the desert, and one on a panel or a button does nothing. A finger still scrolls a long panel. The browser's own zoom, from its menu or keys, still enlarges the text.
- **No pool's label covers another's,** and a line in the pool's color joins each to its pool. A label goes under its pool, unless another side is clearer, and stays between the heading and the controls. All are one size, so none moves as its figures change. A father's card or a message can lie over a label, as it can over a pool.
- **If there's no room for every label, the newest pools go without.** The space between the heading and the controls holds as many as fit in rows and columns, at 152 by 36 pixels each with text of the usual size. Only pools in sight count, so zooming in brings a label back. All nine fit at 320 by 568 or 667 by 331, and eight at 640 by 280.

## Its rules

The desert moves in *ticks*, twenty to a second. A *ledger*, in site/src/rules, counts its water in whole drops, and keeps each father's trip and memory. Most of the proofs are about that ledger and the simulation in site/src/sim. None is about what the page draws or what the browser does.

The spec's three rules are **proved**.

- **Every drop is in a pool, in feathers, drunk or evaporated.** Those four add up to all the rain that has fallen, and none is ever negative.
- **Apart from marked scouting trips, a father chooses the pool with his best remembered delivery.** A tie goes to the lower number. What he remembers of a pool is just what his chicks got from his last trip there, until the pool is buried.
- **He never arrives with more water than he soaked up.** He sets out dry, and what he soaks up is just what his pool loses. He doesn't change pools or stop being a scout on the way, and nothing that he does changes another father's trip or memory.

So are the three rules of a season.

- **Until it fledges, a brood grows one stage for each day on which its own father brought it 60 ml, and in no other way.** It grows at dawn, and starts the new day with no water. After the fifth day it's counted, and a new brood takes its place.
- **Each day, what the broods drink adds up to just what Drunk rises by. No drop counts for two broods or two days.** The day's row in the record has that amount.
- **None of the viewer's showers falls without being spent, and none is spent without falling, unless it's taken back.** Asking for one either costs one and brings a cloud, or changes nothing. The cloud rains after five seconds, or as soon as another is spent, and goes on until its pool is full. The viewer gains one each dawn, up to three, and the day's row has how many were spent.

Of Undo's two rules, the first is **proved**, and so is part of the second.

- **Only the viewer's latest shower can be taken back, only once, and only within its five seconds.** With nothing to take back, Undo leaves the desert as it was.
- **A shower that's taken back costs the viewer nothing.** It's proved that the viewer holds as many as if it had never been spent, even if a dawn came between, and that the record doesn't count it. Undo itself changes no pool, father, brood or fan, and not the clock. But it doesn't reverse two things that the tap may have done: the shower before has fallen early and is final, and a night shower that kept clear of the cloud stays where it fell. That the tap leaves no other trace is only tested.

These are **proved** too.

- **A fledged brood is never thirsty, and its father starts no trip.**
- **A brood is too far behind just when it has missed two days or more,** and then it never fledges.
- **A pool rises only under a shower.** Every shower ends. Apart from the viewer's, one starts only as night falls, and it always rains then if water is scarce.
- **A pool is buried only if it's empty, and nobody is on a trip to it.** Its fan and the fathers' memories of it go too, so a new pool inherits neither.
- **A father soaks only once he has been given a place at the shore, and his chicks drink only as his flight home ends.**
- **A father keeps to his commute.** At dawn and in the morning, he rests for under eleven seconds at a time. Then, unless his brood has fledged, he sets out if he remembers a pool or any has water. Each flight ends when its time is up, and he's at a pool for less than five seconds, whatever the crowd and the falcon do.
- **The pool that's picked for a scout has water, and isn't his favorite.** One is always picked if his favorite is a dry pan that gave him nothing, and there's water anywhere. That he then sets out for the pool that was picked is only tested.

These are **proved** of the sums behind a press or a label. That the page gives them the right figures, and acts on their answers, is only tested.

- **Once a button is seen to have gone, its place is out of use for one second, and no other place is.** That holds for any press that the page hears of within ten seconds.
- **Follow picks the father who's nearest to the tap, going by where each is between two ticks.** That he's drawn there is only tested.
- **No two labels in the window overlap, and each is wholly in the space that it's given.** That a pool gets a label whenever there's room, and that it's plain which is whose, are only tested.

The **compiler checks** that there's no back door. Only a pool's own turn in a tick fills or evaporates it, and only a father's own turn starts, soaks, dries or ends his trip. Only the queue gives out places, only a burial makes fathers forget, and only a father's arrival feeds a brood. Only the viewer, the night and the opening scene send a shower, and only Undo gives one back or takes one off the record. Only a tick ends a day, and only the opening scene starts the seasons afresh. Apart from the keys, only one function spends a shower, steers the falcon or picks a father for the viewer, and it's the one that turns stray presses away.

The proofs **leave these out**.

- **Places.** They don't say where a bird is, how long a flight takes, or where a tap's shower falls.
- **Time.** Their seconds are counted in ticks. They don't say that the ticks keep pace with a real clock, Pause and Hurry, or when dawn and night come.
- **Wet and scarce.** Where a father looks for water, a pool "has water" if it has any width or is under rain. They don't tie that width to its liters, or say what counts as scarce.
- **Fair shares.** They don't say how many places a shore has. A father who never got one would satisfy them, and so would one who scouted on every trip.
- **Steering the falcon.** It's proved to move no water and to change no trip, memory or brood. That it leaves clouds and showers alone is only tested.
- **Panics.** They say nothing of a call that panics. That only a waiting bird is given a place, and that no count overflows, are **checked at run time**.

These are **only tested**.

- That the birds are where the ledger has them: each leaves from his nest, lands at the pool that he chose, soaks only at its shore, and delivers only at his nest. That a pool's size follows its water, and that a queue is first come, first served. All of that is checked at each tick of a 14-day run with 600 nests, which meets queues, the falcon, dry pools, burials and a reused pool number, and in smaller deserts while a viewer meddles at random.
- How much waiting, flying and the falcon cost, how fast a pool evaporates, when dawn comes and night falls, when water is scarce, and when a father goes scouting.
- That sand buries a dry pan within three nights, wherever the viewer keeps water, and that every nest is on dry ground in the desert. In longer runs, about one pan in 45 has lasted four nights or more (REVIEWS.md).
- That the whole record agrees with a plain model, over seasons in which a viewer meddles, showers are taken back across nightfall and dawn, and fathers come home after dawn. That the thirsty figure, the shares and the legend count the right broods, and that each brood leaves once.
- That after Undo the desert goes on just as if there had been no tap, unless the tap made an earlier shower fall, or a night shower had to keep clear of the cloud. That the night does keep clear, and that a cloud keeps its room.
- That a viewer who spends each shower among needy broods fledges at least 400 more in the first season. Left alone, about half fledge.
- That the fans shift toward a new pool and away from a crowd or the falcon, and that an untended desert keeps going for 14 days.
- That no tool works where a button has just been, by mouse or finger, whether the button was pressed, closed by a key or ran out. That none works in a touch that has had two fingers.
- That a pinch with two fingers leaves the page its own size, wherever it lands. Touch is emulated in Chromium. A test can't pinch a trackpad, so that was only tried by hand, in the same browser.
- What the page shows. Tests look in the picture for sand, pools, showers, a cloud and its dial, a dry pan and the sand that buries it, fans, fathers, scouts' marks, chicks of each size, empty nests, broods that fly or walk away, the map's four marks by day and night, calls, the falcon, her tree's shadow and a pool's grass. They read the page's figures, a father's card, the record and its notice, press Undo, and check that a pool's label is in the window and clear of the controls and of other labels, and that everything fits a phone of 360 by 640, or 667 by 340 on its side. They use a GPU that's drawn in software, so the frame rate on a real one hasn't been measured.

## Where the spec was silent

- A father remembers his latest delivery from each pool, and not an average. In a tie, the pool with the lower number wins.
- He makes several trips in a morning, and starts home under four seconds after he lands, or five after a late fright, however little he has. That's how waiting costs water.
- He scouts more often when others leave a pool wetter than he has been coming home. His first trip is always a scouting trip. If his favorite is a dry pan that gave him nothing, he scouts the nearest water.
- A buried pan takes its fan with it.
- The fathers have flown for a day before the page opens, which draws the first fans. That day's water is in the four tallies, but counts for no brood and no row. The page opens 16 seconds after the first season's dawn.
- A tap on a pool that's under a shower brings no message, even with no showers left. A tap on a full pool does spend one.
- Water that reaches a nest after its brood has fledged is in that day's row, and grows nothing. If it arrives after the season has ended, the new brood drinks it.
- The most that any season has fledged includes this one so far.
- No rain falls while a shower can be taken back, so no father ever flies to a pool that then vanishes, or drinks water that nobody paid for. The cloud shows at once, with a dial that runs down, and so does a new pool's label.
- A cloud keeps its place, and its share of the room for nine. A tap on it costs nothing, and a night shower falls somewhere else. Sand can still bury a dry pan under it, and then it opens a pool there with the same name.
- A shower counts for the day on which it's spent. If it's taken back after dawn, it comes off that day's row, and the viewer still holds three at most, just as if it had never been spent.
- A father's card says that his chicks have drunk well only once they've had their 60 ml today, and until then that they need more. After a delivery of under 7.5 ml it says that they're still thirsty, whatever they've had.
- A father's card rounds his brood's water down, so 59.95 ml doesn't read as 60.
- A brood that a new pool displaces moves at once, even if its father is in the air.
- A father picks his landing place as he sets out, and wades ashore if the pool has filled meanwhile.
- The falcon leaves 25 seconds after she was last steered, even if a finger is still down.
- She never catches anyone, and thirsty chicks never die.

## The code

It's all in site/src. rules/ has the proved ledger, sim/ moves everything twenty times a second, draw/ has the shaders, and ui/ has the controls. world.stet joins them. ui/lookout.stet measures the page, for the rules in footprints.stet and labels.stet. Start with rules/father.stet, rules/season.stet and sim/desert.stet.

The page uses Stet's look, icons, gestures, dialog, data table, toasts, tooltips and shortcuts. It leaves out four parts that might have fitted:

- widgets/floating keeps one popup in the window, where the labels also have to keep clear of each other and of the controls.
- extra/zoomable magnifies its content, where this canvas is redrawn for each view and needs drags for the falcon.
- A toast's own button could have been Undo, but a toast runs on the wall's clock, which Pause doesn't hold.
- widgets/tabs switches between panels, and the three tools have none. The record's two tables fit one above the other, where they can be compared.
