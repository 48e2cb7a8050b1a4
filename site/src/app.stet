// The page: it finds a GPU, and then moves and draws the world on each frame.
import browser
import gpu
import extra/gestures
import widgets/toasts
import widgets/tooltips
import ./rules/ledger { Ledger }
import ./rules/season { Season }
import ./rules/showers { Showers }
import ./sim/bird { Bird }
import ./sim/desert { Desert }
import ./sim/pool { Pool }
import ./ui/broods { BroodsButton }
import ./ui/button_watch
import ./ui/commands
import ./ui/father_card { FatherCard }
import ./ui/guide { GuideButton }
import ./ui/heading { Heading }
import ./ui/label_room
import ./ui/pinch
import ./ui/pool_labels { PoolLabels }
import ./ui/record { SeasonButton }
import ./ui/tools
import ./world

// Water enters only by a shower. Nothing but a pool's own step pours any in, and a shower comes
// only from the viewer, the night or the opening scene.
claim never uses Ledger.fill except [Pool.step]
claim never uses Pool.new except [Desert.open_or_refill_pool]
claim never uses Pool.start_shower except [Desert.open_or_refill_pool, Desert.pass_night]
claim never uses Desert.open_or_refill_pool except [Desert.send_free_shower, Desert.burst_cloud]
claim never uses Desert.send_free_shower except [Desert.pass_night, Desert.opening_scene]
claim never uses Desert.burst_cloud except [Desert.spend_shower, Desert.step_cloud]
claim never uses Desert.spend_shower except [tools.spend_shower]

// Nothing starts a trip, soaks a father or feeds his chicks without his acting it out.
claim never uses Ledger.set_out except [Bird.step]
claim never uses Ledger.soak except [Bird.step]
claim never uses Ledger.arrive except [Bird.step]

// Nothing else dries a pool or a father, makes him forget, gives him a place or starts the books
// afresh. So a burial, say, can't evaporate a pool first, and then find that it's dry.
claim never uses Ledger.dry_pool except [Pool.step]
claim never uses Ledger.dry_feathers except [Bird.step]
claim never uses Ledger.bury except [Desert.bury_pan]
claim never uses Bird.take_place except [Desert.give_out_places]
claim never uses Ledger.new except [Desert.opening_scene]

// Only a father's arrival feeds a brood, and only dawn makes it grow, replaces it or brings the
// viewer a shower. Only the opening scene starts the seasons or the showers afresh.
claim never uses Season.feed except [Ledger.arrive]
claim never uses Ledger.end_day except [Desert.end_day]
claim never uses Showers.end_day except [Desert.end_day]
claim never uses Desert.end_day except [Desert.step]
claim never uses Ledger.begin_first_season except [Desert.opening_scene]
claim never uses Showers.new except [Desert.opening_scene]
claim never uses Showers.spend except [Desert.spend_shower]

// A shower is given back, or comes off the record, only when it's taken back.
claim never uses Desert.take_back_shower except [world.take_back_shower]
claim never uses Showers.take_back except [Desert.take_back_shower]
claim never uses Ledger.strike_shower except [Desert.take_back_shower]

// Clouds, pools and birds take no extra turns, and only waking puts off a father's departure.
claim never uses Desert.step_cloud except [Desert.step]
claim never uses Pool.step except [Desert.step_pools]
claim never uses Bird.step except [Desert.step_birds]
claim never uses Bird.wake except [Desert.wake_birds, Bird.step]

// Apart from the keys, the viewer reaches the desert only where a stray press is turned away.
claim never uses world.spend_shower except [tools.use_at, commands.run]
claim never uses world.steer_falcon except [tools.use_at, commands.run]
claim never uses world.follow_nearest except [tools.use_at, commands.run]

var screen: HTMLCanvasElement? = none
var has_gpu: Bool? = none

// A button can come and go between two frames, and can also move without the markup changing.
task watch_layout {
  observer = MutationObserver(_ => measure_layout())
  observer.observe(document.document_element, child_list: true, subtree: true)
  loop {
    _ = await Window.next_frame()
    measure_layout()
  }
}

fn measure_layout() {
  button_watch.look()
  label_room.measure()
}

// A browser may take its GPU away, as after a long sleep. The desert is all on the CPU, so it goes
// on from where it was.
task find_gpu {
  loop {
    @has_gpu = await gpu.start()
    if @has_gpu == true {
      await gpu.lost()
      @has_gpu = none
    }

    await sleep(2s)
  }
}

task play {
  run while @has_gpu == true and @screen is some(canvas)

  var last_frame = await Window.next_frame()
  loop {
    now = await Window.next_frame()
    world.advance((now - last_frame) / 1000.0)
    world.draw(canvas)
    last_frame = now
  }
}

view Page() {
  <main
    class="dark"
    on.keydown={commands.press(event)}
    on.pointerdown={pinch.notice_finger_anywhere(event)}
    on.wheel={pinch.keep_page_size(event)}
  >
    <canvas
      role="img"
      aria-label="A red desert from above, where sandgrouse fly between their nests and a few pools."
      on.mount={@screen = element}
      on.pointerdown={tools.press(event)}
      on.pointermove={tools.move(event)}
      on.pointerup={tools.lift(event)}
      on.pointercancel={tools.cancel(event)}
      // A touch is followed by a click, which would press Undo if that had just appeared under it.
      on.touchend={event.prevent_default()}
      on.wheel.prevent={world.move_camera(gestures.wheel(event, always_zooms: true))}
    ></canvas>
    if @has_gpu == false {
      <p class="no-gpu" role="alert">"This page needs a browser that has WebGPU."</p>
    } else {
      if label_room.sheet is some(sheet) { <PoolLabels sheet={sheet}/> }
      <Heading/>
      if world.followed_story is some(story) {
        <FatherCard story={story} on.close={world.stop_following()}/>
      }
      <footer class="controls">
        <div class="over-toolbar"><tools.Hint/><commands.UndoButton/></div>
        <div class="toolbar glass">
          <tools.Buttons/>
          <BroodsButton/>
          <SeasonButton/>
          <commands.PaceButtons/>
          <GuideButton/>
        </div>
      </footer>
    }
    <toasts.ToastList/>
    <tooltips.Tooltips/>
  </main>
}
