// A short guide to what's on the screen, and the button that opens it.
import icons { Icon }
import widgets/shortcuts
import ./broods { Mark }
import ./commands
import ./titled_dialog { TitledDialog }

pub view GuideButton() {
  var is_open = false

  <button
    class="ghost icon"
    aria-label="Field guide"
    data-tip="Field guide"
    on.click={@is_open = true}
  >
    <Icon name={icons.book_open}/>
  </button>
  if @is_open { <Guide on.close={@is_open = false}/> }
}

view Guide(on.close) {
  <TitledDialog class="guide" title="A field guide" on.close={on.close()}>
    <div class="columns">
      <div class="stack">
        <p>
          "A male sandgrouse soaks his breast feathers at a pool, and flies the water home to his "
          "chicks. He remembers how much arrived, and next time picks the pool that did best."
        </p>
        <p>
          "He won't stay long, so a queue or a falcon cuts his soak short. A distant pool may be "
          "quieter, but he dries all the way home."
        </p>
        <ul>
          <li><b>"A pale thread"</b>" is a recent flight, in its pool's color."</li>
          <li><b>"A blue breast"</b>" is water on its way to a nest."</li>
          <li>
            <b>"A white ring"</b>" and a dashed thread mark a scout, who's trying another pool."
          </li>
          <li><b>"A dark ring"</b>" is a thirsty brood calling. Try a pool there."</li>
          <li>
            <b>"A blue ring"</b>
            " at a nest is a brood drinking. The more it gets, the wider the ring."
          </li>
        </ul>
        <h3>"Seasons"</h3>
        <p>
          "A season is five days, and gives every nest a new brood. At dawn, a brood that drank 60 ml "
          "the day before grows a stage. Any more is no help for the next day."
        </p>
        <p>
          "At stage 4 it fledges and flies off, and its father rests. So a brood can miss one day, but "
          "not two. Those that haven't fledged walk away as the season ends, and no chick dies."
        </p>
        <p>
          <b>"Season"</b>" opens the record of each day, with the last season's, and the most that "
          "any has fledged."
        </p>
        <h3>"Showers"</h3>
        <p>
          "Opening or refilling a pool spends a shower. You start with two, gain one each dawn, and "
          "hold three at most. The Pool button shows how many. Night showers are free."
        </p>
        <p>
          "A tap on sand close to a pool refills that pool. A tap costs nothing if the pool is already "
          "under a shower, or there's no room for another. Each pool's label gives its water in liters."
        </p>
        <p>
          "Your shower waits as a cloud for five of the desert's seconds before it falls. Until then, "
          <b>"Undo"</b>
          " or the key U takes it back, and it costs you nothing. Spending another makes "
          "the one before fall at once. Night showers can't be taken back."
        </p>
      </div>
      <div class="stack">
        <h3>"Who needs help"</h3>
        <p><b>"Broods"</b>" marks each nest as the first of these that fits."</p>
        <ul class="marks">
          <li><Mark standing={:fledged}/>"It has fledged."</li>
          <li><Mark standing={:too_far_behind}/>"It's too far behind to fledge this season."</li>
          <li><Mark standing={:watered}/>"It has had its 60 ml today."</li>
          <li><Mark standing={:short}/>"It's still short today."</li>
        </ul>
        <p>"Follow a father to see his brood's stage, and its water today."</p>
        <h3>"Keys"</h3>
        <shortcuts.Sheet commands={commands.all}/>
      </div>
    </div>
  </TitledDialog>
}
