// A short guide to what's on the screen, and the button that opens it.
import icons { Icon }
import widgets/dialog { Dialog }
import widgets/shortcuts
import ./commands

pub view GuideButton() {
  var is_open = false

  <button
    class="ghost icon"
    aria-label="Field guide"
    data-tip="Field guide"
    on.click={@is_open = true}
  >
    <Icon name={icons.book_open}/>
  </button>
  if @is_open { <Guide on.close={@is_open = false}/> }
}

view Guide(on.close) {
  <Dialog class="guide" aria-label="A field guide" on.close={on.close()}>
    <header class="row">
      <h2>"A field guide"</h2>
      <button class="end" on.click={on.close()}>"Close"</button>
    </header>
    <div class="columns">
      <div class="stack">
        <p>
          "A male sandgrouse soaks his breast feathers at a pool, and flies the water home to his "
          "chicks. He remembers how much arrived, and next time picks the pool that did best."
        </p>
        <p>
          "He won't stay long, so a queue or a falcon cuts his soak short. A distant pool may be "
          "quieter, but he dries all the way home."
        </p>
        <ul>
          <li><b>"A pale thread"</b>" is a recent flight, in its pool's color."</li>
          <li><b>"A blue breast"</b>" is water on its way to a nest."</li>
          <li>
            <b>"A white ring"</b>" and a dashed thread mark a scout, who's trying another pool."
          </li>
          <li><b>"A dark ring"</b>" is a thirsty brood calling. Try a pool there."</li>
        </ul>
      </div>
      <shortcuts.Sheet commands={commands.all}/>
    </div>
  </Dialog>
}
