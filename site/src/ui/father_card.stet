// What the father who's being followed is doing, and what he remembers.
import icons { Icon }
import ../rules/drops { milliliters }
import ../rules/memory { full_load }
import ../story { Story }
import ./pool_labels { PoolName }

pub view FatherCard(story: Story, on.close) {
  <aside class="father glass" aria-label="The father that you're following">
    <header>
      <hgroup><h2>{story.doing}</h2><p>{story.reason}</p></hgroup>
      <button class="ghost icon small" aria-label="Stop following" on.click={on.close()}>
        <Icon name={icons.x}/>
      </button>
    </header>
    <p class="brood">{story.brood}</p>
    <p class="load wet">
      if story.soaked == 0 {
        "His feathers are dry"
      } else {
        "Carrying {milliliters(story.carried)} of {milliliters(story.soaked)} soaked up"
      }
    </p>
    <h3>"What reached the nest last time"</h3>
    if story.memories.is_empty() { <p>"He doesn't remember any pool."</p> }
    <ol>
      for recollection in story.memories {
        <li>
          <PoolName pool={recollection.pool}/>
          <progress aria-hidden="true" max={full_load} value={recollection.drops}></progress>
          <span>{milliliters(recollection.drops)}</span>
        </li>
      }
    </ol>
  </aside>
}
