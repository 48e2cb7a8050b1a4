// The title, the season and the day, and the tally of water.
import ../rules/drops { liters }
import ../world
import ./broods { Legend }

pub view Heading() {
  <header class="heading">
    <hgroup>
      <h1>"Water Carried in Feathers"</h1>
      <p>
        <span class="season">"Season {world.census.season}"</span>
        " · "
        <span class="clock">"{world.census.period.label} of day {world.census.day}"</span>
        " · "
        <span class="thirst">"{world.census.thirsty}% of broods thirsty"</span>
      </p>
    </hgroup>
    <dl class="tally glass" aria-label="Where every drop is">
      <div><dt>"In pools"</dt><dd>{liters(world.census.in_pools)}</dd></div>
      <div><dt>"In feathers"</dt><dd class="wet">{liters(world.census.in_feathers)}</dd></div>
      <div><dt>"Drunk"</dt><dd>{liters(world.census.drunk)}</dd></div>
      <div><dt>"Evaporated"</dt><dd>{liters(world.census.evaporated)}</dd></div>
    </dl>
    if world.marks_broods { <Legend/> }
  </header>
}
