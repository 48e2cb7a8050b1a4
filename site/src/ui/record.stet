// The record of this season and the last, the button that opens it, and the notice of a season's
// end.
import icons { Icon }
import extra/data_table
import widgets/toasts
import ../rules/drops { liters }
import ../rules/season { Day }
import ../world
import ./titled_dialog { TitledDialog }

// The desert changes at every tick, and these only at dawn.
live season_number = world.desert.ledger.season.number
live days = world.desert.ledger.season.days
live last_days = world.desert.ledger.season.last_days
live most_fledged = world.desert.ledger.season.most_fledged

task announce_end_of_season {
  restart on @season_number

  fifth_day = @last_days.last() else return
  toasts.show(summary(@season_number - 1, fifth_day.fledged, @most_fledged), duration: 12s)
}

fn summary(season: Int, fledged: Int, most: Int) -> Text {
  broods = "{fledged.with_commas()} {if fledged == 1 { "brood" } else { "broods" }}"
  "Season {season} is over, and {broods} fledged. The best is {most.with_commas()}."
}

pub view SeasonButton() {
  var is_open = false

  <button class="ghost named" on.click={@is_open = true}>
    <Icon name={icons.calendar_days}/>"Season"
  </button>
  if @is_open { <Record on.close={@is_open = false}/> }
}

view Record(on.close) {
  <TitledDialog class="record" title="The record" on.close={on.close()}>
    <DayTable title="Season {@season_number}" days={@days}/>
    if not @last_days.is_empty() {
      <DayTable title="Last season" days={@last_days}/>
      <p class="best">"The most that any season has fledged is {@most_fledged.with_commas()}."</p>
    }
  </TitledDialog>
}

view DayTable(title: Str, days: List<Day>) {
  live columns = [
    ("number", "Day"),
    ("drunk", "Drunk"),
    ("grew", "Broods that grew"),
    ("fledged", "Fledged so far"),
    ("showers_spent", "Showers spent"),
  ].map(((field, label)) => data_table.column(field, label, sortable: false))
  live table = data_table.table(days, day => "{day.number}", @columns)

  <section>
    <h3>{title}</h3>
    if days.is_empty() {
      <p>"The first row comes at dawn."</p>
    } else {
      <data_table.Table table={@table} label={title} cards={false}>
        view cell(day, field) {
          match field {
            "drunk" => "{liters(day.drunk)}"
            "grew" => "{day.grew.with_commas()}"
            "fledged" => "{day.fledged.with_commas()}"
            else => "{@table.cell_text(day, field)}"
          }
        }
      </data_table.Table>
    }
  </section>
}
