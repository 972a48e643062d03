// The days so far, from which one can be chosen to play.
import fields
import extra/data_table
import ../game
import ../progress
import ../rules/conference { DayNumber }
import ../rules/rating
import ../wording
import ./stars { Stars }

data DayRow { number: DayNumber, title: Text, result: Text, stars: Int }
DayRow is fields.Fields

fn row_for(number: DayNumber) -> DayRow {
  day = conference.day(number)
  played = progress.best_sittings.get(number - 1)
    else return DayRow { number, title: day.title, result: "Not yet sat", stars: 0 }

  (worth, best) = (played.worth(), day.best_worth())
  DayRow {
    number,
    title: day.title,
    result: "{wording.signed(worth)} of {best}",
    stars: rating.stars(worth, best),
  }
}

pub view Calendar(on.choose) {
  live rows = List.filled_by(progress.next_day, at => row_for(at + 1))
  live columns = [
    data_table.column("number", "Day"),
    data_table.column("title", "Business", sortable: false),
    data_table.column("result", "Best", sortable: false),
    data_table.column("stars", "Stars"),
  ]
  live days = data_table.table(@rows, it => "{it.number}", @columns)

  fn choose(number: DayNumber) {
    game.open_day(number)
    on.choose()
  }

  <data_table.Table table={@days} label="The days so far" cards={false}>
    view cell(day, field) {
      match field {
        "title" => <button
          class="link"
          aria-label="Play day {day.number}, {day.title}"
          on.click={choose(day.number)}
        >
          {day.title}
        </button>
        "stars" => <Stars count={day.stars}/>
        else => "{@days.cell_text(day, field)}"
      }
    }
  </data_table.Table>
  if @days.page_count > 1 { <data_table.Footer table={@days}/> }
}
