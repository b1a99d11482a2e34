// What a finished trip came to, and the choice of what to do next.
import fields
import extra/data_table
import ./input
import ./trip { Trip, legs }

data Line { hunt: Text, goal: Int, caught: Int, star: Bool }
Line is fields.Fields

fn lines(finished: Trip) -> List<Line> {
  List.filled_by(finished.catches.size, k => {
    (leg, caught) = (legs[k], finished.catches[k])
    Line { hunt: "{k + 1}. {leg.name}", goal: leg.goal, caught, star: leg.is_starred_by(caught) }
  })
}

pub view Summary(finished: Trip) {
  live columns = [
    data_table.column("hunt", "Hunt", sortable: false),
    data_table.column("goal", "Goal", sortable: false),
    data_table.column("caught", "Catch", sortable: false),
    data_table.column("star", "Star", sortable: false),
  ]
  live table = data_table.table(lines(finished), line => line.hunt, @columns)

  <section class="summary" aria-label="The trip is over">
    <data_table.Table table={@table} label="Catches" cards={false} class="catches">
      view cell(line, field) {
        match field {
          "hunt" => "{line.hunt}"
          "goal" => "{line.goal.with_commas()}"
          "caught" => "{line.caught.with_commas()}"
          else => if line.star { <span role="img" aria-label="Star">"★"</span> }
        }
      }
    </data_table.Table>
    <h2>
      "Total {finished.total().with_commas()}, with {finished.stars().with_noun("star", "stars")}"
    </h2>
    <div class="row">
      <button class="primary" autofocus on.click={input.choose(:new_trip)}>"Another trip"</button>
      <button on.click={input.choose(:free_play)}>"Free play"</button>
    </div>
  </section>
}
