// What a finished trip came to, and the choice of what to do next.
//
// This is a plain <table>. extra/data_table's `Table` opts out of the check on text in attributes,
// even with cells and headers of our own, and package.stet forbids that opt-out. Nor is it in a
// widgets/dialog, since a modal one would hide the last report and "Best trip" from a screen
// reader, and Escape would close it without a choice.
import ./input
import ./trip { Trip, legs }

pub view Summary(finished: Trip) {
  <section class="summary" aria-label="The trip is over">
    <table class="catches" aria-label="Catches">
      <thead>
        <tr>
          <th scope="col">"Hunt"</th>
          <th scope="col" class="number">"Goal"</th>
          <th scope="col" class="number">"Catch"</th>
          <th scope="col">"Star"</th>
        </tr>
      </thead>
      <tbody>
        for k, caught in finished.catches key k {
          leg = legs[k]
          <tr>
            <td>"{k + 1}. {leg.name}"</td>
            <td class="number">{leg.goal.with_commas()}</td>
            <td class="number">{Int(caught).with_commas()}</td>
            <td>
              if leg.is_starred_by(caught) { <span role="img" aria-label="Star">"★"</span> }
            </td>
          </tr>
        }
      </tbody>
    </table>
    <h2>
      "Total {finished.total().with_commas()}, with {finished.stars().with_noun("star", "stars")}"
    </h2>
    <div class="row">
      <button class="primary" autofocus on.click={input.choose(:new_trip, event)}>
        "Another trip"
      </button>
      <button on.click={input.choose(:free_play, event)}>"Free play"</button>
    </div>
  </section>
}
