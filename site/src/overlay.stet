// The words and numbers that lie over the sea.
import ./bests
import ./input
import ./report { Report }
import ./rules/breath
import ./score
import ./summary { Summary }
import ./trip { Trip }

// This many escaping fish are a breakout, and not just a few strays.
const breakout = 1500

fn advice() -> Text {
  match score.phase {
    :cruising | :giving_up if score.current_trip?.stage is some(:gathering | :scored) =>
      "The herring are gathering…"
    :cruising | :giving_up => "Hold and draw a spiral around the herring. Let go to lunge."
    :blowing if score.is_on_its_own => "The whale is hunting on its own. Press to take over."
    :blowing if score.escaping >= breakout => "They're bursting through!"
    :blowing if score.air == 0 => "Out of breath. Let go!"
    :blowing => "Close in gently. Amber bubbles are about to give way."
    :rising => "The whale is rising…"
    :gulping => "Gulp!"
  }
}

pub view Overlay() {
  live is_in_trip = score.current_trip is not none and score.finished_trip is none
  live has_table = score.finished_trip is not none

  <header class.with-table={@has_table}>
    <h1 class.sr-only={@is_in_trip}>"The Bubble Net"</h1>
    if @is_in_trip and score.current_trip is some(under_way) { <Progress under_way={under_way}/> }
    <dl class="figures">
      <Figure label="In the sea" count={score.in_sea}/>
      <Figure
        label={if score.is_whales_catch { "Whale's catch" } else { "Last catch" }}
        count={score.last_catch else 0}
      />
      <Figure label="Your best" count={bests.best_catch}/>
      <Figure label="Best trip" count={bests.best_trip}/>
    </dl>
    if score.finished_trip is none {
      // A button that was really disabled would lose the keyboard's focus at every lunge.
      <button
        aria-disabled={not score.may_choose}
        on.click={
          if score.may_choose {
            input.choose(if @is_in_trip { :free_play } else { :new_trip }, event)
          }
        }
      >
        if @is_in_trip { "Leave trip" } else { "Start a trip" }
      </button>
    }
  </header>
  <footer class.with-table={@has_table}>
    if score.phase is :blowing | :rising {
      <p class="tally"><b>{score.in_reach.with_commas()}</b>" within reach"</p>
    } else if score.phase == :gulping
        and not score.record_lunge.running
        and score.last_catch is some(caught) {
      <p class="tally caught"><b>{caught.with_commas()}</b>" caught"</p>
    }
    <div role="status">
      if score.last_report is some(counts) { <LungeReport counts={counts}/> }
    </div>
    if score.finished_trip is some(finished) {
      <Summary finished={finished}/>
    } else {
      <p role="status">{advice()}</p>
      <label>"Breath" <progress max={breath.capacity} value={score.air}></progress></label>
    }
  </footer>
}

view Progress(under_way: Trip) {
  <section class="trip" aria-label="Trip">
    <h2>"Hunt {under_way.number()} of {trip.legs.size}: {under_way.leg().name}"</h2>
    <dl>
      <Figure label="Goal" count={under_way.leg().goal}/>
      <Figure label="Total" count={under_way.total()}/>
      <Figure label="Stars" count={under_way.stars()}/>
    </dl>
  </section>
}

view LungeReport(counts: Report) {
  <section class="report" aria-label="Report">
    <dl>
      <Figure label="Caught" count={counts.caught}/>
      <Figure label="Broke out" count={counts.broke_out}/>
      <Figure label="Missed" count={counts.missed}/>
    </dl>
    <p>{counts.verdict()}</p>
  </section>
}

view Figure(label: Str, count: Int) {
  <div><dt>{label}</dt><dd>{count.with_commas()}</dd></div>
}
