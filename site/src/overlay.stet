// The words and numbers that lie over the sea.
import ./bests
import ./input
import ./report { Report }
import ./rules/breath
import ./score
import ./summary { Summary }
import ./trip { Trip }
import ./world { Mode }

type Screen = free_play | in_trip(Trip) | at_table(Trip)

fn screen_for(current: Trip?) -> Screen {
  shown = current else return :free_play
  if shown.stage == :finished { :at_table(shown) } else { :in_trip(shown) }
}

pub view Overlay() {
  live screen = screen_for(score.current_trip)

  <div class={if @screen is :at_table(_) { "at-table" } else { "playing" }}>
    <Header screen={@screen}/>
    <Footer screen={@screen}/>
  </div>
}

view Figure(label: Str, count: Int) {
  <div><dt>{label}</dt><dd>{count.with_commas()}</dd></div>
}

// ## The header

view Header(screen: Screen) {
  <header>
    <h1 class.sr-only={screen is :in_trip(_)}>"The Bubble Net"</h1>
    if screen is :in_trip(under_way) { <Progress under_way={under_way}/> }
    <Figures/>
    if screen is not :at_table(_) {
      <ModeButton offered={if screen is :free_play { :new_trip } else { :free_play }}/>
    }
  </header>
}

view Progress(under_way: Trip) {
  <section class="trip" aria-label="Trip">
    <h2>"Hunt {under_way.number()} of {trip.legs.size}: {under_way.leg().name}"</h2>
    <dl>
      <Figure label="Goal" count={under_way.leg().goal}/>
      <Figure label="Total" count={under_way.total()}/>
      <Figure label="Stars" count={under_way.stars()}/>
    </dl>
  </section>
}

view Figures() {
  <dl class="figures">
    <Figure label="In the sea" count={score.in_sea}/>
    <Figure
      label={if score.is_whales_catch { "Whale's catch" } else { "Last catch" }}
      count={score.last_catch else 0}
    />
    <Figure label="Your best" count={bests.best_catch}/>
    <Figure label="Best trip" count={bests.best_trip}/>
  </dl>
}

// This is one button that's never really disabled, so that it keeps the keyboard's focus through a
// choice and through a lunge.
view ModeButton(offered: Mode) {
  <button
    aria-disabled={not score.may_choose}
    on.click={if score.may_choose { input.choose(offered, event) }}
  >
    if offered == :new_trip { "Start a trip" } else { "Leave trip" }
  </button>
}

// ## The footer

view Footer(screen: Screen) {
  <footer>
    <Tally/>
    <div role="status">
      if score.last_report is some(counts) { <LungeReport counts={counts}/> }
    </div>
    if screen is :at_table(finished) {
      <Summary finished={finished}/>
    } else {
      <p role="status">{advice()}</p>
      <label>"Breath" <progress max={breath.capacity} value={score.air}></progress></label>
    }
  </footer>
}

view Tally() {
  if score.phase is :blowing | :rising {
    <p class="tally"><b>{score.in_reach.with_commas()}</b>" within reach"</p>
  } else if score.phase == :gulping
      and not score.record_lunge.running
      and score.last_catch is some(caught) {
    <p class="tally caught"><b>{caught.with_commas()}</b>" caught"</p>
  }
}

view LungeReport(counts: Report) {
  <section class="report" aria-label="Report">
    <dl>
      <Figure label="Caught" count={counts.caught}/>
      <Figure label="Broke out" count={counts.broke_out}/>
      <Figure label="Missed" count={counts.missed}/>
    </dl>
    <p>{counts.verdict()}</p>
  </section>
}

// This many escaping fish are a breakout, and not just a few strays.
const breakout = 1500

fn advice() -> Text {
  match score.phase {
    :cruising | :giving_up if score.current_trip?.stage is some(:gathering | :scored) =>
      "The herring are gathering…"
    :cruising | :giving_up => "Hold and draw a spiral around the herring. Let go to lunge."
    :blowing if score.is_on_its_own => "The whale is hunting on its own. Press to take over."
    :blowing if score.escaping >= breakout => "They're bursting through!"
    :blowing if score.air == 0 => "Out of breath. Let go!"
    :blowing => "Close in gently. Amber bubbles are about to give way."
    :rising => "The whale is rising…"
    :gulping => "Gulp!"
  }
}
