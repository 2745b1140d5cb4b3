// How the shift's goals stand, and where they're heading.
import ./goals { Goal, Score, calibration_wanted, dead_minutes_allowed, physics_wanted }
import ./outlook
import ./physics
import ./playback
import ./wording { tenths }

pub view GoalPanel() {
  live so_far = goals.score(playback.detector)

  <section id="goals" class="panel">
    <header>
      <h2>"Goals by 06:00"</h2>
      if not playback.is_over { <small>"Forecasts hold these prescales"</small> }
    </header>
    for goal in Goal.all { <GoalRow goal={goal} so_far={@so_far}/> }
    // The shares lie just under a forecast, and mustn't be taken for part of it.
    <div class="so-far"><small>"So far"</small><Shares/></div>
  </section>
}

view GoalRow(goal: Goal, so_far: Score) {
  live figure = so_far.figure(goal)
  live verdict = so_far.verdict(goal, playback.is_over)

  <div class="goal tint-{tint(goal)}">
    <span>
      {label(goal)} if @verdict != :open {
        <em class="verdict {@verdict.name}">{@verdict.name}</em>
      }
    </span>
    <span class="figure">{against_target(goal, @figure)}</span>
    <div class="bar">
      <span style.width="{(100.0 * min(fill(goal, @figure), 1.0)).round_to(1)}%"></span>
    </div>
    if not playback.is_over { <Forecast goal={goal} told={outlook.forecasts}/> }
  </div>
}

view Forecast(goal: Goal, told: Score?) {
  <p class="forecast" class.on-course={told?.meets(goal) == true} class.pending={told is none}>
    "Forecast for 06:00: " <b>{told.map(it => with_unit(goal, it.figure(goal))) else "…"}</b> " "
    if told is some(at_dawn) {
      <span class="course">
        if at_dawn.meets(goal) { "on course" } else { "off course" }
      </span>
    }
  </p>
}

view Shares() {
  <ul class="shares" aria-label="Each trigger's share of its real collisions recorded">
    for trigger in physics.counted_triggers {
      <li class="tint-{trigger.name}">
        "{trigger.label} " <b>"{tenths(physics.share(playback.detector, trigger))}%"</b>
      </li>
    }
  </ul>
}

table label(goal: Goal) -> Str {
  :dead_time    => "Limit dead time"
  :calibration  => "Record Soft events"
  :physics_kept => "Physics kept"
}

table tint(goal: Goal) -> Literal {
  :dead_time    => "dead"
  :calibration  => "soft"
  :physics_kept => "physics"
}

fn with_unit(goal: Goal, figure: Int) -> Text {
  match goal {
    :dead_time => "{tenths(figure)} min"
    :calibration => figure.with_commas()
    :physics_kept => "{tenths(figure)}%"
  }
}

fn against_target(goal: Goal, figure: Int) -> Text {
  match goal {
    :dead_time => "{tenths(figure)} / {dead_minutes_allowed} min"
    :calibration => "{figure.with_commas()} / {calibration_wanted.with_commas()}"
    :physics_kept => "{tenths(figure)}% / {tenths(physics_wanted)}%"
  }
}

// How much of a goal's bar a figure fills, where 1.0 is its target.
fn fill(goal: Goal, figure: Int) -> F64 {
  match goal {
    :dead_time => F64(figure) / 10.0 / F64(dead_minutes_allowed)
    :calibration => F64(figure) / F64(calibration_wanted)
    :physics_kept => F64(figure) / F64(physics_wanted)
  }
}
