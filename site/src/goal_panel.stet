// How the shift's goals stand, and where they're heading.
import ./goals { Verdict, calibration_wanted, dead_minutes_allowed, physics_wanted }
import ./outlook
import ./physics
import ./playback
import ./wording { tenths }

pub view GoalPanel() {
  live dead = goals.dead_tenths(playback.detector.dead_ticks)
  live soft = playback.detector.calibration()
  live kept = physics.kept(playback.detector)

  <section id="goals" class="panel">
    <header>
      <h2>"Goals by 06:00"</h2>
      if not playback.is_over { <small>"Forecasts hold these prescales"</small> }
    </header>
    <Goal
      label="Limit dead time"
      tint="dead"
      fill={F64(@dead) / 10.0 / F64(dead_minutes_allowed)}
      verdict={goals.dead_time(playback.detector, playback.is_over)}
      at_dawn={outlook.forecasts.map(it => "{tenths(it.dead.figure)} min")}
      is_on_course={outlook.forecasts?.dead.is_on_course}
    >
      "{tenths(@dead)} / {dead_minutes_allowed} min"
    </Goal>
    <Goal
      label="Record Soft events"
      tint="soft"
      fill={F64(@soft) / F64(calibration_wanted)}
      verdict={goals.calibration(playback.detector, playback.is_over)}
      at_dawn={outlook.forecasts?.soft.figure.with_commas()}
      is_on_course={outlook.forecasts?.soft.is_on_course}
    >
      "{@soft.with_commas()} / {calibration_wanted.with_commas()}"
    </Goal>
    <Goal
      label="Physics kept"
      tint="physics"
      fill={F64(@kept) / F64(physics_wanted)}
      verdict={goals.physics_kept(playback.detector, playback.is_over)}
      at_dawn={outlook.forecasts.map(it => "{tenths(it.physics.figure)}%")}
      is_on_course={outlook.forecasts?.physics.is_on_course}
    >
      "{tenths(@kept)}% / {tenths(physics_wanted)}%"
    </Goal>
    // The shares lie just under a forecast, and mustn't be taken for part of it.
    <div class="so-far"><small>"So far"</small><Shares/></div>
  </section>
}

view Shares() {
  <ul class="shares" aria-label="Each trigger's share of its real collisions recorded">
    for trigger in physics.counted_triggers {
      <li class="tint-{trigger.name}">
        "{trigger.label} " <b>"{tenths(physics.share(playback.detector, trigger))}%"</b>
      </li>
    }
  </ul>
}

view Goal(
  label: Str,
  tint: Literal,
  fill: F64,
  verdict: Verdict,
  at_dawn: Text?,
  is_on_course: Bool?,
  children: view(),
) {
  <div class="goal tint-{tint}">
    <span>
      {label} if verdict != :open { <em class="verdict {verdict.name}">{verdict.name}</em> }
    </span>
    <span class="figure">children()</span>
    <div class="bar"><span style.width="{(100.0 * min(fill, 1.0)).round_to(1)}%"></span></div>
    if not playback.is_over {
      <p class="forecast" class.on-course={is_on_course == true} class.pending={at_dawn is none}>
        "Forecast for 06:00: " <b>{at_dawn else "…"}</b> " "
        if is_on_course is some(is_on) {
          <span class="course">
            if is_on { "on course" } else { "off course" }
          </span>
        }
      </p>
    }
  </div>
}
