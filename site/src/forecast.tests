import ./cases
import ./model
import ./night { Night, night_count }
import ./plan { Plan }

test "on every night, the forecasts are what the plain model shows at 06:00" {
  set_time_limit(2m)
  night = Night(each(1..=night_count))
  for changes in [cases.ruinous, cases.careful] {
    found = of_replay(Replay(night, Plan.restored(changes)))
    expect [found.dead, found.soft, found.physics].map(it => (it.figure, it.is_on_course))
      == model.goals_at_dawn(night, changes)
  }
}
