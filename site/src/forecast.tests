import ./cases { minute_of }
import ./model
import ./night { night_count }

test "on every night, the forecasts are the plain model's 06:00 with only the changes so far" {
  set_time_limit(2m)
  night = Night(each(1..=night_count))
  for (changes, now) in [
    (cases.ruinous, 0),
    (cases.careful, minute_of("01:23") * 600 - 1),
    (cases.careful, minute_of("01:23") * 600),
    (cases.careful, minute_of("03:02") * 600),
  ] {
    plan = Plan.restored(changes)
    var projection = Projection(Replay(night, plan), now)
    while not projection.is_done() {
      expect projection.forecasts_for(night, plan, now) is none
      projection.advance()
    }

    found = projection.forecasts_for(night, plan, now) else panic("there are no forecasts")
    expect [found.dead, found.soft, found.physics].map(it => (it.figure, it.is_on_course))
      == model.goals_at_dawn(night, changes.filter(it => it.at <= now))
  }
}
