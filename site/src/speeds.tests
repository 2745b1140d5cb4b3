// The same choices give the same result, however the night is played.
import test_tabs { BrowserTab, css, open_tab, wait }
import ./clock { exact_time }
import ./mishaps { Mishap }
import ./model { Entry, Standings, goals_at_dawn }
import ./night { Night, NightNumber, night_count }
import ./plan { Change }
import ./playback { Speed }
import ./rare
import ./screen { go_to_minute, set_page_size, text_of, trace_of }
import ./tally { Fate }
import ./triggers { Trigger, prescale_choices }

with test_tabs

fn is_playing(tab: BrowserTab) -> Bool { text_of(tab, "#play") == "Pause" }

fn percent(tenths: Int) -> Text { "{tenths / 10}.{tenths % 10}%" }

// Expects the totals, the physics and the traces to be those of some ticks of the plain model.
fn expect_shown(tab: BrowserTab, entries: [Entry]) {
  expect tab.texts(css("#ledger dd b"))
    == Fate.all.map(fate => entries.count(it => it.fate == fate).with_commas())
  shares = model.shares(entries)
  expect tab.texts(css(".shares b")) == shares.map(percent)
  expect text_of(tab, ".tint-physics .figure") == "{percent(shares.sum() / 4)} / 88.0%"
  if entries.size < 600 { return }
  for lane in model.lanes {
    expect trace_of(tab, lane, "mine") == model.trace(entries, lane)
  }
}

test "the same choices draw the same night at any speed and frame rate" {
  set_time_limit(2m)
  (speed, frame_rate) = each(("1 min/s", 3), ("4 min/s", 17), ("15 min/s", 60))
  tab = open_tab("/")
  tab.set_frame_rate(frame_rate)
  go_to_minute(tab, 465)
  tab.click("Jet: keep 1 in 3")
  tab.click(speed)
  tab.click("Play")
  wait(30s)
  entries = model.run(Night(1), [Change { at: 279_000, trigger: :jet, prescale: 3 }], 288_000)
  for lane in model.lanes {
    expect trace_of(tab, lane, "mine") == model.trace(entries, lane)
  }

  expect tab.is_disabled("Jet: keep 1 in 1")
}

// Plays on for as many fifths of a second as it takes to get from one minute to another.
fn play(tab: BrowserTab, from: Int, until: Int, minutes_a_second: Int) {
  tab.click("{minutes_a_second} min/s")
  if not is_playing(tab) { tab.click("Play") }
  wait(200ms * (5 * (until - from)).ceil_div(minutes_a_second))
  expect text_of(tab, "#clock") == exact_time(until * 600)
}

// Twelve minutes are a whole number of frames in each of these runs. So all of them can make a
// change on the very same tick, without pausing.
test "a whole night with alarms, a rewind and changes on the fly ends the same at any speed" {
  set_time_limit(5m)
  (frame_rate, first, second) = each((5, 4, 4), (10, 15, 15), (5, 1, 15))
  tab = open_tab("/")
  tab.set_frame_rate(frame_rate)
  tab.type("Night", "Night 2")

  // This night's alarms are at minutes 101, 189 and 288.
  play(tab, 0, 24, first)
  tab.click("Jet: keep 1 in 3")
  play(tab, 24, 101, second)
  expect not is_playing(tab)
  tab.click("Missing energy: keep 1 in 10")
  play(tab, 101, 125, first)
  tab.click("Missing energy: keep 1 in 1")
  play(tab, 125, 189, second)
  play(tab, 189, 201, first)
  tab.click("Soft: keep 1 in 50")
  tab.click("Photon: keep 1 in 2")
  expect is_playing(tab)

  // She goes back past that alarm, meets it again, and plays through the changes that she made.
  for _ in 0..2 { tab.click("Rewind 10 minutes") }
  tab.click("Soft: keep 1 in 5")
  play(tab, 181, 189, first)
  expect not is_playing(tab)

  // She leaves prescales on at two all-clears, which are at minutes 231 and 370.
  play(tab, 189, 231, second)
  expect not is_playing(tab)
  play(tab, 231, 243, second)
  tab.click("Take back the Photon change at 01:21:00")
  tab.click("Soft: keep 1 in 1")
  play(tab, 243, 288, second)
  play(tab, 288, 300, first)
  tab.click("Muon: keep 1 in 20")
  play(tab, 300, 370, second)
  expect not is_playing(tab)
  play(tab, 370, 480, second)

  changes = [
    Change { at: 24 * 600, trigger: :jet, prescale: 3 },
    Change { at: 101 * 600, trigger: :missing, prescale: 10 },
    Change { at: 125 * 600, trigger: :missing, prescale: 1 },
    Change { at: 181 * 600, trigger: :soft, prescale: 5 },
    Change { at: 201 * 600, trigger: :soft, prescale: 50 },
    Change { at: 243 * 600, trigger: :soft, prescale: 1 },
    Change { at: 300 * 600, trigger: :muon, prescale: 20 },
  ]
  entries = model.run(Night(2), changes, 288_000)
  expect_shown(tab, entries)
  set_page_size(tab, "#events", 50)
  expect tab.texts(css("td .fate"))
    == rare.of_night(Night(2)).map(event => "{entries[event.at].fate?.label else ""}")
}

type FrameRate = Int where 2 <= it <= 60
type Milliseconds = Int where 1 <= it <= 900
type Choice = Int where 0 <= it < 7
type MishapIndex = Int where 0 <= it < 3

type Step =
  | play(Speed, Milliseconds)
  | pause
  | rewind
  | approach(MishapIndex)
  | approach_all_clear(MishapIndex)
  | flip_alarm_switch
  | set(Trigger, Choice)
  | reload

type Steps = List<Step> where it.size <= 8

// What the page should know, kept by the test itself.
data Session {
  mishaps: List<Mishap>,
  alarms: List<Int>,
  changes: List<Change> = [],
  now: Int = 0,
  stops_at_alarms: Bool = true,
}

// The clock shows only whole seconds, so it has the very tick in an attribute.
fn playhead(tab: BrowserTab) -> Int {
  tab.attribute(css("#clock"), "data-tick")?.to_int() else panic("the clock has no tick")
}

fn Session.is_left_on(self, mishap: Mishap, trigger: Trigger, moment: Int) -> Bool {
  0 <= moment - mishap.until * 600 < model.ticks_left_on(@changes, mishap, trigger)
}

fn Session.next_stop(self) -> Int {
  all_clears = @mishaps
    .filter(mishap => Trigger.all.any(trigger => @is_left_on(mishap, trigger, mishap.until * 600)))
    .map(mishap => mishap.until * 600)
  (@alarms + all_clears).filter(at => @stops_at_alarms and at > @now).min() else 288_000
}

fn Session.approach(edit self, tab: BrowserTab, moment: Int) {
  minute = moment / 600 - 1
  go_to_minute(tab, minute)

  // A slider that's set to the minute it already shows hasn't moved.
  if minute != @now / 600 { @now = minute * 600 }
}

fn Session.expect_marks(self, tab: BrowserTab) {
  for trigger in Trigger.all {
    expect tab.is_visible(css("#lane-{trigger.name} .left-on"))
      == @mishaps.any(mishap => @is_left_on(mishap, trigger, @now))
  }
}

fn Session.play(edit self, tab: BrowserTab, speed: Speed, time: Duration) {
  tab.click(speed.label)
  expect playhead(tab) == @now
  if @now == 288_000 { return }
  if not is_playing(tab) { tab.click("Play") }
  wait(time)

  // How far it gets depends on where the frames fall, but where it has to stop doesn't.
  stop = @next_stop()
  reached = playhead(tab)
  expect @now <= reached <= stop and is_playing(tab) == (reached < stop)
  @now = reached
}

fn Session.set(edit self, tab: BrowserTab, trigger: Trigger, choice: Choice) {
  if @now == 288_000 { return }
  (at, prescale) = (@now, prescale_choices[choice])
  tab.click("{trigger.label}: keep 1 in {prescale}")

  if @changes.has(Change { at, trigger, prescale }) { return }
  @changes.retain(it => (it.at, it.trigger) != (at, trigger))
  previous = @changes.filter(it => it.trigger == trigger and it.at < at).max_by(it => it.at)
  in_force = previous?.prescale else (if trigger == :soft { 2 } else { 1 })
  if prescale != in_force { @changes.push(Change { at, trigger, prescale }) }
}

fn Session.take_step(edit self, tab: BrowserTab, step: Step) {
  match step {
    :play(speed, ms) => @play(tab, speed, Duration.from_ms(ms))
    :pause => if is_playing(tab) { tab.click("Pause") }
    :rewind => {
      if @now > 0 { tab.click("Rewind 10 minutes") }
      @now = max(@now - 6_000, 0)
    }
    :approach(index) => @approach(tab, @alarms[index])
    :approach_all_clear(index) => @approach(tab, @mishaps[index].until * 600)
    :flip_alarm_switch => {
      tab.click("Pause at alarms")
      @stops_at_alarms = not @stops_at_alarms
    }
    :set(trigger, choice) => @set(tab, trigger, choice)
    :reload => {
      if is_playing(tab) { tab.click("Pause") }
      tab.reload()
      @stops_at_alarms = true
    }
  }
}

// Whenever the display speaks of the next event, it has to be the first to fire from `now` on.
fn expect_next_event(tab: BrowserTab, night: Night, now: Int) {
  if is_playing(tab) and text_of(tab, "#display h2") != "Next event" { return }
  for at in now..288_000 {
    if night.crossing(at).trigger() is none { continue }
    expect tab.texts(css("#display header > *")) == ["Next event", exact_time(at)]
    return
  }
}

// The plain model's figures as the page writes them, from the top of its panel down.
fn written(goals: Standings) -> List<Text> {
  dead = goals.dead_time.figure
  [
    "{dead / 10}.{dead % 10}",
    goals.calibration.figure.with_commas(),
    percent(goals.physics_kept.figure),
  ]
}

fn are_met(goals: Standings) -> List<Bool> {
  [goals.dead_time.is_met, goals.calibration.is_met, goals.physics_kept.is_met]
}

// The forecasts count her changes so far, and the goals go on to show what all of them come to.
fn Session.expect_forecasts_and_verdicts(self, tab: BrowserTab, night: Night) {
  so_far = @changes.filter(it => it.at <= @now)
  told = goals_at_dawn(night, so_far)
  if @now < 288_000 {
    if is_playing(tab) { tab.click("Pause") }

    // Playback may only just have passed a change.
    wait(1ms)
    expect tab.texts(css(".forecast b")).map(first_word) == written(told)
    expect tab.texts(css(".course")).map(it => it == "on course") == are_met(told)
    tab.click("Run to the end of the shift")
  }

  at_dawn = if so_far == @changes { told } else { goals_at_dawn(night, @changes) }
  expect tab.texts(css("#goals .figure")).map(first_word) == written(at_dawn)
  expect tab.texts(css(".verdict")).map(it => it == "met") == are_met(at_dawn)
  expect tab.count(css(".forecast")) == 0
}

fn first_word(text: Text) -> Text { text.cut(' ').0 }

// After every step, the page has to show what the plain model makes of the changes so far.
fn run_session(number: NightNumber, frame_rate: FrameRate, steps: [Step]) -> Session {
  tab = open_tab("/")
  tab.set_frame_rate(frame_rate)
  tab.type("Night", "Night {number}")
  night = Night(number)
  var session = Session {
    mishaps: night.mishaps,
    alarms: night.mishaps.map(mishap => (mishap.from + 1) * 600),
  }

  for step in steps {
    session.take_step(tab, step)
    expect playhead(tab) == session.now and text_of(tab, "#clock") == exact_time(session.now)
    expect tab.count(css(".flag")) == session.changes.size
    expect_shown(tab, model.run(night, session.changes, session.now))
    expect_next_event(tab, night, session.now)
    session.expect_marks(tab)
  }

  session.expect_forecasts_and_verdicts(tab, night)
  session
}

test "changes that fall between seconds take effect on their own ticks, at every speed" {
  set_time_limit(5m)
  (number, frame_rate) = each((5, 3), (night_count, 47))
  session = run_session(number, frame_rate, [
    :approach(0),
    :play(:real, 730),
    :approach(0),
    :set(:soft, 0),
    :play(:slow, 410),
    :set(:jet, 3),
    :play(:fast, 900),
    :set(:muon, 5),
    :play(:usual, 770),
    :set(:soft, 6),
    :rewind,
    :flip_alarm_switch,
    :play(:usual, 370),
    :set(:soft, 2),
    :play(:fast, 900),
    :play(:fast, 500),
    :reload,
  ])
  expect session.changes.size == 5 and session.changes.any(it => it.at % 10 != 0)
  expect session.changes[2].at == session.alarms[0] and session.now > session.changes[3].at
}

test "a prescale that's raised between seconds stops playback at the all-clear, on any night" {
  set_time_limit(5m)
  (number, index, speed) = each((4, 0, Speed.usual), (7, 1, Speed.fast), (10, 2, Speed.fast))
  session = run_session(number, 13, [
    :approach(index),
    :play(:slow, 410),
    :set(:jet, 3),
    :approach_all_clear(index),
    :play(speed, 900),
  ])
  expect session.now == session.mishaps[index].until * 600
}

test "any session on any night shows what the plain model does" (
  number: NightNumber,
  frame_rate: FrameRate,
  steps: Steps,
) {
  set_time_limit(5m)
  _ = run_session(number, frame_rate, steps)
}
