// Making or taking back a change never alters the figures shown at an earlier moment.
import random { Rng }
import test_tabs { BrowserTab, css }
import ./clock { Tick, exact_time, night_ticks }
import ./model
import ./night { night_count }
import ./plan { Change }
import ./screen { open_at, trace_of }
import ./triggers { Trigger, prescale_choices }

with test_tabs

// This is every panel but Your changes and the debrief, so that a new one is covered too. The
// traces' panel has the rare events and her flags in it, so that's read a lane at a time.
fn figures(tab: BrowserTab) -> List<Text> {
  tab.texts(css(".panel:not(#changes, #debrief, .lanes), .lane:not(.rare) :is(.heading, .scale)"))
    + tab.texts(css(".picker [aria-pressed=true]"))
    + model.lanes.map(lane => trace_of(tab, lane, "mine").join(" "))
}

fn draw_tick(edit rng: Rng, from: Int, until: Int) -> Tick { from + rng.below(until - from) }

fn draw_change(edit rng: Rng, trigger: Trigger, at: Tick) -> Change {
  Change { at, trigger, prescale: prescale_choices[rng.below(prescale_choices.size)] }
}

test "no later change alters a figure, on any night, before the reveal or after it" {
  set_time_limit(5m)
  seed = each(0..8)
  var rng = random.new(seed)
  now = draw_tick(edit rng, 600, night_ticks - 7_000)
  var earlier = List<Change>(), later = List<Change>()
  for trigger in Trigger.all {
    in_force = draw_change(edit rng, trigger, draw_tick(edit rng, 0, now + 1))
    earlier.push(in_force)

    // This is as near as a change can be without counting, and as unlike what's in force.
    later.push(Change {
      at: now + 1,
      trigger,
      prescale: if in_force.prescale < 3 { 50 } else { 1 },
    })

    if rng.below(2) == 0 {
      later.push(draw_change(edit rng, trigger, draw_tick(edit rng, now + 20, night_ticks)))
    }
  }

  tab = open_at(1 + rng.below(night_count), earlier + later, now, is_revealed: seed % 2 == 1)
  before = figures(tab)
  for change in reverse later {
    // An earlier change may have the same second, and so the same label.
    row = "#changes li:nth-child(n + {earlier.size + 1})"
    label = "Take back the {change.trigger.label} change at {exact_time(change.at)}"
    tab.click(css("{row} [aria-label='{label}']"))
    expect figures(tab) == before
  }

  tab.press("l")
  for trigger in Trigger.all { tab.click("{trigger.label}: keep 1 in 50") }
  tab.press("j")
  expect figures(tab) == before
}
