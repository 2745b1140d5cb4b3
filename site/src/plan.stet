// The trainee's choices: which prescales she changed, and when.
import ./clock { Tick }
import ./triggers { Prescale, Trigger }

// A change holds from its own tick until its trigger's next change.
pub data Change { at: Tick, trigger: Trigger, prescale: Prescale }

pub type Plan { pub readonly changes: List<Change> = [] }
  // The changes are in order of time, and no trigger has two in one tick.
  claim every later in 0..@changes.size {
    every earlier in 0..later { may_precede(@changes[earlier], @changes[later]) }
  }

spec fn may_precede(a: Change, b: Change) -> Bool {
  a.at < b.at or (a.at == b.at and a.trigger != b.trigger)
}

pub fn Plan.new() -> Plan { Plan {} }

// Rebuilds a plan from saved changes. Unlike `set`, this keeps one that repeats the prescale before
// it, since that would matter again if the trainee put another change between the two.
pub fn Plan.restored(changes: [Change]) -> Plan {
  var plan = Plan()
  for change in changes {
    plan.take_back(change)
    plan.insert(change)
  }

  plan
}

fn Change.is_made_by(self, trigger: Trigger, at: Tick) -> Bool { @trigger == trigger and @at <= at }

// The prescale that's in force in a tick.
pub fn Plan.prescale(self, trigger: Trigger, at: Tick) -> Prescale {
  @latest(trigger, at)?.prescale else trigger.untouched_prescale()
}

fn Plan.latest(self, trigger: Trigger, at: Tick) -> Change? {
  claim if result is some(found) { @changes.has(found) and found.is_made_by(trigger, at) }
  claim every change in @changes {
    if change.is_made_by(trigger, at) { result is some(found) and change.at <= found.at }
  }

  @changes.last_where(change => change.is_made_by(trigger, at))
}

// Whether two plans have the same prescales in every tick before `until`.
pub spec fn agree_before(a: Plan, b: Plan, until: Int) -> Bool {
  every trigger: Trigger {
    every at: Tick {
      if at < until { a.prescale(trigger, at) == b.prescale(trigger, at) }
    }
  }
}

// Makes a change, in place of any other to the same trigger in the same tick. Later changes stay.
pub fn Plan.set(edit self, change: Change) {
  claim @prescale(change.trigger, change.at) == change.prescale
  claim agree_before(self, old self, change.at)
  claim every other: Trigger {
    every at: Tick {
      other == change.trigger or @prescale(other, at) == old @prescale(other, at)
    }
  }

  @take_back(change)
  if @prescale(change.trigger, change.at) != change.prescale { @insert(change) }
}

fn Plan.insert(edit self, change: Change) {
  proved require every other in @changes {
    other.at != change.at or other.trigger != change.trigger
  }

  position = @changes.find_where(other => other.at > change.at) else @changes.size
  @changes.insert(position, change)
}

pub fn Plan.take_back(edit self, change: Change) {
  claim agree_before(self, old self, change.at)

  @changes.retain(other => other.at != change.at or other.trigger != change.trigger)
}
