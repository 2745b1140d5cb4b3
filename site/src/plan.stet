// The trainee's choices: which prescales she changed, and when.
import ./clock { Tick, night_ticks }
import ./triggers { Prescale, Trigger }

// A change holds from its own tick until its trigger's next change.
pub data Change { at: Tick, trigger: Trigger, prescale: Prescale }

pub type Plan { pub readonly changes: List<Change> = [] }
  claim are_in_order(@changes)

// Whether changes are in order of time, and no trigger has two in one tick.
pub spec fn are_in_order(changes: [Change]) -> Bool {
  every later in 0..changes.size {
    every earlier in 0..later { may_precede(changes[earlier], changes[later]) }
  }
}

spec fn may_precede(a: Change, b: Change) -> Bool {
  a.at < b.at or (a.at == b.at and a.trigger != b.trigger)
}

pub spec fn clash(a: Change, b: Change) -> Bool { a.at == b.at and a.trigger == b.trigger }

pub fn Plan.new() -> Plan {
  claim result.changes.is_empty()

  Plan {}
}

// Rebuilds a plan from saved changes. Unlike `set`, this keeps one that repeats the prescale before
// it, since that would matter again if the trainee put another change between the two.
pub fn Plan.restored(changes: [Change]) -> Plan {
  // Every plan's changes are in order, so every plan comes back just as it was.
  claim if are_in_order(changes) { result.changes == changes }
  claim terminates

  var plan = Plan()
  for i, change in changes {
    invariant if are_in_order(changes) { plan.changes == changes[..i] }

    plan.take_back(change)
    plan.insert(change)
  }

  plan
}

fn Change.is_made_by(self, trigger: Trigger, at: Tick) -> Bool { @trigger == trigger and @at <= at }

// Whether a tick is the change's own, or comes after it and before its trigger's next in a plan.
spec fn reaches(change: Change, at: Tick, plan: Plan) -> Bool {
  change.at <= at and every other in plan.changes {
    not (other.trigger == change.trigger and change.at < other.at <= at)
  }
}

// The prescale that's in force in a tick.
pub fn Plan.prescale(self, trigger: Trigger, at: Tick) -> Prescale {
  claim every change in @changes {
    if change.trigger == trigger and reaches(change, at, self) { result == change.prescale }
  }

  claim if every change in @changes { change.trigger != trigger or change.at > at } {
    result == trigger.untouched_prescale()
  }

  @latest(trigger, at)?.prescale else trigger.untouched_prescale()
}

fn Plan.latest(self, trigger: Trigger, at: Tick) -> Change? {
  claim if result is some(found) { @changes.has(found) and found.is_made_by(trigger, at) }
  claim every change in @changes {
    if change.is_made_by(trigger, at) { result is some(found) and change.at <= found.at }
  }

  @changes.last_where(change => change.is_made_by(trigger, at))
}

// The plan with just the changes up to and at a moment, so that its prescales then hold until
// 06:00.
pub fn Plan.held_from(self, moment: Tick) -> Plan {
  claim every trigger: Trigger {
    every at: Tick {
      result.prescale(trigger, at) == @prescale(trigger, min(at, moment))
    }
  }

  Plan { changes: @changes[..@count_by(moment)] }
}

fn Plan.count_by(self, moment: Tick) -> Size {
  claim result <= @changes.size
  claim every i, change in @changes { (i < result) == (change.at <= moment) }

  @changes.find_where(change => change.at > moment) else @changes.size
}

// The tick of the first change after a moment, or the end of the night if there's none.
pub fn Plan.next_change(self, moment: Tick) -> Tick {
  claim agree_before(self, @held_from(moment), result)

  @changes.get(@count_by(moment))?.at else night_ticks
}

// Whether two plans have the same prescales in every tick before `until`.
pub spec fn agree_before(a: Plan, b: Plan, until: Int) -> Bool {
  every trigger: Trigger {
    every at: Tick {
      if at < until { a.prescale(trigger, at) == b.prescale(trigger, at) }
    }
  }
}

// Whether a change is in force until its trigger's next one, with every other prescale as it was.
pub spec fn holds_until_next(change: Change, was: Plan, now: Plan) -> Bool {
  every trigger: Trigger {
    every at: Tick {
      if trigger == change.trigger and reaches(change, at, was) {
        now.prescale(trigger, at) == change.prescale
      } else {
        now.prescale(trigger, at) == was.prescale(trigger, at)
      }
    }
  }
}

// Whether two plans list the same changes, leaving aside any for one change's trigger and tick.
pub spec fn others_stay(change: Change, was: Plan, now: Plan) -> Bool {
  every other: Change {
    clash(other, change) or now.changes.has(other) == was.changes.has(other)
  }
}

// Whether a plan lists nothing for a change's trigger and tick.
pub spec fn is_gone(change: Change, plan: Plan) -> Bool {
  every other in plan.changes { not clash(other, change) }
}

// Makes a change, in place of any other to the same trigger in the same tick. Later changes stay.
pub fn Plan.set(edit self, change: Change) {
  claim @prescale(change.trigger, change.at) == change.prescale
  claim holds_until_next(change, old self, self)
  claim others_stay(change, old self, self)
  claim agree_before(self, old self, change.at)

  // Choosing what's already in force neither adds a change nor erases one.
  claim if old @prescale(change.trigger, change.at) == change.prescale { self == old self }

  if @prescale(change.trigger, change.at) == change.prescale { return }
  @take_back(change)
  if @prescale(change.trigger, change.at) != change.prescale { @insert(change) }
}

fn Plan.insert(edit self, change: Change) {
  proved require is_gone(change, self)
  claim @changes.has(change) and others_stay(change, old self, self)

  @changes.insert(@count_by(change.at), change)
}

pub fn Plan.take_back(edit self, change: Change) {
  claim is_gone(change, self)
  claim others_stay(change, old self, self)
  claim agree_before(self, old self, change.at)

  @changes.retain(other => other.at != change.at or other.trigger != change.trigger)
}
