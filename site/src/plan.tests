fn plan_of(changes: [Change]) -> Plan {
  var plan = Plan()
  for change in changes { plan.set(change) }
  plan
}

fn jet(at: Tick, prescale: Prescale) -> Change { Change { at, trigger: :jet, prescale } }

test "a change holds from its own tick until the next, in whichever order they were made" {
  plan = plan_of([jet(200, 5), jet(100, 3)])
  expect [99, 100, 199, 200].map(at => Int(plan.prescale(:jet, at))) == [1, 3, 3, 5]
  expect plan.prescale(:soft, 200) == 2 and plan.prescale(:muon, 200) == 1
}

test "second thoughts in the same tick leave one change, or none" {
  expect plan_of([jet(100, 3), jet(100, 5)]).changes == [jet(100, 5)]
  expect plan_of([jet(100, 3), jet(100, 1)]).changes.is_empty()
}

test "choosing the prescale that's already in force isn't a change" {
  expect plan_of([jet(100, 3), jet(150, 3)]).changes == [jet(100, 3)]
}

test "taking a change back leaves the others" {
  muon = Change { at: 200, trigger: :muon, prescale: 2 }
  var plan = plan_of([jet(100, 3), jet(200, 5), muon])
  plan.take_back(jet(200, 5))
  expect plan.changes == [jet(100, 3), muon]
}

test "a restored plan keeps a change that repeats the one before it" {
  plan = plan_of([jet(200, 5), jet(100, 5)])
  expect plan.changes.size == 2 and Plan.restored(plan.changes) == plan
}

test "any plan can be restored from its changes" (changes: List<Change>) {
  expect Plan.restored(plan_of(changes).changes) == plan_of(changes)
}

// With so few ticks, triggers and prescales, random steps often meet.
data Step {
  takes_back: Bool,
  at: Int where 0 <= it < 4,
  is_soft: Bool,
  prescale: Int where 1 <= it <= 3,
}

// In this model a trigger has a cell for each tick, which may hold a change.
fn in_force(cells: [Int?], is_soft: Bool, at: Int) -> Int {
  cells[..at + 1].filter_map(cell => cell).last() else (if is_soft { 2 } else { 1 })
}

test "any run of changes and take-backs agrees with a plain grid" (steps: List<Step>) {
  var plan = Plan()
  var jet_cells: List<Int?> = [none, none, none, none]
  var soft_cells: List<Int?> = [none, none, none, none]
  for step in steps {
    trigger: Trigger = if step.is_soft { :soft } else { :jet }
    change = Change { at: step.at, trigger, prescale: step.prescale }
    if step.takes_back { plan.take_back(change) } else { plan.set(change) }

    edit cells = if step.is_soft { soft_cells } else { jet_cells }
    if step.takes_back or cells[step.at] != Int(step.prescale) { cells[step.at] = none }
    if not step.takes_back and in_force(cells, step.is_soft, step.at) != step.prescale {
      cells[step.at] = Int(step.prescale)
    }

    expect plan.changes.size == (jet_cells + soft_cells).count(cell => cell is not none)
    for at in 0..4 {
      expect plan.prescale(:jet, at) == in_force(jet_cells, false, at)
      expect plan.prescale(:soft, at) == in_force(soft_cells, true, at)
    }
  }
}
