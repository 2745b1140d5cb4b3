fn plan_of(changes: [Change]) -> Plan {
  var plan = Plan()
  for change in changes { plan.set(change) }
  plan
}

fn jet(at: Tick, prescale: Prescale) -> Change { Change { at, trigger: :jet, prescale } }

test "a change holds from its own tick until the next, in whichever order they were made" {
  plan = plan_of([jet(200, 5), jet(100, 3)])
  expect [99, 100, 199, 200].map(at => Int(plan.prescale(:jet, at))) == [1, 3, 3, 5]
  expect plan.prescale(:soft, 200) == 2 and plan.prescale(:muon, 200) == 1
}

test "second thoughts in the same tick leave one change, or none" {
  expect plan_of([jet(100, 3), jet(100, 5)]).changes == [jet(100, 5)]
  expect plan_of([jet(100, 3), jet(100, 1)]).changes.is_empty()
}

test "choosing the prescale that's already in force isn't a change" {
  expect plan_of([jet(100, 3), jet(150, 3)]).changes == [jet(100, 3)]
}

test "taking a change back leaves the others" {
  muon = Change { at: 200, trigger: :muon, prescale: 2 }
  var plan = plan_of([jet(100, 3), jet(200, 5), muon])
  plan.take_back(jet(200, 5))
  expect plan.changes == [jet(100, 3), muon]
}

test "a restored plan keeps a change that repeats the one before it" {
  plan = plan_of([jet(200, 5), jet(100, 5)])
  expect plan.changes.size == 2 and Plan.restored(plan.changes) == plan
}

test "any plan can be restored from its changes" (changes: List<Change>) {
  expect Plan.restored(plan_of(changes).changes) == plan_of(changes)
}
