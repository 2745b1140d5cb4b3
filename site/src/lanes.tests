import test_tabs { css, open_tab }
import ./model
import ./night { Night }
import ./screen { trace_of }

with test_tabs

test "each lane has the faint trace of the whole untouched night" {
  set_time_limit(2m)
  tab = open_tab("/")
  entries = model.run(Night(1), [], 288_000)
  for lane in model.lanes {
    expect trace_of(tab, lane, "untouched") == model.trace(entries, lane)
  }

  beam = trace_of(tab, "beam", "untouched")
  expect beam[0] == "1,100.0" and beam[260] == "261,50.0"
}
