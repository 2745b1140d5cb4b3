import test_tabs { css, open_tab }
import ./model
import ./night { Night }
import ./plan { Change }
import ./screen { go_to_minute, text_of }

with test_tabs

test "the totals count each event once, even after a rewind" {
  tab = open_tab("/")
  expect tab.texts(css("#ledger dd b")) == ["0", "0", "0", "0"]
  tab.click("Soft: keep 1 in 5")
  go_to_minute(tab, 70)
  tab.click("Rewind 10 minutes")

  mine = model.run(Night(1), [Change { at: 0, trigger: :soft, prescale: 5 }], 36_000)
  untouched = model.run(Night(1), [], 36_000)
  expect text_of(tab, "#ledger .figure") == mine.count(it => it.crossing != :empty).with_commas()
  for fate in Fate.all {
    row = "#ledger .tint-{fate.name} dd"
    expect text_of(tab, "{row} b") == mine.count(it => it.fate == fate).with_commas()
    expect text_of(tab, "{row} small")
      == "untouched {untouched.count(it => it.fate == fate).with_commas()}"
  }
}
