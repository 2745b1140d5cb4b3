// A save from when the page kept everything under one key.
import test_tabs { css, open_tab }
import ./cases
import ./screen { old_save_of, open_saved, start_over, text_of }

with test_tabs

test "an old save takes new work, and nothing that she has erased comes back from it" {
  tab = open_saved(old_save_of(2, cases.forgetful, 600, true))
  old_text = tab.stored(:local, "shifts")
  tab.click("Take back the Soft change at 22:00:00")
  tab.reload()
  expect text_of(tab, "#clock") == "22:01:00" and tab.count(css(".mark, .flag")) == 41
  start_over(tab)
  tab.reload()
  expect text_of(tab, "#clock") == "22:00:00" and tab.count(css(".mark, .flag")) == 0
  expect tab.value("Night") == "2" and tab.stored(:local, "shifts") == old_text
}

test "an old save that makes no sense gives a fresh night" {
  tab = open_tab("/")
  tab.store(:local, "shifts", each("nonsense", `{"last_night": 99}`))
  tab.reload()
  expect tab.value("Night") == "1" and text_of(tab, "#clock") == "22:00:00"
}
