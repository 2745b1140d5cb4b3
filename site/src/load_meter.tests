import test_tabs { css, open_tab }
import ./screen { go_to_minute, style_number, text_of }

with test_tabs

test "the load meter answers each change at once" {
  tab = open_tab("/")
  expect tab.texts(css("#load p")) == ["148 of 100/min", "Overloaded. Raise a prescale."]
  expect style_number(tab, "#load .tint-soft") == 30.0
  expect style_number(tab, "#load .limit") == 62.5
  tab.click("Soft: keep 1 in 3")
  tab.click("Jet: keep 1 in 3")
  expect tab.texts(css("#load p")) == ["96 of 100/min", "Near the limit. Bursts will be lost."]
  tab.click("Soft: keep 1 in 10")
  expect tab.texts(css("#load p")) == ["74 of 100/min", "The readout is keeping up."]
  tab.click("Jet: keep 1 in 50")
  expect tab.texts(css("#load p")) == ["57 of 100/min", "Room to spare for more events."]
}

test "the load meter takes in the fading beam, the noise and the lost link" {
  tab = open_tab("/")
  go_to_minute(tab, 140)
  expect text_of(tab, "#load .figure") == "336 of 100/min"  // That's 65% of 148, and 240 of noise.
  go_to_minute(tab, 260)
  expect text_of(tab, "#load .figure") == "74 of 40/min"
}
