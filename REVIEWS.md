# Reviews

## 2027-01-08, at 79b38f7

Two bugs, both seen in the built page in Chromium. No figure was found to be wrong.

### Bugs

**1. A window that's playing can silently undo a change made in another.** It's rare, but it loses her work.

- **Input:** open the page in two windows of one browser, both in view. In the first, pause Night 1 at 22:00. In the second, choose Night 2, turn off Pause at alarms, and play at 1 min/s. In the first, keep choosing among Soft 3, 5 and 10, about once every 0.7 seconds, and check the lit button after each press.
- **Right answer:** every choice stays. README.md says that each thing you do is saved, and "that a second tab loses none of it". The second window changes no prescale, and isn't even on that night.
- **What it did:** 3 of 1,086 presses were undone, one in each of three runs. In one of those runs both windows were on Night 1. In the run that logged it, she went from Soft 10 to Soft 3. The 3 lit up, and 82 ms later the 10 was lit again. Two seconds on, Your changes and the save both said 10, and there was no message. With the second window paused, none of 219 presses was undone, though that's too few to rule it out.

**2. On a small phone, the playback buttons run off the screen.** This one is minor.

- **Input:** open the page 320 px wide, with a touch screen. A mouse at that width doesn't show it.
- **Right answer:** the desk fits a phone, as the ticket asks. The project's own tests count 320 px as one.
- **What it did:** the page is 349 px wide, and scrolls sideways. Only a sliver of "Run to the end of the shift" shows, and "15 min/s" is cut off. It also overflows at 344 px, and fits at 360.

### For the owner to decide

- **Should Your changes say how many there are?** With twelve changes and hidden scrollbars, it shows exactly eight whole rows, and nothing says that there are four more. It's the fault that the ticket mended in the debrief. The hidden ones are the latest, and this list is the only place with Take back.
- **Should a forecast count the changes that are still ahead?** This is README.md's open question. With case 5's changes, rewound to 02:00, all three goals are on course, which counts on the changes at 02:18 and 03:02. The goals' heading says so, and that's what Play leads to, so I'd keep it.

### What was tried, and held

- **All twelve nights, against a separate model** that took only the mishaps' and rare events' times from the page. Each had twelve changes: on the first and last ticks, and within a tick of rare events, all-clears and the ten-minute lookback. The totals, goals, shares, forecasts, forty fates, mishaps' dead time, what was left on and every worth matched.
- **Doing something twice:** double clicks on Take back, Play, Start over and a rare event's row.
- **Keys** behind each dialog, in the search box, and with the focus on the slider, the switch or a disabled button.
- **The debrief's tables:** switching nights from the last page of worths, and with a filter on that matches nothing.
- **Storage:** blocked altogether, where the shift goes on with a warning, and a save cut short, which starts afresh and keeps the old text.
- **500 changes:** a forecast answered in 0.3 seconds, and the worths filled in over 31.
- **Eleven window sizes,** from 320 to 1,920 px wide.
