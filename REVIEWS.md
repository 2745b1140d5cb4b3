# Reviews

## 2027-01-08, second review, at d0c57bd

This one looked where the review below didn't: touch gestures, the browser's history, and the links between the page's parts. It found two more bugs, both seen in the released build in Chromium. Touch was emulated, and no real phone was tried. No figure was found to be wrong. The code hasn't changed since the review below, so its two bugs are still open.

### Bugs

**1. On a phone, scrolling the page can end the shift and reveal the night.**

- **Input:** open a fresh Night 1 on a touch screen of 390 by 844, and choose Soft 5. To scroll down to the other triggers, put a finger just under the "06:00" of the time axis, at (352, 488), and swipe straight up by 250 px.
- **Right answer:** the page scrolls, and the clock stays at 22:00, as it does when the same swipe begins on a trace. She hasn't asked to move, and the spec shows the rare events only "afterward". The project has already mended one stray way to end the shift, a click on a trace's scale.
- **What it did:** the page scrolled, the clock went to 06:00, and all forty rare events were revealed. A reload kept it so. Only Start over hides them again, and that erases her changes. Swipes that began from x = 349 to 362, or up to 18 px above or below that line, did the same. One that begins elsewhere along the slider loses her place: x = 187 gave 02:00, and x = 300 gave 04:47. The slider crosses the middle of the first screen.
- **Also:** on that phone, a double tap on "Erase and start over" leaves the fresh night at 03:48, where the second tap met the slider. With a mouse it stays at 22:00.

**2. The keys stop working once she has chosen a night.** This one is minor.

- **Input:** pick Night 2 from the Night menu, and then press K, L or ?.
- **Right answer:** K plays, L moves ten minutes and ? opens the guide, as How it works says, with no exception. Choosing a night and pressing K is the natural way to begin.
- **What it did:** nothing. The clock stayed paused at 22:00:00. After a click on the page's title, K worked.

### For the owner to decide

- **Should a time in the Logbook or Your changes bring the desk into view,** as a row of the debrief does? After the reveal, at 1280 by 720, a click on 23:57:00 moves the playhead while the clock is about 1,700 px above the window.
- **Should a rare event's story close when she goes elsewhere?** Click the diamond at 03:01:38 in the ticket's case 5, and then the Logbook's alarm at 23:57. The clock says 23:57, but the banner still tells of 03:01:38, and hides the alarm's advice.
- **Should a phone show the forecasts near the prescales?** At 390 px wide the goals are about 1,450 px below Soft's buttons, so each try means scrolling down and back.
- **Does a touch screen of 1280 by 720 count as the laptop?** There the desk ends at 754 px, which cuts off the rows of diamonds and the totals, and "15 min/s" pokes out of its panel. With a mouse it fits.
- **Should halo be called halo?** On an untouched Night 1 at 04:10, during the beam halo, the display says "Noise" and the buffer holds "9 noise". How it works names noise and halo as two things.
- **Is high-contrast mode wanted?** With forced colors, the playhead's line, the buffer's slots and the bars of the goals and the load vanish, and the diamonds become overlapping boxes.

### What was tried, and held

- **All 480 diamonds,** on twelve nights with ten random changes each. The clock, the story, the event display and the buffer agreed with each diamond and with one another.
- **Leaving and coming back:** Back, with and without the browser's page cache, after another tab had started the night over; a frozen tab; and quitting the browser during playback. No change was lost, and no reveal came back.
- **Storage, while the page was open:** filled and then freed, damaged, and cleared from another tab.
- **Doing something twice:** double clicks and double taps on twelve controls, quick rewinds, and Enter held on Take back. Only the tap in bug 1 went wrong.
- **The debrief's tables:** a click in every column, odd text in the search, and widths from 360 to 1,024 px, at which none scrolled sideways. A jump from a row showed its story on seven phone and tablet sizes, two of them on their sides.
- **Smoothness:** 49 to 61 frames a second, even while thirty worths filled in. With the processor slowed four times and no GPU, it was 19 before the reveal, and 5 while those worths filled in. Five rounds of playing and visiting every night added under 1 MB.

## 2027-01-08, at 79b38f7

Two bugs, both seen in the built page in Chromium. No figure was found to be wrong.

### Bugs

**1. A window that's playing can silently undo a change made in another.** It's rare, but it loses her work.

- **Input:** open the page in two windows of one browser, both in view. In the first, pause Night 1 at 22:00. In the second, choose Night 2, turn off Pause at alarms, and play at 1 min/s. In the first, keep choosing among Soft 3, 5 and 10, about once every 0.7 seconds, and check the lit button after each press.
- **Right answer:** every choice stays. README.md says that each thing you do is saved, and "that a second tab loses none of it". The second window changes no prescale, and isn't even on that night.
- **What it did:** 3 of 1,086 presses were undone, one in each of three runs. In one of those runs both windows were on Night 1. In the run that logged it, she went from Soft 10 to Soft 3. The 3 lit up, and 82 ms later the 10 was lit again. Two seconds on, Your changes and the save both said 10, and there was no message. With the second window paused, none of 219 presses was undone, though that's too few to rule it out.

**2. On a small phone, the playback buttons run off the screen.** This one is minor.

- **Input:** open the page 320 px wide, with a touch screen. A mouse at that width doesn't show it.
- **Right answer:** the desk fits a phone, as the ticket asks. The project's own tests count 320 px as one.
- **What it did:** the page is 349 px wide, and scrolls sideways. Only a sliver of "Run to the end of the shift" shows, and "15 min/s" is cut off. It also overflows at 344 px, and fits at 360.

### For the owner to decide

- **Should Your changes say how many there are?** With twelve changes and hidden scrollbars, it shows exactly eight whole rows, and nothing says that there are four more. It's the fault that the ticket mended in the debrief. The hidden ones are the latest, and this list is the only place with Take back.
- **Should a forecast count the changes that are still ahead?** This is README.md's open question. With case 5's changes, rewound to 02:00, all three goals are on course, which counts on the changes at 02:18 and 03:02. The goals' heading says so, and that's what Play leads to, so I'd keep it.

### What was tried, and held

- **All twelve nights, against a separate model** that took only the mishaps' and rare events' times from the page. Each had twelve changes: on the first and last ticks, and within a tick of rare events, all-clears and the ten-minute lookback. The totals, goals, shares, forecasts, forty fates, mishaps' dead time, what was left on and every worth matched.
- **Doing something twice:** double clicks on Take back, Play, Start over and a rare event's row.
- **Keys** behind each dialog, in the search box, and with the focus on the slider, the switch or a disabled button.
- **The debrief's tables:** switching nights from the last page of worths, and with a filter on that matches nothing.
- **Storage:** blocked altogether, where the shift goes on with a warning, and a save cut short, which starts afresh and keeps the old text.
- **500 changes:** a forecast answered in 0.3 seconds, and the worths filled in over 31.
- **Eleven window sizes,** from 320 to 1,920 px wide.
