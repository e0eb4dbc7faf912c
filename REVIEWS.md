# Reviews

## 2027-01-09, of 4d52b6b

Arcs are given as centimeters across/up.

### What I tried

I played the built page in Chromium, by mouse, keys and touch, at sizes from 320×568 to 1920×950. That took in a whole climb, practice, the drops, held keys, keys in dialogs, double clicks on dialogs' buttons, two windows moving at once, a hidden tab, Back, and storage that was full, blocked or spoiled. In 857 random steps across two windows, the page always came to agree with the save, and no water or throw came back without a Start over.

I also compared the referee with the film on 24,000 random throws. No water spilled, the bottle's center never entered the furniture, and every landing on a higher shelf that counted showed as one.

### Bug

**1. Escape doesn't call off a wind-up after a click on the toolbar, and the throw counts.**

- **Input:** In a new climb, click Sound, and move the pointer over the kitchen without clicking. Hold Space for a second, press Escape, and let go of Space. Clicking Steady hand to turn it off, or Practice to go in and out, does the same.
- **Right answer:** No throw, and "0 throws". Help gives Escape as "Stop the sips, a wind-up or a replay", and without that click it does stop it.
- **What it did:** The button's tooltip appeared during the wind-up, and Escape only hid that. The bottle was thrown, and the page showed "1 throw", also after a reload. Likewise, after a click on Sound and then R, it takes two Escapes to end the replay.

### For the owner to decide

None of these breaks a stated rule, but each could hurt a player.

1. **Should a drop that's just been passed stop the sips?** In a climb, press 1, and then press 6 a moment late, when 5 sips show. It's ignored, as README.md says, and the bottle goes down to 1 sip, with no refill.
2. **Should leaving the page stop the sips?** Press 1, and go to another tab while 7 sips show. That tab shows 7 and stays there, but on returning, the first drinks down to 1. So it does after going to another page and pressing Back.
3. **Should a good arc with a bad flick be called "Off target"?** From the step stool with 4 sips, 93/65 is green, and flicks 62 to 75 land it. Flick 30 gives "Off target. Bring the arc down from well above the middle of a shelf.", as do 33 other flicks, so the player is told to move an arc that's right. About one in 18 random throws with a green arc was told that or "Mind the lamp!".
4. **Should a tab whose save failed be able to save again?** With storage full, land on the step stool. Free some room, and in a second tab do nothing but click Sound. The first tab's moves are then never saved, and a reload puts it back on the floor. README.md names this. The notice that a save has failed also covers about half of the throw button, at 390×844 and on a laptop, and once it's dismissed, later failures don't bring it back.
5. **Should one bad value cost the best scores?** A save with 9 sips and a best of 6 opens on a new climb with no best, and the page says nothing. README.md names this. I could only get there by editing the save.

## 2027-01-09, a second look, of 293e8e6

The code is the same as above, so that review's bug and questions still stand.

### What I tried

I played the built page in Chromium with dark mode, high contrast, reduced motion and a processor slowed six times, and in windows as short as a phone's browser leaves. I also tried two fingers at once, turning the phone in a wind-up, keys while a slider has the focus, French and Russian keys, taps beside dialogs, and whatever can appear under a finger.

The first review looked for false landings, so I looked for good ones that are refused. I threw 3,600 random arcs with every flick, in a scratch build of the physics. No bottle that had made its full turn and come to rest on its base on a higher shelf was refused. Only one of those 363,600 throws ran out of its four seconds while upright on a higher shelf.

### Bugs

**1. One tap on the replay of a winning throw starts a new climb.**

- **Input:** By touch at 390×844, win a climb, and tap Replay. While it plays, or is paused by its slider, tap once near the bottom of the kitchen, at 195 pixels across and 482 down. No button shows there. At 844×390, a tap at 278 and 346 does the same.
- **Right answer:** The replay ends and the result comes back, with "Shelf 8 of 8" and "8 throws". That's what a tap higher up does, and a mouse click in that part of the kitchen on a laptop. The player pressed neither Climb again nor Start over.
- **What it did:** The page went straight to "Shelf 0 of 8" and "0 throws", and saved that. The result and the winning throw's replay were gone for good. The best score was kept. The place is where Climb again shows once the replay has ended, which is nearly the kitchen's whole width.

**2. In high contrast, the flick's meter has no marks, no star and no bar.**

- **Input:** Turn on forced colors, as a Windows contrast theme does. I used Chromium's emulation, light and dark. From the floor with 8 sips and a remembered landing of 33/40 with flick 62, miss with flick 40.
- **Right answer:** A mark at 40 and a star at 62. README.md says that "A miss leaves a mark on the meter", and both it and Help say that a star marks the flick that landed.
- **What it did:** Only the needle shows, on a blank background. The words "62 landed" remain, but nothing shows where that is, or which flicks have missed.

### For the owner to decide

1. **Should reduced motion keep the bottle in view?** With it on, the view stays as it is for aiming. At 390×844, practice 93/65 with flick 68 from the step stool with 4 sips. It lands on the table, but at the replay's end the bottle stands off the screen. Pick 8 sips and replay, and the touchdown is off the screen too.
2. **Should an amber arc hide that a landing wasn't saved?** With storage full, practice 40/24 with flick 93 from the floor with 8 sips. The page says "Landed on the step stool! The arc is too flat. Move it higher." and offers My arc, but nothing was saved, and nothing says so. README.md promises both that the message tells of this and that amber's warning replaces any other advice.
3. **Should the page say "Flick harder" at flick 100?** From the chair with 3 sips, 63/64 is green, and flicks 30 to 45 land it. Flick 100 gives "59° short of upright. Flick harder, or raise the arc." About one green arc in ten gets that advice at 100.
4. **Should Climb again show without scrolling on a small phone?** At 375×553 and 360×560, the result cuts that button off above the middle of its words, and has to be scrolled.
