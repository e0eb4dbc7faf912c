# Reviews

## 2027-01-09, of 4d52b6b

Arcs are given as centimeters across/up.

### What I tried

I played the built page in Chromium, by mouse, keys and touch, at sizes from 320×568 to 1920×950. That took in a whole climb, practice, the drops, held keys, keys in dialogs, double clicks on dialogs' buttons, two windows moving at once, a hidden tab, Back, and storage that was full, blocked or spoiled. In 857 random steps across two windows, the page always came to agree with the save, and no water or throw came back without a Start over.

I also compared the referee with the film on 24,000 random throws. No water spilled, the bottle's center never entered the furniture, and every landing on a higher shelf that counted showed as one.

### Bug

**1. Escape doesn't call off a wind-up after a click on the toolbar, and the throw counts.**

- **Input:** In a new climb, click Sound, and move the pointer over the kitchen without clicking. Hold Space for a second, press Escape, and let go of Space. Clicking Steady hand to turn it off, or Practice to go in and out, does the same.
- **Right answer:** No throw, and "0 throws". Help gives Escape as "Stop the sips, a wind-up or a replay", and without that click it does stop it.
- **What it did:** The button's tooltip appeared during the wind-up, and Escape only hid that. The bottle was thrown, and the page showed "1 throw", also after a reload. Likewise, after a click on Sound and then R, it takes two Escapes to end the replay.

### For the owner to decide

None of these breaks a stated rule, but each could hurt a player.

1. **Should a drop that's just been passed stop the sips?** In a climb, press 1, and then press 6 a moment late, when 5 sips show. It's ignored, as README.md says, and the bottle goes down to 1 sip, with no refill.
2. **Should leaving the page stop the sips?** Press 1, and go to another tab while 7 sips show. That tab shows 7 and stays there, but on returning, the first drinks down to 1. So it does after going to another page and pressing Back.
3. **Should a good arc with a bad flick be called "Off target"?** From the step stool with 4 sips, 93/65 is green, and flicks 62 to 75 land it. Flick 30 gives "Off target. Bring the arc down from well above the middle of a shelf.", as do 33 other flicks, so the player is told to move an arc that's right. About one in 18 random throws with a green arc was told that or "Mind the lamp!".
4. **Should a tab whose save failed be able to save again?** With storage full, land on the step stool. Free some room, and in a second tab do nothing but click Sound. The first tab's moves are then never saved, and a reload puts it back on the floor. README.md names this. The notice that a save has failed also covers about half of the throw button, at 390×844 and on a laptop, and once it's dismissed, later failures don't bring it back.
5. **Should one bad value cost the best scores?** A save with 9 sips and a best of 6 opens on a new climb with no best, and the page says nothing. README.md names this. I could only get there by editing the save.
