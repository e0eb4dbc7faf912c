# Flip the Bottle Upstairs

This is a game in a web page. You flip a partly filled bottle from a kitchen floor, shelf by shelf, to the top of the refrigerator, in as few throws as you can.

It shows why a tossed bottle can land upright. The water is simulated as up to 80 drops, which climb the walls, slow the spin and then soak up the bounce. Nothing else slows the spin in the air. Each throw plays in slow motion, with a chart of the spin and the water's spread.

## Start it and play

The game is written in Stet, whose pages are experimental, and has only been tried in Chromium. Run this, and open the address that it prints:

    stet run --watch

On your first visit, this throw lands:

1. Click **Steady hand**, and leave the arc as it is.
2. Set the **Flick** slider to 62. Once you've clicked it, the arrow keys move it by one.
3. Click **Throw**. After the slow motion, the page says "Landed on the step stool!" and "Now aim for the chair."

From there, these are the controls:

- **Drag** in the kitchen, or use the arrow keys, to move the top of the arc. Aim for a green one. A dashed line shows the limit of your reach.
- **Hold** the big button or Space to build the flick, and let go to throw. **Steady hand** replaces that timing with the slider. A miss leaves a mark on the meter.
- **Take a sip** (S) to lighten the bottle, which then flies further and needs a different flick. **A drop** (1 to 8) sips down to its level. A climb has no refills.
- **Replay** (R) shows the last throw again, with the water that it had then, and its slider stops at any moment.
- **Practice** (P) lets you throw without it counting, and **My arc** (M) brings back an arc that has landed.
- **Escape** stops the sips, a wind-up or a replay.

Outside a dialog, Space flicks wherever the focus is, so use Enter to press another button.

## What is proved, and what is only tested

    stet prove
    stet test --scripts

The proofs cover what the game does with each command and as time passes, and how a move changes the save. They rest on Stet's experimental model of pages, and say nothing about crashes. Apart from the first, they also say nothing of someone who edits or clears the browser's storage.

| This is proved | This is only tested |
|-|-|
| Water is a whole number of sips, from 0 to 8, even in a save that's been edited. | |
| In a climb, the water changes only when the player drinks, and then falls by one sip. A sip is taken only while aiming below the top, once the last has gone down, and it's always taken then if there's water. | A sip goes down within a second. |
| A drop that's unavailable changes nothing. Pressing a drop never leaves the game heading for a different one, and in a climb, one at or above the level neither adds water nor takes any. The game stops heading for a level once the water gets there. | A drop does bring the water to its level. |
| Heading for a level, or stopping, changes nothing that a throw depends on. | Each sip on the way is the same as Take a sip, and so gives the same throws. |
| A drop, a wind-up, a throw, a replay and practice stop the sips as [Stopping](#stopping) says. After that, time spent aiming neither takes a sip nor starts them again. | Escape, a dialog, a reload and another tab's move stop them too. |
| The bottle holds ten drops of simulated water for each sip, at every moment of a throw. Between throws it has at most one sip more, which is being drunk. | The water stays inside the plastic. |
| A landing counts if, and only if, the bottle turned 360° before it touched anything, and ended with 0.4 seconds of rest on its base. The angle that's judged is the one that's replayed. A throw gets four simulated seconds, unless it has been still for those 0.4. | The game tells rightly whether the bottle is touching, still and on its base. |
| A climb's score rises by one as the bottle leaves the hand, and at no other time. A throw begins only on Throw, or when the finger or key that began a wind-up lets go, and never at the top. Its arc and flick are then fixed. | A throw that has begun does leave the hand. |
| The command to stop ends any wind-up or replay, and letting go afterward throws nothing. | One Escape gives that command, wherever the focus is. |
| A landing on a higher shelf moves the climb there, and a miss leaves it at the last shelf reached. The shelf that's cheered for is the one reached, and a flight or a replay plays the throw that was judged. | The bottle starts from the player's shelf, and is put back there after a miss. |
| A throw and its verdict depend on the shelf, the water, the arc and the flick alone. So practice, the arc's color and the screen's size make no difference. | Particular throws, such as the one above, land where they always have. |
| No move adds water, loses height or takes back a throw. A new climb begins only after a confirmed Start over or a win, and changes neither the settings, the bests nor the open shelves. | The page never goes back to an earlier moment of the climb. |
| A sip or a throw changes the save if, and only if, it starts from the climb that's saved. A move leaves the settings alone, and a setting leaves all else alone. | The other tabs follow. |
| A climb that reaches the top takes the best score if it's the first or beats it, and no other move or setting changes that score. | |
| The same holds for the timed best, among the climbs in which every throw was let go from a wind-up. Any other throw rules its climb out for good. | Steady hand never winds up, and old saves count as the rules below say. |
| In practice, no move is saved and no new climb begins, so nothing there changes the climb, the bests or the open shelves. A practice never turns into a climb. | Leaving brings back the climb, with its arc, marks and replay. |
| Practice is never on the refrigerator. The save records the highest shelf that a climb has reached, and never lowers it. | The shelves that can be picked are just those up to that one. |
| Each time that a landing is added, the one that's kept got highest, and of those is the latest. Those for other shelves and water are left alone. | Each landing is added and offered, a spoiled one is dropped alone, and none shows before its flight ends. |
| A throw on a green arc is never judged "Off target". | The right arcs are green, and such a throw gets the right message and mark instead. |
| No sound starts while the game is muted. | Muting cuts off a sound that has started, and each sound comes when it's due. |

Everything else is only tested, including three jobs that every row relies on:

- Each key, button and press gives the right command, and the page gives none by itself.
- A change reaches the browser's storage, nothing else overwrites it, and a reload or another tab reads it back whole.
- The screen shows what the game holds.

The tests also show that angular momentum is kept, that water slows the spin and deadens a bounce, and that any amount of water can get from each shelf to the next. test/contrast.mjs checks that the meter, the chart's key and the stairs show with forced colors. test/audio.mjs checks that suspended audio comes back with the next sip or throw, unless the game is muted. No test hears what comes out of the browser.

## The rules and limits

These add to SPEC.md and to the table above.

### Throws

- Each shelf has one spot to throw from, and throws go to the right.
- The turn is measured from the release, when the bottle leans back by 43°. So one that comes down a little short of upright has still turned 360°.
- A landing on any higher shelf counts, so a light bottle can skip some. One on the same shelf or a lower one is a miss, and so is a bottle that hasn't settled in its four seconds.
- The bottle can hit the shelves, the lamp and the far wall. It passes in front of everything else, including the cat.
- How a throw began decides whether it's timed. So turning on Steady hand without throwing doesn't rule a climb out of the timed best, and nor does using it in practice.
- The result and Help show both bests. After a win, Start over doesn't ask. On the smallest phones, the result has to be scrolled to reach Climb again.

### Green and amber

An arc that comes down on a higher shelf is green if it meets all three of these conditions:

- It peaks at least 22 cm above that shelf.
- It comes down at least 2 cm past the near edge.
- The room left before the far edge is at least a fifth of how far across it peaks.

Otherwise it's amber, and ends in a warning triangle. It can still be thrown, and a landing counts.

The color is a guide. At most 10% of green arcs may be ones that no flick lands, and at least 80% of the arcs that five or more flicks land must be green. On 3,000 random arcs that come down on a higher shelf, those figures were 5.2% and 89.0%. A test in forecast.tests holds both limits on 100 such arcs.

### The message

The headline is the first of these that applies:

1. It's "Keep holding" after a wind-up that was let go too soon, while Steady hand is off.
2. It tells what came of the last throw. That goes once another shelf is picked in practice, or after a miss on an amber arc, once the arc is no longer amber.
3. It's "Flip it onto" the shelf on which a green or amber arc comes down, or the next shelf for any other arc.

The advice under it is chosen in the same way:

1. While the arc is amber, it says which way to move the arc. The marks of misses then point to no other flick.
2. After a landing that couldn't be saved, it says so.
3. After a landing in practice, it says where the bottle is.
4. Otherwise it goes with the headline.

Following the advice may not land the bottle, and "Flick harder, or raise the arc" can be said at flick 100. Wherever a throw on a green arc came down, it gets the message and the mark that it would get on top of the shelf, unless it hit the lamp.

### The drops

- A drop below the level shown takes the sips down to it, one after another. The first begins at once, or as soon as a sip that's going down has gone. The drop is ringed until its level shows, and you can aim meanwhile, or choose another.
- In practice, a drop above the level picks that bottle at once. In a climb, it's available only while there are sips to stop. With nothing under way, the drop for the level shown changes nothing.
- Every drop is unavailable from a wind-up's start to the flight's end, in a replay and after a win. It and its key then do nothing, and aren't kept for later.

### Stopping

- One Escape stops the sips, a wind-up or a replay, even if it also hides a tooltip, and so does opening a dialog. Escape with Ctrl, Alt or Meta does nothing.
- Clicking Steady hand or leaving the window stops a wind-up or a replay. Another tab's turning on Steady hand stops a wind-up.
- The sips are also stopped by the drop for the level shown, a higher one in a climb, a wind-up, a throw, a replay, going in or out of practice, any pick in practice, another tab's move that this one follows, and a reload. They stop at the level shown, though the sip that's been counted still goes down.
- Nothing else stops the sips, such as changing a setting or leaving the page. They wait with the rest of the game, and go on when the player returns, from another tab or by Back.

### Presses and the view

- A tap or a click on a replay only ends it, and one during the opening look at the kitchen only cuts that short. Climb again takes only a press that began on it.
- A press in the kitchen or on Climb again does nothing if it comes within half a second and 40 pixels of a click outside the kitchen, on a replay, or anywhere once the climb is at the top. So a double click on something that vanishes neither aims nor starts a new climb.
- The view widens just enough to show every green or amber arc, clear of the message and the controls. With reduced motion it doesn't follow the bottle, which can leave it.
- A drag brings the view to rest at once, and holds it there until the drag ends, even after a sip. A throw, a replay, a change of shelf, or going in or out of practice ends the drag.

### Practice

- Practice belongs to one tab. You can go in or out except from a wind-up's start to the flight's end, when nothing can be picked either. It begins with the climb's shelf, water, arc and flick, or after a win, with those of a new climb.
- You can pick 0 to 8 sips, and any open shelf, which is one that a climb has reached or passed. An arc that the bottle can't reach is pulled in, as a drag would be.
- After every throw the bottle returns to that shelf, with its arc. So a landing doesn't clear the marks of misses, and the refrigerator brings no victory.
- A tally replaces the score, and counts a throw when its flight ends. It starts again, and the marks go, when the shelf or the water changes. The last throw can still be replayed.
- Start over is unavailable. The climb stands still, even in the middle of a replay, and leaving brings it back as it was, unless another tab has moved it on. The settings are shared with the climb.
- On the shortest upright phones, the pickers take the room of the row of drops, the water's note and the chart.

### Remembered landings

- For each shelf and amount of water, the browser remembers one landing on a higher shelf, from practice or a climb. A new climb keeps them.
- My arc sets that landing's arc, and not its flick. Whenever that arc is set, a star on the meter marks the flick that landed, and the words under the meter give it too.

### Saving and other tabs

- All of a browser's tabs share the climb, the bests, the open shelves, the landings and the settings, and a reload keeps them. A reload ends practice. It also loses the climb's arc, flick, marks and replay, as a move in another tab does.
- A climb's throw and any landing are saved as the bottle is let go, so a reload in mid-flight undoes neither. Other tabs show them at once, but the tab that threw shows the landings and the bests as they were until the flight ends.
- If a tab moves before it has heard of another's move, its own is dropped, and it catches up. There's no lock on storage, so of two tabs' saves within a few milliseconds, one may be lost.
- If a save fails, the page says so and plays on. Its notice can cover part of the throw button, and once dismissed, doesn't come back for later failures. That tab stops following the others until it can save again. If one of them saves first, it stays by itself until it's reloaded, which drops its moves.
- A save can't be read if it has 9 sips, say, or a count of throws or either best above a billion, even one that was reached by playing. The page then opens on a new climb, with the first settings, no bests and only the floor open, and doesn't say why.
- Landings are saved apart from the climb, so neither is lost if the other can't be read. A landing is spoiled if it can't be read, is no higher than its start, or has an arc that's out of its bottle's reach.
- A save from before practice has no timed best, and its climb counts as timed only if it has no throws yet. If it has a best score, every shelf is open, and otherwise those up to its climb's.

## The code

It's all in site/src. A file's tests are beside it, and helpers.tests has the steps that page tests share.

| Part | Files |
|-|-|
| The rules | `game` plays a climb or a practice, using `climb`, `course` and `referee`. `saved` and `landings` are what's kept. |
| The physics | `toss` works out a throw, using `bottle`, `shell`, `water`, `contacts`, `arc` and `geometry`. `hand` carries the bottle between throws. |
| What to show and play | `forecast` colors the arc, `outcome` explains a throw, `message` chooses what to say, and `arc_description` speaks to a screen reader. `pose`, `waterline` and `camera` serve the picture, and `cues` chooses the sounds. |
| The page's state | `session` holds this tab's game, `slots` the browser's storage, and `records` the bests and landings without a flight's result. |
| Input | `keys` hears the keyboard, `presses` decides whether a press counts, and `drag` aims. `controls` carries out what keys and buttons ask for. |
| Output | `stage` runs the frames, `viewpoint` steers the camera, `art/` draws, and `sound` plays. |
| The views | `app` is the page, and has the claims that cover all of it. Its parts are `scoreboard`, `commentary`, `toolbar`, `help` and the four panels. |

The page uses Stet's look, icons, dialog, tooltips and shortcuts. It leaves out toasts, since advice has to stay up until the next throw, and extra/gestures, which pans and zooms where the arc needs only one pointer's position. Practice's shelves and sips are plain buttons, since a select from widgets/menus would open over the kitchen and hide the locks until then. Space is handled by hand, because a shortcut doesn't report when its key is let go. Escape is heard on the window, because a tooltip keeps the one that hides it.
