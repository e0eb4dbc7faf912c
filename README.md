# Flip the Bottle Upstairs

A game in a web page. Flip a partly filled bottle from a kitchen floor, shelf by shelf, to the top of the refrigerator, in as few throws as you can.

The water is simulated as up to 80 drops that push on the bottle. Nothing else slows the spin in the air: the water climbs the walls, the bottle turns more slowly because of it, and the water then soaks up the bounce. Each throw plays in slow motion, with a chart of the spin and the water's spread.

It's written in Stet, whose pages are experimental, and has only been tried in Chromium.

    stet run --watch    # serves the page, and prints its address
    stet test --scripts
    stet prove

## How to play

- **Drag** in the kitchen, or use the arrow keys, to move the top of the arc. It turns green when it comes down on a higher shelf with room to land. Without that room it's amber and ends in a warning triangle, and the page says which way to move it. You can still throw it, and a landing counts. A dashed line shows the limit of your reach.
- **Hold** the big button or Space to build the flick, and let go to throw. A miss leaves a mark on the meter. **Steady hand** lets you set the flick on a slider, with no timing.
- **Take a sip** (S) to lighten the bottle. It then flies further, and needs a different flick. The view widens just enough to show every green or amber arc, clear of the message. There are no refills.
- **Press a drop** (1 to 8) to bring the bottle to that many sips.
- **Replay** (R) shows the last throw again, with the water that it had then, and its slider stops at any moment.

Outside a dialog, Space flicks wherever the focus is, so use Enter to press another button. One Escape stops the sips, a wind-up or a replay, even if it also hides a tooltip. The browser keeps your climb, your best scores and your landings.

## The drops

A drop below the level shown, or its key, takes the sips down to it, one after another. Each is the same as Take a sip. The first begins at once, or as soon as a sip that's going down has gone. The drop is ringed until its level shows, and you can aim meanwhile, or choose another.

- **A climb has no refills,** so there a drop above the level never adds water. While the sips are on their way to a drop, it stops them, and with nothing under way it's unavailable. In practice, one of those picks that bottle at once.
- These stop the sips at the level shown: that level's drop, a higher one in a climb, Escape, a wind-up, a throw, a replay, a dialog, going in or out of practice, another tab's move that this one follows, a reload, and a pick in practice, even of what's already picked. Once stopped, the water doesn't go on changing by itself, though the sip that's been counted still goes down.
- Nothing else stops them, such as changing a setting or leaving the window. In a hidden tab they wait, as the rest of the game does.
- With nothing under way, the drop for the level shown changes nothing.
- Every drop is unavailable from a wind-up's start to the flight's end, in a replay and after a win. It and its key then do nothing, and aren't kept for later.
- A level that's reached by its drop gives the same throws as one that's reached by Take a sip.

## Practice

**Practice** (P) goes in and out, except from a wind-up's start to the flight's end. It begins with the climb's shelf, water, arc and flick, or after a win, with those of a new climb. It belongs to one tab, and a reload ends it.

- Pick a bottle with 0 to 8 sips, and any shelf below the refrigerator that's no higher than a climb has reached. A new climb locks nothing. An arc that the bottle can't reach is pulled in, as a drag would be. Nothing can be picked during a throw.
- After every throw the bottle returns to that shelf, with its arc. So a landing doesn't clear the marks of misses, its message says where the bottle is and not what to aim for next, and the refrigerator brings no victory.
- A tally replaces the score, and counts a throw when its flight ends. It starts again, and the marks go, when the shelf or the water changes. The last throw can still be replayed.
- On the shortest upright phones, the pickers take the room of the row of drops, the water's note and the chart.
- Start over is unavailable. The climb stands still, even in the middle of a replay, and leaving brings it back as it was, unless another tab has moved it on. The settings are shared with the climb.

## Remembered landings

For each shelf and amount of water, the browser remembers one landing on a higher shelf, from practice or a climb: the one that got highest, and of those the latest. All tabs share these, and a new climb keeps them.

**My arc** (M) sets that landing's arc, and not its flick. Whenever that arc is set, a star on the meter marks the flick that landed, and the words under the meter give it too.

A landing is saved as the bottle is let go, as the climb is, so a reload in mid-flight keeps it. Until the flight ends, the tab that threw shows the landings and the best scores as they were before. Other tabs show them at once, as they do the climb. If a landing can't be saved, its message says so, unless the arc is amber.

## The timed best

Beside the best score is the fewest throws of any finished climb in which every throw was timed. One throw with Steady hand rules a climb out. What matters is how that throw began, so turning Steady hand on without throwing doesn't, and nor does using it in practice. The result and Help show both bests.

A save from before practice has no timed best, and its climb counts as timed only if it has no throws yet. If it has a best score, every shelf is open, and otherwise those up to its climb's.

## Green and amber

An arc that comes down on a higher shelf is green if it leaves the bottle room to land, and otherwise amber. That means all of these:

- It peaks at least 22 cm above that shelf.
- It comes down at least 2 cm past the near edge.
- The room left before the far edge is at least a fifth of how far across it peaks.

That's a guide, and isn't always right. We drew 3,000 random arcs that come down on a higher shelf, from all shelves and with all amounts of water, and threw each with every flick:

| | Measured | Required |
|-|-|-|
| Green arcs that no flick lands | 5.2% (97 of 1,864) | at most 10% |
| Arcs that five or more flicks land, and that are green | 89.0% (1,447 of 1,625) | at least 80% |

A test in forecast.tests holds the rule to both limits, on 100 arcs that are drawn in the same way.

The advice after a miss is a guide too, and following it may not land the bottle. A throw on a green arc is never "Off target". Wherever it came down, it gets the message and the mark that it would get on top of the shelf, though one that hits the lamp is still told so.

## The rules

The proofs cover what the game does with each command and as time passes, and how a move changes the save. For every rule below, these three jobs are only tested:

- **The controls:** that each key, button and drop gives the right command, and that the page gives none by itself, such as an extra sip.
- **Saving:** that a change reaches the browser's storage, that nothing else overwrites it, and that a reload or another tab reads it back whole and plays on from it.
- **The screen:** that it shows what the game holds.

| Rule | What's proved | What else is only tested |
|-|-|-|
| Water is a whole number of sips, from 0 to 8. | All of it, even for a save that's been edited. | |
| During a climb, water changes only when the player drinks, and then falls by one sip. | All of it. A sip on the way to a drop counts as drinking. | |
| The player may drink while aiming, below the top, once the last sip has gone down. | A sip that's asked for is taken then, if there's water, and at no other time. | That a sip goes down within a second. |
| A drop can be used while aiming, below the top. In a climb, one above the level can be used only to stop the sips. | Any other drop changes nothing. Pressing a drop never leaves the game heading for a different one. In a climb, one at or above the level stops them, and neither adds water nor takes any. The game stops heading for a level once the water gets there. | That a drop does bring the water to its level, which in practice may be a refill. |
| A level reached by its drop gives the same throws as one reached by Take a sip. | Heading for a level, or stopping, changes nothing that a throw depends on. | That each sip on the way is the same as Take a sip. |
| Once stopped, the water doesn't go on changing by itself. | The level's own drop, a wind-up, a throw, a replay, a pick in practice, and going in or out of practice each stop the sips. After that, time spent aiming neither takes a sip nor starts them again. | That Escape, a dialog, a reload and another tab's move stop them too. |
| The bottle holds ten drops of simulated water for each sip. | It holds them all at every moment of a throw. Between throws it has at most one sip more, which is being drunk. | That the water stays inside the plastic. |
| A landing counts if, and only if, the bottle turned 360° before it touched anything, and ended with 0.4 seconds of rest on its base. | The verdict follows this rule, given the bottle's angle at each moment and whether it's touching, still and on its base. That angle is the one that's replayed. A throw gets four seconds, unless it has been still for those 0.4. | Telling whether the bottle is touching, still and on its base. |
| In a climb, each throw counts once, and nothing else counts. | The score rises by one as the bottle leaves the hand, and at no other time. A throw begins only on Throw, or when the finger or key that began a wind-up lets go, and never at the top. Its arc and flick are then fixed. | That a throw which has begun does leave the hand. |
| A wind-up that's called off never throws or counts. | Calling off ends any wind-up or replay. Letting go afterward throws nothing. | That one Escape calls it off, wherever the focus is. |
| A landing on a higher shelf moves the climb there, and a miss leaves it at the last shelf reached. | All of it. The shelf that's cheered for is the one reached, and a flight or a replay plays the throw that was judged. | That the bottle starts from the player's shelf, and is put back there after a miss. |
| The same shelf, water, arc and flick give the same throw and verdict, in practice as in a climb, and whatever the arc's color or the screen's size. | All of it, since a throw is worked out from those four alone. | That particular throws land where they always have. |
| Only a confirmed Start over, or a new climb after a win, refills a climb's bottle or returns it to the floor. | No move adds water, loses height or takes back a throw, and no new climb begins without that yes or that win. | That the page never goes back to an earlier moment of the climb, and that Climb again takes only a press that began on it. |
| A new climb changes neither the settings, the best scores nor the open shelves. | Starting over resets the climb, and leaves the rest of the save alone. | |
| All of a browser's tabs share one climb. | A sip or a throw changes the save if, and only if, it starts from the climb that's saved. A move leaves the settings alone, and a setting leaves all else alone. | That the other tabs follow, and that a wind-up is called off if one turns on Steady hand. |
| The best score is the fewest throws of any finished climb. | A climb that reaches the top takes the best score if it's the first or beats it. No other move, setting or new climb changes it. | |
| A climb with a Steady hand throw in it never sets the timed best. | Only a throw that's let go from a wind-up is timed, and any other rules its climb out for good. A timed climb that reaches the top takes the timed best if it's the first or beats it. No other move, setting or new climb changes it. | That Steady hand never winds up, and how old saves count. |
| No throw, sip or choice in practice changes the climb, either best score, or which shelves are open. | In practice, no move is saved and no new climb begins, and a practice never turns into a climb. | That leaving brings back the climb, with its arc, marks and replay, and another tab's moves. |
| Practice is from a shelf below the refrigerator that a climb has reached. | Practice is never on the refrigerator. The save records the highest shelf that a climb has reached, and never lowers it. | That the shelves which can be picked are just those up to that one. |
| The landing that's remembered got highest, and of those is the latest. | This holds each time that a landing is added, and those for other shelves and water are left alone. | That each landing is added and offered, that a spoiled one is dropped alone, and that none shows before its flight ends. |
| A throw on a green arc is never "Off target". | It's never judged so, if the arc's forecast was green as it was thrown. | Which arcs are green, and the message and the mark that it gets instead. |
| Muting silences the game. | No sound starts while the game is muted. | That a sound which has started is cut off, and that each sound comes when it's due. |

The proofs about the whole page rest on Stet's experimental model of pages. Apart from the first rule, they say nothing of someone who edits or clears the browser's storage. Nothing is proved about crashes.

Everything else is only tested:

- **The physics:** angular momentum is kept, and water slows the spin and deadens a bounce. Some throw gets from each shelf to the next with any amount of water, and a light bottle can skip a shelf.
- **The guidance:** the arc's colors, the advice and the tally. The view shows every green or amber arc, and no control covers it.
- **High contrast:** test/contrast.mjs checks pictures from Chromium with forced colors, light and dark. The meter's bar, marks and star, the chart's key and the stairs all show.
- **Suspended audio:** test/audio.mjs checks in Chromium that it comes back with the next sip or throw, unless the game is muted. No test hears what comes out of the browser.

Where the brief is silent, these are the rules and limits:

- The turn is measured from the release, when the bottle leans back by 43°. So one that comes down a little short of upright has still turned 360° in the air.
- A landing on any higher shelf counts, so a light bottle can skip some. A landing on the same shelf or a lower one is a miss, and so is a bottle that hasn't settled within four simulated seconds, which is all the time that it gets.
- Each shelf has one spot to throw from, and throws go to the right.
- The bottle can hit the shelves, the lamp and the far wall. It passes in front of everything else, including the cat.
- A drag brings the view to rest at once, and holds it there, so after a sip in mid-drag it widens only when the drag ends. A throw, a replay, a change of shelf, or going in or out of practice ends the drag.
- A tap or a click on a replay only ends it. Climb again takes only a press that began on it.
- A press in the kitchen or on Climb again does nothing if it comes within half a second and 40 pixels of a click on a replay or on something else. So a double click on a replay, or on a button that vanishes, neither aims nor starts a new climb.
- "Flip it onto" names the shelf on which a green or amber arc comes down, and the next shelf for any other arc.
- While the arc is amber, its warning takes the place of any other advice, and of the news that a landing wasn't saved. A miss with it leaves a mark that points to no other flick, and its message goes once the arc is no longer amber.
- "Flick harder, or raise the arc" can be said at flick 100.
- Leaving the page doesn't stop the sips on the way to a drop. They go on when the player returns, from another tab or by Back, unless the page has been reloaded.
- With reduced motion, the view doesn't follow the bottle, which can leave it.
- On the smallest phones, the result has to be scrolled to reach Climb again.
- A throw counts as soon as it's let go, so reloading doesn't undo it.
- A save can't be read if it has 9 sips, say, or a count of throws or either best score above a billion. The page then opens on a new climb, with the first settings, no best scores and only the floor open, and doesn't say why. Every throw counts, so that also goes for a climb that's played past a billion and then reloaded.
- Landings are saved apart from the climb, so neither is lost if the other can't be read. A landing that can't be read is dropped alone. That includes one that's no higher than its start, or whose arc is out of its bottle's reach.
- A reload keeps the climb, the best scores, the open shelves, the landings and the settings. It doesn't keep the arc, the flick or the marks of misses, and a move in another tab resets those too.
- There's no lock on storage, so of two tabs' saves within a few milliseconds, one may be lost.
- If a tab moves before it has heard of another's move, its own is dropped, and it catches up.
- If a save fails, the page says so and plays on. Its notice can cover part of the throw button, and once dismissed, doesn't come back for later failures. That tab stops following the others until it can save again, and if one of them saves first, it stays by itself until it's reloaded, which drops its moves.

## The code

It's all in site/src.

| | |
|-|-|
| Rules | `course`, `referee`, `climb`, `game`, `saved`, `landings` |
| Physics | `shell`, `water`, `contacts`, `bottle`, `arc`, `toss`, `hand`, `geometry` |
| What to show and play | `outcome`, `forecast`, `pose`, `waterline`, `camera`, `cues` |
| The page | `app`, `session`, `stage`, `keys`, `double_click`, `sound`, and the panels and other views |
| Drawing | `art/` |

The page uses Stet's look, icons, dialog, tooltips and shortcuts. It leaves out toasts, since advice has to stay up until the next throw, and extra/gestures, which pans and zooms where the arc needs only one pointer's position. Practice's shelves and sips are plain buttons, and not a select from widgets/menus, whose list would open over the kitchen and hide the locks until then. Space is handled by hand, because a shortcut doesn't report when its key is let go. Escape is heard on the window, because a tooltip keeps the one that hides it.
