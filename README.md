# Flip the Bottle Upstairs

A game in a web page. Flip a partly filled bottle from a kitchen floor, shelf by shelf, to the top of the refrigerator, in as few throws as you can.

The water is simulated as up to 80 drops that push on the bottle. Nothing else slows the spin in the air: the water climbs the walls, the bottle turns more slowly because of it, and the water then soaks up the bounce. Each throw plays in slow motion, with a chart of the spin and the water's spread.

It's written in Stet, whose pages are experimental, and has only been tried in Chromium.

    stet run --watch    # serves the page, and prints its address
    stet test --scripts
    stet prove

## How to play

- **Drag** in the kitchen, or use the arrow keys, to move the top of the arc. It turns green when it comes down on a higher shelf with room to land. Without that room it's amber and ends in a warning triangle, and the page says which way to move it. You can still throw it, and a landing counts. A dashed line shows the limit of your reach.
- **Hold** the big button or Space to build the flick, and let go to throw. A miss leaves a mark on the meter. **Steady hand** lets you set the flick on a slider, with no timing.
- **Take a sip** (S) to lighten the bottle. It then flies further, and needs a different flick. The view widens just enough to show every green or amber arc, clear of the message. There are no refills.
- **Press a drop** (1 to 8) to bring the bottle to that many sips.
- **Replay** (R) shows the last throw again, with the water that it had then, and its slider stops at any moment.

Outside a dialog, Space flicks wherever the focus is, so use Enter to press another button. The browser keeps your climb, your best scores and your landings.

## The drops

A drop below the level shown, or its key, takes the sips down to it, one after another. Each is the same as Take a sip. The first begins at once, or as soon as a sip that's going down has gone. The drop is ringed until its level shows, and you can aim meanwhile, or choose another.

- **A climb has no refills,** so there the drops above the level are unavailable, and don't stop the sips either. In practice, one of those picks that bottle at once.
- These stop the sips at the level shown: that level's drop, Escape, a wind-up, a throw, a replay, a dialog, going in or out of practice, another tab's move that this one follows, a reload, and a pick in practice, even of what's already picked. Once stopped, the water doesn't go on changing by itself, though the sip that's been counted still goes down.
- Nothing else stops them, such as changing a setting or leaving the window. In a hidden tab they wait, as the rest of the game does.
- With nothing under way, the drop for the level shown changes nothing.
- Every drop is unavailable from a wind-up's start to the flight's end, in a replay and after a win. It and its key then do nothing, and aren't kept for later.
- A level that's reached by its drop gives the same throws as one that's reached by Take a sip.

## Practice

**Practice** (P) goes in and out, except from a wind-up's start to the flight's end. It begins with the climb's shelf, water, arc and flick, or after a win, with those of a new climb. It belongs to one tab, and a reload ends it.

- Pick a bottle with 0 to 8 sips, and any shelf below the refrigerator that's no higher than a climb has reached. A new climb locks nothing. An arc that the bottle can't reach is pulled in, as a drag would be. Nothing can be picked during a throw.
- After every throw the bottle returns to that shelf, with its arc. So a landing doesn't clear the marks of misses, its message says where the bottle is and not what to aim for next, and the refrigerator brings no victory.
- A tally replaces the score, and counts a throw when its flight ends. It starts again, and the marks go, when the shelf or the water changes. The last throw can still be replayed.
- On the shortest upright phones, the pickers take the room of the row of drops, the water's note and the chart.
- Start over is unavailable. The climb stands still, even in the middle of a replay, and leaving brings it back as it was, unless another tab has moved it on. The settings are shared with the climb.

## Remembered landings

For each shelf and amount of water, the browser remembers one landing on a higher shelf, from practice or a climb: the one that got highest, and of those the latest. All tabs share these, and a new climb keeps them.

**My arc** (M) sets that landing's arc, and not its flick. Whenever that arc is set, a star on the meter marks the flick that landed, and the words under the meter give it too.

A landing is saved as the bottle is let go, as the climb is, so a reload in mid-flight keeps it. Until the flight ends, the tab that threw shows the landings and the best scores as they were before. Other tabs show them at once, as they do the climb. If a landing can't be saved, its message says so.

## The timed best

Beside the best score is the fewest throws of any finished climb in which every throw was timed. One throw with Steady hand rules a climb out. What matters is how that throw began, so turning Steady hand on without throwing doesn't, and nor does using it in practice. The result and Help show both bests.

A save from before practice has no timed best, and its climb counts as timed only if it has no throws yet. If it has a best score, every shelf is open, and otherwise those up to its climb's.

## Green and amber

An arc that comes down on a higher shelf is green if it leaves the bottle room to land, and otherwise amber. That means all of these:

- It peaks at least 22 cm above that shelf.
- It comes down at least 2 cm past the near edge.
- The room left before the far edge is at least a fifth of how far across it peaks.

That's a guide, and isn't always right. We drew 3,000 random arcs that come down on a higher shelf, from all shelves and with all amounts of water, and threw each with every flick:

| | Measured | Required |
|-|-|-|
| Green arcs that no flick lands | 5.2% (97 of 1,864) | at most 10% |
| Arcs that five or more flicks land, and that are green | 89.0% (1,447 of 1,625) | at least 80% |

A test in forecast.tests holds the rule to both limits, on 100 arcs that are drawn in the same way.

## The rules

| Rule | What's proved | What's only tested |
|-|-|-|
| Water is a whole number of sips, from 0 to 8. | Its type allows nothing else. A saved climb is checked as it's read. | |
| During a climb, water changes only when the player drinks, and then falls by one sip. | This, for every input to the game and every frame. | Which key or button sends which input. |
| The player may drink while aiming, below the top, once the last sip has gone down. | A sip is taken then, if there's water, and at no other time. | That a sip goes down within a second. |
| A drop can be used while aiming, below the top, and in a climb only at or below the level. | This, and that choosing any other leaves the game as it was. A drop that's being headed for is always below the level, so the sips can't pass it. | That the sips are then taken, heard and saved, that a higher drop refills in practice, and how the drops show. |
| A level reached by its drop gives the same throws as one reached by Take a sip. | Heading for a drop, or stopping, changes nothing else in the game, and a film is made only from the shelf, water, arc and flick. | That each sip on the way is the one that Take a sip sends, and that the two throws match. |
| Once stopped, the water doesn't go on changing by itself. | The game heads for a drop only when one is chosen. It gives that up on a stop, the level's own drop, a wind-up, a throw, a replay, a pick, or going in or out of practice, and a game made from the save has none. With none, a frame in which the player is aiming neither changes the water nor starts the sips again. | That Escape and each dialog send that stop, that a reload or another tab's move makes a new game, and that the page sends no sip of its own in any other frame. |
| The bottle holds ten drops for each sip. | It does at every tick of a throw. Between throws it has at most one sip more, which is being drunk. | That they stay inside the plastic, and how they're drawn. |
| A landing counts if, and only if, the bottle turned 360° before it touched anything, and ended with 0.4 seconds of rest on its base. | This, of the referee, for any readings. The angle in each reading is the one in the film, and a throw is judged before four seconds only if it has been read as still for those 0.4. | That the readings of touching, stillness and standing agree with the film. |
| In a climb, each throw counts once, and nothing else counts. | The score rises by one as a swing ends and its flight starts, and at no other time. A swing starts only on a throw, or when the finger or key that began a wind-up lets go, and never at the top. From then on, the arc and the flick don't change. | That a swing ends, that the meter shows the flick, and that each control says which finger or key it was. |
| A landing on a higher shelf moves the climb there, and a miss leaves it at the last shelf reached. | This, of the film that's made from the player's shelf, water, arc and flick. The shelf that's cheered for is the one reached. A flight or a replay takes the bottle's pose from that film alone. | That the film starts at that shelf, and that the bottle is drawn back on it. |
| The same shelf, water, arc and flick give the same throw and verdict, in practice as in a climb, and whatever the arc's color or the screen's size. | The film is made from those four alone. In both, a throw is cheered if, and only if, that film lands on a higher shelf, and the climb goes by the film. | That particular throws land where they always have. |
| Only a confirmed Start over, or a new climb after a win, refills the bottle or returns it to the floor. | No other move that's saved adds water, loses height or takes back a throw. No handler can start a new climb without that yes or that win, or make a game from anything but the saved climb. Only three small functions in `session` write to storage, and the two for the climb each make the change that they're asked for. | That those write nothing more, that the third writes only landings, and that the climb being played is the saved one. `session` could put back an older copy, whose moves would then be dropped, so the page tests check that after every event. |
| A new climb changes neither the settings, the best scores nor the open shelves. | `Saved.start_over` changes only the climb. Any other change of `Saved` is made only for a move or by a setting's own function, and starting over calls neither setting's. | That the save isn't replaced whole, and what the page then shows. |
| All of a browser's tabs share one climb. | Every sip and throw of a climb is sent to be saved, and is taken if, and only if, it starts from the climb that's saved. A move leaves the settings alone, and a setting leaves all else alone. | That the other tabs then follow, and that a wind-up is called off if one turns on Steady hand. |
| The best score is the fewest throws of any finished climb. | A saved move to the top takes the record if it beats it or is the first, and nothing else in `Saved` changes it. | Storing it and showing it. |
| A climb with a Steady hand throw in it never sets the timed best. | A throw is timed if, and only if, it comes of letting go of a wind-up. One that isn't rules its climb out, and no saved move forgets that. A saved move to the top takes the timed best if its climb is timed and beats it or is the first, and nothing else in `Saved` changes it. | That Steady hand never winds up, that a reload keeps the count of timed throws, old saves, and showing it. |
| No throw, sip or choice in practice changes the climb, either best score, or which shelves are open. | In practice, no move is saved and no new climb begins, and only those change any of these in `Saved`. A pick does nothing in a climb, and no input, frame or pick turns a practice into one. | That leaving brings back the climb's game, with its arc, marks and replay, and another tab's moves. |
| Practice is from a shelf below the refrigerator that a climb has reached. | A pick of a higher one changes nothing, and practice is never on the refrigerator. A shelf opens when a saved move reaches it, and no change of `Saved` locks one. A save that's read has its climb's shelf open, and all of them if it has a best score. | That reading a save opens no more than that, and that the rest show as locked. |
| The landing that's remembered got highest, and of those is the latest. | This, each time that one is added, which leaves those for other shelves and water alone. | That each landing is added, shared and offered, that a spoiled one is dropped alone, and that nothing shows before the flight ends. |
| Muting silences the game. | `session` starts no sound while it's muted, nothing else calls for a note, and no file but `sound` can use Web Audio. | That the button mutes it, that a sound which has started is then cut off, and that each sound comes when it's due. |

The proofs about the whole page rest on Stet's experimental model of pages. They say nothing of someone who edits or clears the browser's storage. Nothing is proved about panics.

The rest is only tested. That includes the physics (angular momentum is kept, and water slows the spin and deadens a bounce), that some throw gets from each shelf to the next with any amount of water, that a light bottle can skip a shelf, the colors and the advice, the tally, that the view shows every green or amber arc and no control covers it, the controls and parts of the drawing. A script, test/audio.mjs, checks in Chromium that audio which the browser has suspended comes back with the next sip or throw, unless the game is muted. No test hears what comes out of the browser.

Where the brief is silent, these are the rules and limits:

- The turn is measured from the release, when the bottle leans back by 43°. So one that comes down a little short of upright has still turned 360° in the air.
- A landing on any higher shelf counts, so a light bottle can skip some. A landing on the same shelf or a lower one is a miss, and so is a bottle that hasn't settled within four simulated seconds, which is all the time that it gets.
- Each shelf has one spot to throw from, and throws go to the right.
- The bottle can hit the shelves, the lamp and the far wall. It passes in front of everything else, including the cat.
- A drag brings the view to rest at once, and holds it there, so after a sip in mid-drag it widens only when the drag ends. A throw, a replay, a change of shelf, or going in or out of practice ends the drag.
- A press in the kitchen does nothing if it comes within half a second and 40 pixels of a click on something else, so a double click on a button that vanishes doesn't aim.
- "Flip it onto" names the shelf on which a green or amber arc comes down, and the next shelf for any other arc.
- While the arc is amber, its warning takes the place of any other advice. A miss with it leaves a mark that points to no other flick, and its message goes once the arc is no longer amber.
- A throw counts as soon as it's let go, so reloading doesn't undo it.
- A save can't be read if it has 9 sips, say, or a count of throws or either best score above a billion. The page then opens on a new climb, with the first settings, no best scores and only the floor open. Every throw counts, so that also goes for a climb that's played past a billion and then reloaded.
- Landings are saved apart from the climb, so neither is lost if the other can't be read. A landing that can't be read is dropped alone. That includes one that's no higher than its start, or whose arc is out of its bottle's reach.
- A reload keeps the climb, the best scores, the open shelves, the landings and the settings. It doesn't keep the arc, the flick or the marks of misses, and a move in another tab resets those too.
- There's no lock on storage, so of two tabs' saves within a few milliseconds, one may be lost.
- If a tab moves before it has heard of another's move, its own is dropped, and it catches up.
- If a save fails, the page says so and plays on. That tab stops following the others until it can save again, and if one of them saves first, it stays by itself until it's reloaded, which drops its moves.

## The code

It's all in site/src.

| | |
|-|-|
| Rules | `course`, `referee`, `climb`, `game`, `saved`, `landings` |
| Physics | `shell`, `water`, `contacts`, `bottle`, `arc`, `toss`, `hand`, `geometry` |
| What to show and play | `outcome`, `forecast`, `pose`, `waterline`, `camera`, `cues` |
| The page | `app`, `session`, `stage`, `keys`, `double_click`, `sound`, and the panels and other views |
| Drawing | `art/` |

The page uses Stet's look, icons, dialog, tooltips and shortcuts. It leaves out toasts, since advice has to stay up until the next throw, and extra/gestures, which pans and zooms where the arc needs only one pointer's position. Practice's shelves and sips are plain buttons, and not a select from widgets/menus, whose list would open over the kitchen and hide the locks until then. Space is handled by hand, because a shortcut doesn't report when its key is let go. Escape is also heard on the window, because a tooltip keeps the one that hides it.
