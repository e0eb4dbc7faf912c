# Flip the Bottle Upstairs

A game in a web page. Flip a partly filled bottle from a kitchen floor, shelf by shelf, to the top of the refrigerator, in as few throws as you can.

The water is simulated as up to 80 drops that push on the bottle. Nothing else slows the spin in the air: the water climbs the walls, the bottle turns more slowly because of it, and the water then soaks up the bounce. Each throw plays in slow motion, with a chart of the spin and the water's spread.

It's written in Stet, whose pages are experimental, and has only been tried in Chromium.

    stet run --watch    # serves the page, and prints its address
    stet test
    stet prove

## How to play

- **Drag** in the kitchen, or use the arrow keys, to move the top of the arc. It turns green when it comes down on a higher shelf. That's a guide, and a flat arc may still clip the edge.
- **Hold** the big button or Space to build the flick, and let go to throw. A miss leaves a mark on the meter. **Steady hand** lets you set the flick on a slider, with no timing.
- **Take a sip** (S) to lighten the bottle. It then flies further, and needs a different flick. There are no refills.
- **Replay** (R) shows the last throw again, and its slider stops at any moment.

Outside a dialog, Space always flicks, so use Enter to press another button. The browser keeps your climb and your best score.

## The rules

| Rule | How it's checked |
|-|-|
| Water is a whole number of sips, from 0 to 8. | Its type allows nothing else, and a saved climb is checked as it's read. |
| During a climb, water changes only when the player drinks, and then falls by one sip. | Proved, for every input to the game and every frame. Which key or button sends which input is only tested. |
| Every moment of a throw has ten drops for each sip. | Proved. That they stay inside the plastic is only tested. |
| A landing counts if, and only if, the bottle turned 360° before it touched anything, and ended with 0.4 seconds of rest on its base. | Proved of the referee, for any readings. That the readings describe the simulated bottle is only tested. |
| The climb moves only by a landing on a higher shelf, and stays at the last shelf reached after a miss. | Proved. Drawing the bottle back on that shelf is only tested. |
| The best score changes only at the top, and never gets worse. | Proved of the function that records it. Saving it is only tested. |

The rest is only tested. That includes the physics (angular momentum is kept, and water slows the spin and deadens a bounce), that some throw gets from each shelf to the next with any amount of water, the advice, the controls and parts of the drawing. Tests cover when a sound is due, but not how it sounds or that muting silences it.

Where the brief is silent, these were our choices:

- The turn is measured from the release, when the bottle leans back by 43°. So one that comes down a little short of upright has still turned 360° in the air.
- A landing on any higher shelf counts, so a light bottle can skip some. A landing on the same shelf or a lower one is a miss, and so is a bottle that hasn't settled within four simulated seconds.
- Each shelf has one spot to throw from, and throws go to the right.
- The bottle can hit the shelves, the lamp and the far wall. It passes in front of everything else, including the cat.
- A throw counts as soon as it's let go, so reloading doesn't undo it. All of a browser's tabs share one climb.

## The code

It's all in site/src.

| | |
|-|-|
| Rules | `course`, `referee`, `climb`, `game`, `saved` |
| Physics | `shell`, `water`, `contacts`, `bottle`, `arc`, `toss`, `hand`, `geometry` |
| What to show and play | `outcome`, `forecast`, `pose`, `waterline`, `camera`, `cues` |
| The page | `app`, `session`, `stage`, `keys`, `sound`, and the panels and other views |
| Drawing | `art/` |

The page uses Stet's look, icons, dialog, tooltips and shortcuts. It leaves out toasts, since advice has to stay up until the next throw, and extra/gestures, which pans and zooms where the arc needs only one pointer's position. Space is handled by hand, because a shortcut doesn't report when its key is let go.
