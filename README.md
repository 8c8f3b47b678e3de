# Bend Toward the Bar

A pole vaulting game on a 2D canvas. You run, plant and swing her through one motion, and a ribbon shows her speed pass into the pole and come back as height. After each attempt it's replayed beside a ghost of the best vault, with a note on where it fell behind.

It's written in Stet, whose pages are experimental. It has only been tried in Chromium.

    stet run --watch    # serves it at http://127.0.0.1:8080, with Node 22.15 or later
    stet prove          # proves the claims
    stet test           # runs the tests, which need Chromium
    stet release        # writes the site to site/dist

## How to play

Choose a pole and a grip, press **Vault**, and tap the stadium to set off. Time slows once she leaves the ground.

| Stage | Mouse or finger | Keys |
|-|-|-|
| Run | Tap as each ring closes on its mark | Space |
| Plant | Press on the pink mark | Space |
| Swing | Hang a moment, then drag up | Hold ↑ |
| Rise | Wait for the pole | |
| Turn | Drag right | Hold → |

A stiffer pole and a higher grip can go higher, but need a faster run. Five meters is possible. Drag along the ribbon to stop a replay at any moment.

## The rules, and how far they're checked

**The pole never returns more energy than it stored.** A vault's energy is kept in a ledger of whole millijoules, and her speed and height are read back from it.
- Proved: the ledger's pole never gives back more than went into it, those two totals count every transfer, and her speed, bend, height and losses always add up to the work that she has done.
- Only tested: that the simulation asks for the right transfers, so that the ledger matches the motion and the bend that are drawn.

**The note names the stage with the largest measured loss against the best vault.**
- Proved: no stage lost more than the one that's named, and none is named just when none lost anything. The five losses add up to the difference between the two vaults' heights, so a lower vault always gets a note.
- Only tested: taking the measurements, how they're divided among the stages, the wording of the advice, and which vault is the ghost.

**Three misses in a row end the contest, and only cleared heights count.**
- Proved: a contest is over just when its last three attempts missed, and nothing is recorded after that. The score is the highest bar that was cleared. A miss changes no saved record.
- Only tested: measuring how high a vault passed, and that the page records each vault once.

What the page shows is only tested. The tests play whole vaults by mouse, touch and keys, and read back the figures and some of the canvas's pixels. Nothing checks how the sounds sound.

## Where the brief was silent

- A vault is *good for* the highest bar that all of her would have passed over. It clears the bar if it's good for that height or more, but it only scores the bar's height.
- The best vault is the one that was good for the most, among those that cleared their bar. It's the coach's until you beat hers, so the first attempt has a ghost too. A new best is compared with the one before it.
- Stages are measured in centimeters, and a tie goes to the earlier one. If she leaves the pole before she's upside down and still gets to the bar, all that follows counts as the swing.
- You may pass to a higher bar. Your misses go with you, and the bar never comes down.
- The browser keeps your highest bar, your best vault, your gear and the sound switch. A reload starts a new contest.
- The physics is a model for play. Her arms steer a little toward the bar, which adds no energy. Her muscles do add some in the swing and the turn, which is why the ribbon grows.

## The code

In site/src, rules/ has the simulation and the rules, with no vars or views. game.stet has the state, pointer.stet and keys.stet the input, draw/ the canvas, and views/ the markup.

The page uses Stet's look, icons and storage. It leaves out extra/data_table, since the scorecard is a row of chips and the stages are a bar chart, with nothing to sort. It leaves out widgets/dialog, since a modal result would hide the last replay, and widgets/shortcuts, which doesn't hear a key being let go.
