# Bend Toward the Bar

This is a pole vaulting game, for anyone who has wondered how a vault works. You run, plant and swing her through one motion, and a ribbon shows her speed pass into the pole and come back as height. Each attempt is then replayed beside a ghost of the best vault, with a note on where it fell behind.

## Starting it

The game is a web page written in Stet, whose pages are experimental. It has only been tried in Chromium.

    stet run --watch    # serves it at http://127.0.0.1:8080, with Node 22.15 or later
    stet prove          # proves the claims
    stet test           # runs the tests, which need Chromium
    stet release        # writes the site to site/dist

## A first vault

In a new browser, the page opens on a replay of the coach's vault. Leave the pole on Willow and the grip at 3.80 m.

1. Press **Vault 3.10 m**, and then press Space to set off.
2. Press Space as each ring closes on its mark. The seventh mark is pink, and plants the pole.
3. Hold ↑ from 0.6 seconds after the plant, to swing her upside down.
4. Hold → as well from 2.1 seconds after the plant, to turn her over the bar.

The page says "Cleared!" while she's still in the air. Once she has landed, the scorecard reads "3.10 m O", and the note says:

> **Cleared 3.10 m**
>
> Good for 4.24 m. The ghost is the coach's 4.29 m.
>
> **The swing lost most: 81 cm.** The pole was straight before she was upside down. Drag up in one quick stroke, or grip higher to give her more time.

Your figures will differ with your timing. Take the advice and try a grip of 4.00 m, on which the same vault beats the coach's.

## How to play

Choose a pole and a grip, press **Vault**, and tap the stadium to set off. A stiffer pole and a higher grip can go higher, but need a faster run. Five meters is possible. Time slows once she leaves the ground.

| Stage | Mouse or finger | Keys |
|-|-|-|
| Run | Tap as each ring closes on its mark | Space |
| Plant | Press on the pink mark | Space |
| Swing | Hang a moment, then drag up | Hold ↑ |
| Rise | Wait for the pole | |
| Turn | Drag right | Hold → |

If you use both the pointer and the keys, she follows whichever is further through the motion. Drag along the ribbon to stop a replay at any moment.

While she waits, a swipe on the stadium scrolls the page, and a finger or a pen sets her off only by a tap, as it lifts. Space presses a button that you've reached with Tab. After a click on a button, or with the focus anywhere else, it sets her off. Tab leads back to the stadium.

## The rules

### The contest

A contest starts at 3.10 m, and ends at three misses in a row. Your score is the highest bar that you cleared. You may pass to a higher bar, as far as 5.50 m. Your misses go with you, and the bar never comes down.

### The bar and the verdict

A vault is *good for* the highest bar that she would have passed over and left standing. It clears the real bar if it's good for that height or more.

She hits the bar when a limb's middle comes within 7 cm above or below it, so a sideways brush isn't a hit. A limb may reach under the bar on the way up, or swing back under it afterward. If she hits the bar, it falls, and the vault is good only for a lower one.

Each attempt gets one verdict, which is shown and sounded once and goes on the scorecard. "Miss" comes when she hits the bar, or has fallen too low to get over it. "Cleared!" comes in the air, once all of her is over and nothing can bring a limb back into the bar. That's known when her turn is finished, or when she gets ready to land.

### The best vault and its ghost

The best vault is the one that was good for the most, among those that cleared their bar. It's the coach's until you beat hers, and of two that are as good, the earlier stays.

A contest's vault is set beside the best that the tab knew of at her verdict, so a new best is compared with the one before it. A practice vault is set beside the best as she lands, which may be just like it. A later replay keeps the same note and ghost.

### The note

The note names the stage that lost the most centimeters against the ghost, and gives that stage's advice. A tie goes to the earlier stage, and if no stage lost, none is named.

- She's *upside down* once nine tenths of the swing is done, for the note, the prompts and the retries alike. If she leaves the pole before that and still gets to the bar, all that follows counts as the swing, in her vault and in the ghost's.
- A swing begins with the stroke that takes her a third of the way to upside down. A stroke ends once she has been still for about a tenth of a second. An earlier one that stopped short is a slip, which moves her but isn't timed.
- Gear is tried before it's suggested, by playing the same taps and drags at the same moments and the same bar. "A softer pole" or "a stiffer pole" means that at least one such pole is good for more at her grip. A higher grip is tried 10 cm up, or at 4.60 m if that's lower.
- If she peaks more than 20 cm before the bar, a miss is told that the pole stalled short of it. A clearance is only told that she peaked before the bar.
- A run is too slow if it's more than 0.05 m/s under what her gear needs. The note then gives both speeds, after an early peak or after "The timing was good". They get a second decimal place if they'd otherwise look the same.

### Practice

Press **Practice** whenever she isn't on her way, even after a contest ends. It opens on the replay of her last contest vault, or the coach's. There are no misses and no passing, and between vaults you can set the bar from 2.50 m to 5.50 m. A practice vault never becomes the best or a record.

The last five vaults are listed, newest first, and choosing one replays it with its note. **Stop**, or Escape, abandons a vault, even before she sets off. It isn't listed, and the replay before it comes back.

**Back to the contest** works whenever she isn't on her way. It empties the list and returns to all that you left, even the top of the runway, with the gear that's chosen now. A reload ends practice too.

### Retries

In practice, and never in a contest, you can retry the vault that's being replayed, with the gear and the bar that are chosen now. The retry for the stage that the note names stands out, if there is one and it's available.

| Retry | It keeps, at the same moments | You take over |
|-|-|-|
| From the plant | The stride taps | Halfway between the last two marks |
| From the swing | All the taps | At the takeoff |
| From the turn | All the taps, and the drags as far as upside down | Once she's upside down |
| Watch again | Every tap and drag | Never |

A retry starts 1.5 seconds before the takeoff, and waits there for a tap. **Watch again** starts at once, and is judged and listed like any other practice vault. The note says how much higher or lower a retry went.

Until you take over, your taps and drags do nothing. An arrow key that's already held then counts, but the plant needs a new press of Space. A drag is measured from where the pointer is, and the turn needs only a drag to the right. A retry from the turn finishes the old swing as it did before. On other gear she may never get upside down, and then you only watch.

### What's saved

The browser keeps your contest, your record, your best vault, your gear and the sound switch, however long you're away. Your record is the highest bar that you've cleared in any contest. It's saved, with any new best, once that vault has ended.

The bar, the misses, the score and the scorecard come back as you left them, and a finished contest comes back with its result. Your last replay and its note aren't kept, so the page opens on the coach's.

If no contest was saved, or it can't be read or breaks the contest's rules, a new one starts. If the browser won't save, the game plays on.

The best vault is saved as its commands, and is measured again as the page opens and as each contest vault ends. If a change to the physics makes it a miss, it's forgotten, but your record stays.

### Several tabs

A browser's open tabs share one contest and one best vault, so an old tab can't save over newer marks. A tab that's in practice catches up with the contest when you come back to it. A press that finds the contest changed only brings that tab up to date. If two tabs do come to differ, as after a failed save, the one that saves last is kept.

### A vault that's cut short

A contest's vault counts from its verdict, or from the moment that you reload, close or leave the page during it, even if you come straight back. Switching tabs only pauses her, and leaving before she sets off costs nothing.

A vault that counts is played out with no more taps or drags, as soon as you open the game again or play on in another tab. Early on that's a miss. After "Cleared!" it's a clearance, with any record that it sets.

A vault that doesn't count yet leaves no mark if it's lost. That happens if the browser is killed, or drops or closes the tab without telling the page, as a phone's may. It's also dropped, in both tabs, if you pass or get a verdict in another tab. So each of those is a way out of a bad vault. One that an earlier version of the page saved in mid-air leaves no mark either, since that version didn't save whether it had a verdict.

### The physics and the picture

The physics is a model for play. Her arms steer a little toward the bar, which adds no energy. Her muscles do add some in the swing and the turn, which is why the ribbon grows. That work counts as stored in the pole, and "stored" is a running total. So the pole can return more than it ever holds at once, and she can come off it with more than she ran in with. She lets go after three and a half seconds, if a soft pole is still lifting her.

The ribbon's time is even for 1.8 seconds after the takeoff, and is then squeezed so that any vault fits. A stage that's narrower than its name still gets it, with the names nudged apart. The bar's label is drawn behind her, and moves to the runway's side as she crosses. If your browser prefers reduced motion, a replay opens as a still of the top of the vault.

## Limits

- Lost saves can cost marks, and can leave the ghost lower than a clearance on the scorecard. A browser that's killed can lose about a minute of saves, records included. One that stops saving goes back to its last save, with no notice.
- Damaged records are lost whole, so a damaged best vault takes the record with it.
- Contests are told apart by a count, which starts again if the saved contest is lost or damaged. A tab that was already open can then replace newer marks with its own.
- A lower grip and a change of timing are suggested without being tried.
- The pole that's suggested may not be the next one, and the note doesn't say which it is.
- Height that's lost when a foot hits the bar on the way up may be charged to the turn.
- A brief touch of → can be timed as the turn.
- A small phone on its side dims the highest bars, which are behind the scoreboard.

## What's proved and what's tested

Each rule in bold must always hold. The proofs are about one open tab, and the saves that it's handed. They assume that she always lands and that the physics never stops with an error, which is only tested. So is all that the page shows: the tests play whole vaults by mouse, touch and keys, and read back figures, pixels and tones. Nothing checks how the tones sound.

**The pole never returns more energy than it stored.** This is proved for the ledger that gives her speed and height, in which nothing goes in or out uncounted. On the runway she gains only the speed that she has earned. In the air she gains only through the pole, while she holds it, and her muscles add no more than each new move bends it. The formulas for her speed, her hand and the pole's push are only tested. So is that her muscles add under 1,350 J in the air, and that the picture matches the ledger.

**The note names the stage with the largest measured loss against the best vault.** This is proved, and so is that the five losses add up to the difference in height, and that the best gives way just to a higher clearance. Taking the measurements, timing the swing and the wording are only tested, as are saving, replaying and sharing the best vault.

**A vault is never its own ghost.** It's proved that each vault gets the ghost that the rules above give it, and keeps it. It's only tested that a best from another tab is taken up after she lands, and that a vault isn't finished in a page that she left.

**A pole or a higher grip that the note suggests would have made that attempt good for more.** This is checked each time, by playing the attempt again. That replay and the wording are only tested.

**Three misses in a row end the contest, and only cleared heights count.** This is proved, and so is that a miss sets no record, and that a vault that she finishes is recorded once. The scorecard's marks are only tested, as is that a reload or a second tab never counts a vault twice.

**The bar falls only when she hits it.** Going by where her limbs were measured, this is proved, along with the height that she's good for. Measuring her limbs and drawing the bar are only tested, partly against a separate measure of whole vaults.

**Once a verdict has been shown, it doesn't change.** This is proved, and so is that every finished vault has one, which the prompt shows and which agrees with her height when it's given. It's only tested that it still agrees once she has landed, that the cheer comes in the air, and that it's sounded once.

**Every mark that comes back on the scorecard is one that she made. If the last save is kept, they all come back, in order.** It's proved that a saved contest reads back with all of her attempts, and one more for a vault that counts, and that no vault is saved before it counts. A saved contest replaces hers only if it carries hers on or is a later one, and never in practice or between a verdict and her landing. That a later contest really came from storage is only tested. So is that the page saves and loads when it should, that tabs agree, and that a vault that's played out keeps its verdict and sets its record.

**A saved contest that's missing or damaged never stops the game, or costs her the record, the best vault or her gear.** It has a key of its own, and is checked each time that it's read. It's proved that taking one up changes neither the tab's gear nor its best vault. The rest is only tested.

**Nothing done in practice changes the contest, the record or the best vault.** It's proved that the contest and the tab's best vault are left alone, and that no record is added. The list of five and what Stop does are proved too. That nothing else in storage is harmed is only tested.

**On the same gear, a retry moves exactly as the old vault did until she takes over.** This is only tested, frame by frame on random vaults, and so is each handover. It's proved that nothing she presses before then changes the vault, that only "Watch again" keeps any of the old turn, and that a contest has no retries.

**No control can go back to an earlier contest or lose the best vault. Within a contest, none can undo an attempt, lower the bar or restart a vault.** This is proved of all that goes through `change` in keeper.stet, and the compiler keeps other files to that way in. Only the tests would notice a second one in keeper.stet itself.

## The code

All of it is in site/src, and each file's tests are beside it.

| Place | What it has |
|-|-|
| rules/ | The simulation and the rules, with no vars or views. meet.stet ties them together. |
| rules/vault.stet | One vault, tick by tick. stages.stet, moments.stet and timing.stet measure it, judge.stet gives its verdict, and film.stet makes its frames. |
| rules/practice.stet, retry.stet | What's particular to practice. |
| rules/card.stet, records.stet | What's saved of the contest, and of her record and best vault. |
| keeper.stet | The page's `Meet`, whose contest it saves at each change. |
| sync.stet, saved.stet | When a vault counts and how a tab keeps up with others, and the browser's storage. |
| game.stet, playhead.stet | The controls and the clock, and the moment that's showing. |
| pointer.stet, keys.stet, sound.stet | The input and the sounds. |
| draw/, views/ | The canvas and the markup. |
| helpers.tests, rules/trials.tests | What the page's tests share, and what the rules' tests share. |

The page uses Stet's look, icons and storage. It leaves out extra/data_table, since the scorecard is a row of chips, the practice list is five buttons and the stages are a bar chart, with nothing to sort. It leaves out widgets/dialog, since a modal result would hide the last replay, and widgets/shortcuts, which doesn't hear a key being let go. Escape is handled with the other keys.
