# Bend Toward the Bar

A pole vaulting game on a 2D canvas. You run, plant and swing her through one motion, and a ribbon shows her speed pass into the pole and come back as height. After each attempt it's replayed beside a ghost of the best vault, with a note on where it fell behind.

It's written in Stet, whose pages are experimental. It has only been tried in Chromium.

    stet run --watch    # serves it at http://127.0.0.1:8080, with Node 22.15 or later
    stet prove          # proves the claims
    stet test           # runs the tests, which need Chromium
    stet release        # writes the site to site/dist

## How to play

Choose a pole and a grip, press **Vault**, and tap the stadium to set off. Time slows once she leaves the ground.

| Stage | Mouse or finger | Keys |
|-|-|-|
| Run | Tap as each ring closes on its mark | Space |
| Plant | Press on the pink mark | Space |
| Swing | Hang a moment, then drag up | Hold ↑ |
| Rise | Wait for the pole | |
| Turn | Drag right | Hold → |

While she waits, a swipe on the stadium scrolls the page, and a finger or a pen sets her off only by a tap, as it lifts. Space presses a button that you've reached with Tab. After a click on a button, or with the focus anywhere else, it sets her off, and Tab leads back to the stadium.

If you use both the pointer and the keys, she follows whichever is further through the motion. A stiffer pole and a higher grip can go higher, but need a faster run. Five meters is possible. Drag along the ribbon to stop a replay at any moment.

## Practice

Press **Practice** whenever she isn't on her way, even after a contest ends. It opens on the replay of her last contest vault, or the coach's. There are no misses and no passing, and between vaults you can set the bar from 2.50 m to 5.50 m. A practice vault never becomes the best or a record. **Stop**, or Escape, abandons one. The last five are listed, and choosing one replays it with its note.

Besides a whole new vault, you can retry the one that's being replayed, with the gear and the bar that are chosen now. The retry for the stage that the note names stands out.

| Retry | It keeps, at the same moments | You take over |
|-|-|-|
| From the plant | The stride taps | Halfway between the last two marks |
| From the swing | All the taps | At the takeoff |
| From the turn | All the taps, and the drags as far as upside down | Once she's upside down |
| Watch again | Every tap and drag | Never |

A retry waits for a tap, and starts 1.5 seconds before the takeoff. **Watch again** starts at once. Until you take over, your taps and drags do nothing. An arrow key that's already held then counts, a drag is measured from where the pointer is, and the turn needs only a drag to the right. The note says how much higher or lower the retry went.

**Back to the contest** returns to all that you left, with the gear that's chosen now, and empties the list. A reload ends practice too.

## Coming back

The browser keeps the contest, however long you're away. After a reload, or when the page is opened again, the bar, the misses, the height cleared and the scorecard are as you left them. A finished contest comes back with its result. The page still opens on the coach's replay, since your last replay and its note aren't kept.

A contest's vault that's cut short counts if its verdict had been shown, or if you reload, close or leave the page during it. It's played out with no more taps or drags, so early on that's a miss, and after "Cleared!" it's a clearance, with any record that it sets. If nothing was saved to show either, as when the browser is killed or drops the tab, it leaves no mark and you take that bar again. It's also dropped, in both tabs, if you pass or get a verdict in another tab before it has its own.

If no contest was saved, or it can't be read, a new one starts at 3.10 m. If the browser won't save, the game plays on.

## Limits

- Lost saves can cost marks, though they never give false ones. A browser that's killed can lose about a minute of saves, records included, and one that stops saving goes back to its last save, with no notice.
- So killing the browser, or playing on in another tab, is a way out of a vault that has no verdict yet. So is closing a tab, if the browser doesn't tell the page, as a phone's may not.
- A vault that an earlier version of the page saved in mid-air leaves no mark, since that version didn't save whether it had a verdict.
- Damaged records are lost whole: a damaged best vault takes the highest bar with it.
- After a damaged save, a tab that was already open can replace newer marks with its own.
- A lower grip and a change of timing are suggested without being tried.
- The pole that's suggested may not be the next one, and the note doesn't say which it is.
- A small phone on its side dims the highest bars, which are behind the scoreboard.

## The rules, and how far they're checked

The proofs are about the game in one open tab, and what it does with the saves that it's handed. None of them shows that the browser keeps a save, or that two tabs agree.

**The pole never returns more energy than it stored.** A vault's energy is kept in a ledger of whole millijoules, and her speed and height are read back from it.
- Practice vaults and retries keep the same ledger, so all of this covers them.
- Proved: in the ledger, the pole never gives back more than went into it, and nothing goes in or out uncounted. Speed, bend, height and losses always add up to the work that she has done.
- Proved: she starts with only the energy of her height. On the runway the pole is empty, she gains no height, and her muscles pay for no more than the speed that she has earned. In the air, all the energy that she gains is counted as returned by the pole. Once she lets go, it gives nothing more.
- Proved: in the air her muscles work only while she holds the pole and moves her body. That work all goes into the pole, and is no more than the move bends it. She can't take a move back and be paid for it again.
- Only tested: the formulas that those proofs take as given, for the speed that taps earn, where her hand is and what a bent pole holds. So is the total that her muscles add in the air, which stays under 1,350 J, and that the ledger matches the motion, the bend and the ribbon that are drawn.
- Only tested: the pole pushes with the force that its bend gives, in every stage.

**The note names the stage with the largest measured loss against the best vault.**
- Proved: if any stage lost height, the note names the one that lost most, and gives that stage's advice. A tie goes to the earlier stage. If no stage lost, none is named.
- Proved: each stage's loss comes from the same measurements in both vaults. The five losses add up to the difference in height, so a lower vault always has a stage named.
- Proved: the best starts as the coach's, and gives way only to a higher vault that cleared its bar. It's at least as high as each clearance in this contest, apart from any that came back from a save.
- Only tested: taking the measurements, timing the swing, and the wording of the advice. So is saving the best vault, replaying it, and hearing of one from another tab. If that save is lost, the ghost may be lower than a clearance on her scorecard.

**A vault is never its own ghost.**
- Proved: in a contest, the note and the ghost use the best vault that the tab knew of at her verdict, which is when the vault is first saved. In practice, which saves nothing, it's the best as she lands. A vault that's replayed later keeps that note and that ghost.
- Only tested: that a best which another tab saves in between is taken up afterward, and that a vault that she left the page in isn't finished there if she comes back.
- A new vault can still be just like its ghost, as when she watches the best one again in practice.

**A pole or a higher grip that the note suggests would have made that attempt good for more.**
- This is checked each time, by playing the attempt again on that gear. "A stiffer pole" or "a softer pole" means that at least one would do.
- Only tested: that replay, that the wording follows it, and that a clearance is never told that it fell short.

**Three misses in a row end the contest, and only cleared heights count.**
- Proved: a contest ends at three misses in a row and no sooner, and nothing is recorded after that. The score is the highest bar that was cleared. A miss never sets a record.
- Proved: within a contest, her attempts stand and the bar never comes down. Once she has set off, the vault is recorded once, against the contest's bar. The only way out is a saved contest that has gone further, before her verdict.
- Only tested: the scorecard's marks, and that a vault never counts twice after a reload, or with a second tab open.

**The bar falls only when she touches it.**
- Proved: going by where her limbs were measured, the bar falls just when one of them touches it. If none does, and each has gone over it, it's cleared, even if a limb reached under it before or afterward.
- Proved: she's good for the highest bar that all of her went over and none of her touched. If she knocked off the real bar, it's the highest such bar below that one.
- Only tested: measuring the heights at which a limb passes between the uprights, and drawing the bar. Whole vaults are set beside a separate measure of how near she came to the bar, and which way round it she went.

**Every mark that comes back on the scorecard is one that she made. If the last save is kept, they all come back, in order.**
- Proved: while the page is open, a vault is saved only once it has its verdict. The compiler checks that only the code that listens for the page going can save one sooner.
- Proved: a saved contest reads back the same, and a new game that takes it up has that very contest. If she left in mid-vault, or that vault had its verdict, the game has all of her attempts and one more, at that bar.
- Proved: a saved contest only replaces hers outside practice, and never between a vault's verdict and its end. Either it has all of her attempts and a bar that's no lower, or it's a later contest.
- "Later" goes by a count of her contests, which starts again if the save is lost. A tab that was already open can then replace newer marks with its own.
- Only tested: that the page saves at every change and as it goes, that it takes the contest up as it opens, and that tabs agree and don't otherwise save over each other's marks. So is that a vault that's cut short keeps any verdict that was shown, and sets its record.

**A saved contest that's missing or damaged never stops the game, or costs her the record, the best vault or her gear.**
- It's saved under a key of its own. Each time that it's read, it's checked against the contest's rules, and one that breaks them counts as missing.
- Proved: taking up a saved contest doesn't change the gear that's chosen, or lower the best vault that the tab knows of.
- Only tested: that the game goes on, and that what else is saved is left alone.

**Once a verdict has been shown, it doesn't change.**
- Proved: every finished vault has a verdict, and nothing changes one that has been given. It agrees with her measured height at the moment that it's given. The prompt says "Cleared!" or "Miss" when that's the verdict, and at no other time.
- Only tested: that it still agrees once she has landed, and so is the one on the scorecard. So is that the cheer comes in the air, and that each verdict is sounded once. For a verdict after a reload, see the scorecard's rule above.

**Nothing done in practice changes the contest, the record or the best vault.**
- Proved: the contest, with its last replay and note, is the same from the moment that she goes into practice until she's back. So is the best vault, unless a saved one comes from another tab. An attempt is only saved outside practice.
- Proved: a practice vault's note doesn't count it as a new best. The list holds her last five, newest first. Stopping a vault leaves the list alone, and brings back the replay before it.
- Only tested: that the browser's storage is left alone in every other way, and the note's wording.

**On the same gear, a retry moves exactly as the old vault did until she takes over.**
- Only tested: that rule itself, frame by frame on random vaults, and the moment of each handover. So is measuring a drag from there.
- Proved: until she takes over, nothing that she presses changes the vault or the commands that it's given next. Only "Watch again" keeps any of the old turn, and a contest has no retries.

It's proved that no control, and nothing that the page does by itself, can go back to an earlier contest, undo an attempt, lower a contest's bar, restart its vault or lose the best one. That rests on every change to the game going through `change` in keeper.stet. The compiler keeps other files to that, but only the page's tests would notice a second way in that was added to keeper.stet itself.

It's only tested that she always lands, and that the physics never stops with an error. The proofs take both for granted.

What the page shows is only tested. The tests play whole vaults by mouse, touch and keys, and read back the figures and some of the canvas's pixels. They hear which tones are played, but nothing checks how those sound.

## Where the brief was silent

- A vault is *good for* the highest bar that she would have passed over and left standing. It clears the bar if it's good for that height or more, but it only scores the bar's height.
- The bar falls when a limb's middle comes within 7 cm above or below it. A limb's thickness counts only that way, so a sideways brush isn't a miss.
- A limb may reach under the bar on the way up, or swing back under it afterward, but not into it. If it does, the bar falls, and the vault is good only for a lower one.
- Each attempt gets one verdict, shown and sounded once, and it's the one on the scorecard. "Cleared!" comes in the air, once all of her is over and nothing can bring a limb back into the bar. That's known when her turn is finished, or when she gets ready to land. "Miss" comes when she strikes the bar, or has fallen too low to get over it.
- The best vault is the one that was good for the most, among those that cleared their bar. It's the coach's until you beat hers, so the first attempt has a ghost too. A new best is compared with the one before it, and of two that are as good, the earlier stays.
- Stages are measured in centimeters, and a tie goes to the earlier one. If she leaves the pole before she's upside down and still gets to the bar, all that follows counts as the swing, in her vault and in the ghost's.
- The note suggests a softer pole, or a stiffer one, only if the same attempt is good for more on some pole that way, at her grip. It suggests a higher grip only if the same attempt is good for more with one 10 cm higher, or 4.60 m if that's lower. The same attempt is her own taps and drags, at the same moments, at the same bar. A lower grip is suggested without being tried.
- A swing begins with the stroke that takes her a third of the way to upside down. A stroke ends once she has been still for about a tenth of a second, so an earlier one that stopped short of that third is a slip. It moves her, but the advice on timing ignores it.
- A vault that peaks more than 20 cm before the bar is told that the pole stalled short of it only if it missed. A clearance is told that she peaked before the bar.
- A run is too slow for her gear if it's more than 0.05 m/s under what that needs. The note then gives both speeds, after an early peak or after "The timing was good". They get a second decimal place if they'd otherwise look the same.
- The bar's label moves to the runway's side as she crosses, and is drawn behind her. A stage that's narrower than its name still gets it, with the names nudged apart.
- The ribbon's time is even for 1.8 seconds after the takeoff, and is then squeezed so that any vault fits.
- You may pass to a higher bar. Your misses go with you, and the bar never comes down.
- The browser keeps your contest, your highest bar, your best vault, your gear and the sound switch. A record is saved once she has landed, or her vault has been played out. Open tabs share the best vault.
- If she goes to practice from the top of the runway, that's where she comes back to. In practice, "Back to the contest" waits until she has landed or stopped. "Stop" also works before she sets off.
- She's upside down once nine tenths of the swing is done, as she is for the prompts and the note. If the old swing wasn't quite finished then, a retry from the turn finishes it as it did before. On other gear she may never get upside down, and then you only watch.
- Only the arrow keys count as held at a handover. The plant needs a new press of Space.
- "Watch again" is a practice vault like any other, so it gets its verdict and is listed. No retry stands out if the note names no stage, or if the one for that stage is unavailable.
- Going to another page in mid-vault counts as closing this one, even if she comes straight back. Switching tabs only pauses her, and leaving while she waits at the top of the runway costs nothing.
- A browser has one contest, which its open tabs share, so that an old tab can't save over newer marks. A tab that's in practice catches up when she comes back. If she leaves one tab between a verdict and her landing, and opens another or plays on there, that vault is played out as after a reload. A press that finds the contest changed in that way only brings it up to date. If two tabs do come to differ, as after a failed save, the one that saves last is kept.
- The best vault is saved as its commands, and measured again as the page opens and as each vault ends. Your highest bar stays, even if a change to the physics means that the vault that set it would now miss. That best vault is forgotten.
- The physics is a model for play. Her arms steer a little toward the bar, which adds no energy. Her muscles do add some in the swing and the turn, which is why the ribbon grows.
- What her muscles put into the pole counts as stored, and "stored" is a running total. So the pole can return more than it ever holds at once, and she can come off it with more than she ran in with.
- She lets go after three and a half seconds, if a soft pole is still lifting her.

## The code

In site/src, rules/ has the simulation and the rules, with no vars or views. meet.stet there ties them together, practice.stet and retry.stet have what's particular to practice, and card.stet has what's saved of the contest. keeper.stet holds the page's `Meet` and saves its contest, saved.stet has the browser's storage, game.stet has its controls and its clock, pointer.stet and keys.stet have the input, draw/ the canvas, and views/ the markup.

The page uses Stet's look, icons and storage. It leaves out extra/data_table, since the scorecard is a row of chips, the practice list is five buttons and the stages are a bar chart, with nothing to sort. It leaves out widgets/dialog, since a modal result would hide the last replay, and widgets/shortcuts, which doesn't hear a key being let go. Escape is handled with the other keys.
