# Reviews

## 2027-01-09, of f912100

**Tried.** The built page in Chromium, in real time, by keys, mouse and touch: a contest to its end, double clicks, each retry, Stop, reloads, Back and Forward in mid-vault, two tabs, a crashed tab, a killed browser, and storage that's blocked or stops saving. In page tests: full storage, a damaged contest beside an open tab, and 300 random steps. On the rules alone: about 20,000 vaults on every pole and grip, 5,000 of them with a ragged drag. In those, nothing panicked, she always landed, and each verdict matched her height. Each of the ragged ones replayed to the same frames, and her muscles added at most 1,329 J.

### Bugs

**1. After the browser is killed, a bar that she cleared comes back as a miss, and her record is gone.**
- Input: in a new browser, take the Willow at 4.00 m, and clear 3.10, 3.40 and 3.70 m without a break, which takes 36 seconds. Wait 3 seconds, kill all of the browser's processes with SIGKILL, and open the page in the same profile.
- Right: "3.10 m O, 3.40 m O, 3.70 m O" and a record of 3.70 m. README.md says that the scorecard comes back with every mark, and that a verdict that's been shown doesn't change. Even if the last saves are lost, she shouldn't be charged with a miss that she never made.
- Seen, in both of two tries: "3.10 m X", "Vault 3.10 m", no record and no warning. The last ticket's closing note knew that saves could be lost, but not that a mark could change.
- Also seen if saving stops after she sets off, as when storage fills up: "3.40 m XO" became "3.40 m XX" on a reload. Nothing was lost when only the tab crashed, or when the browser was killed 100 seconds after her last vault.

**2. A new best is compared with itself, if another tab opens before she lands.**
- Input: in a new browser, take the Willow at 4.00 m and vault 3.10 m well. At "Cleared!", open the page in a second tab, and then go back to the first.
- Right: the note that one tab gives, "Good for 4.74 m, a new best! The ghost is the coach's 4.29 m. The swing lost most: 19 cm." README.md says that a new best is compared with the one before it.
- Seen: "Good for 4.74 m. The ghost is your 4.74 m. No stage fell behind the ghost.", with 0 cm for every stage, and this same vault as its ghost. The scorecard and the record were right.

### For the owner to decide

README.md allows each of these, but they could hurt a player.

- **An old tab can wipe out newer marks once the saved contest is damaged.** Finish a contest, press "New contest", and leave that tab open. Replace the saved contest with nonsense, and clear 3.10 m in a new tab. The old tab doesn't catch up, and passing there empties the scorecard in both. The record stays.
- **A page that goes early in a vault costs her a miss,** and so can end her contest, though she may not have chosen to leave. Opening a second tab does the same. The ticket's reason for keeping the contest was that phones drop tabs unasked.
- **A lower grip is suggested without being tried.** In 67 of 852 such notes, the same attempt was good for less on every lower grip. With the Oak at 4.00 m, every tap 0.5 m late, a swing 0.19 s after the takeoff and a turn 0.47 s before the bar, she's good for 3.93 m. No lower grip makes more than 3.81 m.
- **"A stiffer pole" may not be the next one.** In 46 of 209 such notes, the next pole was worse, and the note doesn't say which to take. With the Willow at 4.55 m, every tap 0.1 m late, a swing at 0.2 s and a turn at 0.46 s, she's good for 4.49 m, and on the Ash for 4.23 m.
- **Advice on timing isn't tried either.** With the Willow at 4.40 m, perfect taps and a swing at 0.4 s, she's good for 4.84 m and is told "Drag up sooner". Swinging at 0.32 s makes 4.81 m, and on the ring, at 0.2 s, 4.72 m.

## 2027-01-09, of d6f79d6

This one looks where the one above didn't. The code is the same, so that one's bugs still stand.

**Tried.** On the rules alone: 20,000 vaults on every pole and grip, with bars from 3.10 m to 4.80 m. Each verdict was set beside a separate measure of how near her limbs and the pole came to the bar, and the advice beside what she did. In the built page, in Chromium and in real time: play by keys with the focus on other controls, a held Enter, a mouse that wobbles, late plants, scrubbing by mouse and keys, five phone sizes, turning a phone in mid-air, reduced motion, a processor four times slower, and 17 damaged saves of the contest, the records, the gear and the sound switch. Nothing panicked, and no damaged contest cost her the record.

### Bugs

**1. A vault that goes well over the bar without touching it is a miss, and the bar falls by itself.**
- Input: in a new browser, take the Reed at 4.20 m, and pass three times, to 4.00 m. Tap on every mark. Hold ↑ from 1.23 seconds after the plant, which is a somewhat late swing, and → from 2.8 seconds after it. On the rules, `Technique { swing_delay: 0.36 }` with that gear and bar is much the same vault.
- What she does: as she swings, a foot reaches between the uprights at about 2.2 m, far under the bar, and comes back. Then all of her goes over, at 4.88 m or higher. No limb's middle is ever within 28 cm of the bar.
- Right: "Cleared!", "4.00 m O" and a new best of about 4.8 m. README.md says that the bar falls when a limb's middle comes within 7 cm of it, and that a vault is good for the highest bar that she would have passed over and left standing. With ↑ 0.18 seconds sooner, she clears it and is good for 4.72 m.
- Seen, in all of four tries: the bar drops as her feet go over, more than a meter above it, and the scorecard reads "4.00 m X". The note says "Good for 2.13 m", and "The turn lost most: 272 cm. The timing was good, but she got less from her push." So it costs her a miss, and sends her to work on the wrong stage.
- How often: in 90 of the 20,000, she went over a bar that fell with no limb ever within 12 cm of it, against 3,311 that were cleared. They were on the Reed, the Willow and the Ash, at bars from 3.10 m to 4.70 m, and all swung 0.28 s or more after the takeoff. They were called good for 0.74 m to 2.99 m.
- README.md also says that it's proved that a bar "that all of her passed over, and didn't swing back into" is cleared. A player would take that to rule this out.

### For the owner to decide

- **A wobble of the mouse turns the swing's advice around.** Take the Willow at 4.20 m, and let the mouse slip up 9 pixels just after the takeoff. Drag up 1.55 seconds after the plant, about 0.8 seconds after the ring. She's good for 4.31 m, and is told "She swung before the pole had bent, which braked her. Hang a moment longer." Hanging 0.15 seconds longer makes 2.57 m and a miss, and 0.15 seconds less makes 4.83 m. With no wobble, she's told that she swung late.
- **A contest's vault can be started by accident, and then can't be stopped.** Both of these gave "3.10 m X":
  - At the top of the runway, Tab to "Practice" and press Space. She sets off, and the button isn't pressed. Space also sets her off from a pole, "Pass" or the sound switch.
  - At the top of the runway on a phone, swipe up on the stadium to scroll to the poles. She sets off, and the page doesn't scroll.
- **A small phone on its side hides the top of a high vault.** At 667 by 375 and at 568 by 320, a 5.00 m bar, its label and all of her that's above it are behind the scoreboard's dark strip. At 844 by 390 they're clear.
- **A damaged best vault takes the record with it.** Clear 3.10 m, change the grip in the saved best vault to 900, and reload. The scorecard still reads "3.10 m O", but there's no record and no notice.
