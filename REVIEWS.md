# Reviews

## 2027-01-09, of f912100

**Tried.** The built page in Chromium, in real time, by keys, mouse and touch: a contest to its end, double clicks, each retry, Stop, reloads, Back and Forward in mid-vault, two tabs, a crashed tab, a killed browser, and storage that's blocked or stops saving. In page tests: full storage, a damaged contest beside an open tab, and 300 random steps. On the rules alone: about 20,000 vaults on every pole and grip, 5,000 of them with a ragged drag. In those, nothing panicked, she always landed, and each verdict matched her height. Each of the ragged ones replayed to the same frames, and her muscles added at most 1,329 J.

### Bugs

**1. After the browser is killed, a bar that she cleared comes back as a miss, and her record is gone.**
- Input: in a new browser, take the Willow at 4.00 m, and clear 3.10, 3.40 and 3.70 m without a break, which takes 36 seconds. Wait 3 seconds, kill all of the browser's processes with SIGKILL, and open the page in the same profile.
- Right: "3.10 m O, 3.40 m O, 3.70 m O" and a record of 3.70 m. README.md says that the scorecard comes back with every mark, and that a verdict that's been shown doesn't change. Even if the last saves are lost, she shouldn't be charged with a miss that she never made.
- Seen, in both of two tries: "3.10 m X", "Vault 3.10 m", no record and no warning. The last ticket's closing note knew that saves could be lost, but not that a mark could change.
- Also seen if saving stops after she sets off, as when storage fills up: "3.40 m XO" became "3.40 m XX" on a reload. Nothing was lost when only the tab crashed, or when the browser was killed 100 seconds after her last vault.

**2. A new best is compared with itself, if another tab opens before she lands.**
- Input: in a new browser, take the Willow at 4.00 m and vault 3.10 m well. At "Cleared!", open the page in a second tab, and then go back to the first.
- Right: the note that one tab gives, "Good for 4.74 m, a new best! The ghost is the coach's 4.29 m. The swing lost most: 19 cm." README.md says that a new best is compared with the one before it.
- Seen: "Good for 4.74 m. The ghost is your 4.74 m. No stage fell behind the ghost.", with 0 cm for every stage, and this same vault as its ghost. The scorecard and the record were right.

### For the owner to decide

README.md allows each of these, but they could hurt a player.

- **An old tab can wipe out newer marks once the saved contest is damaged.** Finish a contest, press "New contest", and leave that tab open. Replace the saved contest with nonsense, and clear 3.10 m in a new tab. The old tab doesn't catch up, and passing there empties the scorecard in both. The record stays.
- **A page that goes early in a vault costs her a miss,** and so can end her contest, though she may not have chosen to leave. Opening a second tab does the same. The ticket's reason for keeping the contest was that phones drop tabs unasked.
- **A lower grip is suggested without being tried.** In 67 of 852 such notes, the same attempt was good for less on every lower grip. With the Oak at 4.00 m, every tap 0.5 m late, a swing 0.19 s after the takeoff and a turn 0.47 s before the bar, she's good for 3.93 m. No lower grip makes more than 3.81 m.
- **"A stiffer pole" may not be the next one.** In 46 of 209 such notes, the next pole was worse, and the note doesn't say which to take. With the Willow at 4.55 m, every tap 0.1 m late, a swing at 0.2 s and a turn at 0.46 s, she's good for 4.49 m, and on the Ash for 4.23 m.
- **Advice on timing isn't tried either.** With the Willow at 4.40 m, perfect taps and a swing at 0.4 s, she's good for 4.84 m and is told "Drag up sooner". Swinging at 0.32 s makes 4.81 m, and on the ring, at 0.2 s, 4.72 m.
