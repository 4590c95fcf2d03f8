# Reviews

## 2027-01-09, after "Forgive a missed Enter between two bibs"

**No bug found.** All of this was tried on the built site, in Chromium:

- 120 batches of random entries, missed Enters and pauses, against a separate model of the rules. Their figures, the photos shown again, the latest 20 and the best all agreed.
- 400 photos in the drill, each typed once apart and once run together. The marks and the saved history were the same, and the review spoke of the Enter once. Nothing was split in copying.
- 23 shifts in a row, two tabs finishing batches together, "Start over" during another tab's round, and storage that's full, blocked or cut short.
- Touch screens from 320 by 560 and 568 by 320 up: all ten keys show, and a double tap and Enter leave the result in place. Each digit can be read when it's creased or behind a pouch.

### For the owner to decide

These follow README.md, but could hurt a tagger. The worst is first.

1. **With too few empty entries, nothing is split** (README.md's open question). For 1199, 5044, 6132 and 4643, she typed `11995044`, `61324643`, `?` and one empty entry. She read all four, but got 0 of 4 tagged, forgotten digits and an easier photo. In a batch, the like gave two wrong tags. The ticket could be read as asking for one of the two to be split.
2. **An entry of question marks blocks a split, though a batch's result calls it "Empty".** For ?93 and 917, `?93917` and `???` gave a wrong tag. The result lists "?93917 Wrong tag" and "??? Empty", so it looks as if she'd left an entry empty and wasn't forgiven.
3. **A missed Enter with one more slip is put down to memory.** For 337 and 664, `3376644` has one bounced key, and gave 0 of 6 points and "No entry came close to this bib" twice. Two missed Enters in a row do the same: `279698485` for 279, 698 and 485 was a wrong tag in a batch. The ticket forgives only an entry of exactly twice the length.
4. **The round's last digit decides which keys are neighbors.** For 10605, she typed `4060` on the number pad and `5` on the top row. The review said "4 is nothing like 1, in shape or on the keys", blamed her memory and made the next photo easier, though 4 is just above 1 on the pad.
5. **Extra keys cost no points.** For 7079?, `78097890?` has a second key beside every digit. It wasn't tagged, but earned 5 of 5 points and counted as clean. So typing both of two neighboring digits always gets the point.

## 2027-01-09, a second look

**Two bugs found.** This went where the review above didn't, on the built site in Chromium:

- 30 shifts with planted slips, on both keyboards, against a separate model of README.md. The causes, habits, levels, practice digits and the report's counts agreed in all 360 rounds.
- Copying with a shifted hand, and at different rhythms. Two thumbs on the keypad, and double taps and clicks that start a round or a batch. Touches were emulated, and no real phone was used.
- Large text, narrow windows, turning a phone during a flash, high contrast and a slow processor.
- A shift saved by the version of f377d22, leaving a batch and coming Back, sorting the shifts, and "Start over" with storage full. All of those were right.

### Bugs, worst first

1. **Two taps that overlap on the screen's keypad are both lost, and her memory is blamed.**
   - *Input:* On a 390 by 800 touch screen, a first photo has 728 and 60?. She taps 7, and then 2 and 8 with two thumbs, so that the 8 goes down 10 ms before the 2 comes up. Then she enters 60?.
   - *Right answer:* The entry is 728, and both are tagged, since she pressed the right keys in order. Two taps that are 10 ms apart both count.
   - *What it did:* The entry stayed 7. The review gave 1 of 2 tagged, "Forgotten. The 2 was left out" and "Misseen" for the creased 8, and made the next photo easier. In a batch, 39317 became the wrong tag 393, which failed an otherwise perfect batch. It happened at each of five tries.
2. **A copying round's fourth entry can be cut off, so she types it blind.**
   - *Input:* Reach round 3 in a 640 by 360 window with the browser's font size at 24, or in 568 by 320 at 20, or in 480 by 320 at the usual 16.
   - *Right answer:* All four numbers and entries can be seen, or scrolled to. The ticket says that the last key stays in view, on a phone too, and the round can't be handed in without that entry.
   - *What it did:* The fourth entry was below the dark frame's edge, wholly in the first two cases and nine tenths of it in the third. Neither typing in it nor the wheel brought it into view. In 320 by 200, which is 1280 by 800 at 400% zoom, the fourth number to copy was hidden too.

### For the owner to decide

README.md doesn't rule these out, but they could hurt a tagger. The worst is first.

1. **In copying, an entry can be marked against a number that it wasn't typed under.** With her hand one key to the right on the top row, she typed `93542` under 82431 and `55335` under 44224, and copied the other two rightly. That's ten neighboring keys. The review crossed the two entries over, found just two such keys, and said "24 became 42: the order was swapped". That gave her a habit, so her swap in the next photo was put down to "you swap keys when copying", and the photo after it got less time. With two numbers shifted, 47 of 100 rounds were crossed and 4 reported a swap. With all four, it was 96 and 13. Entries may come in any order, and an earlier ticket left copying as it was, but each of these has its own box under its own number.
2. **"Digits copied a minute" can rank a slow round above a fast one.** Twenty digits at an even pace, in 5.1 s, gave 236. Twenty in bursts of three and two, in 10.4 s, gave 480, where she really copied 116 a minute. Neither the page nor README.md says that pauses are left out.
3. **Shift that's held a moment too long after `?` spoils the next digit.** On a US top row, `3?58` with Shift still down for the 5 and the 8 gave the entry `3??`. The 5 was dropped, and the 8 became a question mark. By README.md's table, that slip of the fingers goes to her memory.
4. **In high contrast (forced colors), the report's "Photo by photo" chart is blank.** Its blocks and their key can't be seen. The entries and the figures can.
