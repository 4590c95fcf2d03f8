# Reviews

## 2027-01-09, after "Forgive a missed Enter between two bibs"

**No bug found.** All of this was tried on the built site, in Chromium:

- 120 batches of random entries, missed Enters and pauses, against a separate model of the rules. Their figures, the photos shown again, the latest 20 and the best all agreed.
- 400 photos in the drill, each typed once apart and once run together. The marks and the saved history were the same, and the review spoke of the Enter once. Nothing was split in copying.
- 23 shifts in a row, two tabs finishing batches together, "Start over" during another tab's round, and storage that's full, blocked or cut short.
- Touch screens from 320 by 560 and 568 by 320 up: all ten keys show, and a double tap and Enter leave the result in place. Each digit can be read when it's creased or behind a pouch.

### For the owner to decide

These follow README.md, but could hurt a tagger. The worst is first.

1. **With too few empty entries, nothing is split** (README.md's open question). For 1199, 5044, 6132 and 4643, she typed `11995044`, `61324643`, `?` and one empty entry. She read all four, but got 0 of 4 tagged, forgotten digits and an easier photo. In a batch, the like gave two wrong tags. The ticket could be read as asking for one of the two to be split.
2. **An entry of question marks blocks a split, though a batch's result calls it "Empty".** For ?93 and 917, `?93917` and `???` gave a wrong tag. The result lists "?93917 Wrong tag" and "??? Empty", so it looks as if she'd left an entry empty and wasn't forgiven.
3. **A missed Enter with one more slip is put down to memory.** For 337 and 664, `3376644` has one bounced key, and gave 0 of 6 points and "No entry came close to this bib" twice. Two missed Enters in a row do the same: `279698485` for 279, 698 and 485 was a wrong tag in a batch. The ticket forgives only an entry of exactly twice the length.
4. **The round's last digit decides which keys are neighbors.** For 10605, she typed `4060` on the number pad and `5` on the top row. The review said "4 is nothing like 1, in shape or on the keys", blamed her memory and made the next photo easier, though 4 is just above 1 on the pad.
5. **Extra keys cost no points.** For 7079?, `78097890?` has a second key beside every digit. It wasn't tagged, but earned 5 of 5 points and counted as clean. So typing both of two neighboring digits always gets the point.
