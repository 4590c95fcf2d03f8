# Bib Numbers at a Glance

A number entry drill for race photo taggers. It flashes a drawn finish photo, you key in the bibs, and it works out whether each slip came from your eyes, your memory or your fingers. Then it fits the next photo to you. A timed batch, which is as hard every time, measures your bibs an hour and wrong tags.

    stet run --watch    # serves it at http://127.0.0.1:8080
    stet release        # writes the site to site/dist

It's written in Stet, whose pages are experimental, and it has only been tried in Chromium. It has no server, and your latest 20 shifts and 20 batches are kept in your browser.

## Using it

A shift is ten photos and two copying rounds, and ends with a report. Type each bib, in any order, and press Enter or Space after it. An entry holds ten keys, and is set smaller after seven so that they all show. Type `?` for a digit that's fully covered. With Shift held, a digit key on the top row gives its digit, unless it types `?` or `/` on your keyboard. On a number pad, `/`, `*` and `.` do for `?`, `+` for Enter and `-` for Backspace. A key that's no digit is never taken for a wrong key: a letter is ignored, and the pad's other keys keep their meanings, though they touch its digits.

There's a keypad on the screen too. Each tap on it counts once, in the order that your fingers went down, however they overlap. A key is typed once its finger and all the earlier ones are up. A finger that scrolls or zooms the page, or slides more than 15 pixels, types nothing. A touch that begins in the first 0.4 s of a review or a result doesn't press its button, so a double tap skips neither.

In any window from 320 by 200 up, at font sizes up to 24, each entry and each number to copy can be seen whole, or scrolled to.

While the entries are on show, Tab goes to the next one and Shift+Tab to the one before. Tab does nothing in the last, and never hands a round in. Shift+Tab from the first goes to the masthead, and Tab comes back through it.

A photo goes when its time is up or you start typing. If you press Escape or leave the window while it's showing, it doesn't count, and you get a new one. Nor does a round that you leave for another screen, or reload, before handing it in, and what you typed in it is discarded.

A round is kept only if the saved history is still what it was when that round was dealt. If another tab has handed one in or started over meanwhile, nothing is saved, and the page says that the round didn't count. Enter or "Carry on" then goes on from the saved history, or to the report if the other tab finished the shift.

## Its rules

- Bibs may be entered in any order, and each entry is matched to at most one bib. There's one slot for each runner. Exact entries are matched first, then those with one slip, then shifted hands, and then as many others as can be. An entry that's like no bib, or repeats a right one, is matched to none. A slip that spells another runner's bib is taken as that bib, or a repeat of it, so its own bib is missed.
- **A missed Enter** is no slip, and costs nothing. When you hand in a photo, in the drill or a batch, each entry that's exactly twice as long as its bibs is split in the middle, so long as you've left an entry empty for each second half. With too few empty entries, nothing is split, as in 420286, 517903 and one empty entry for three runners. A question mark counts toward an entry's length, and an entry of question marks alone isn't empty here. The halves needn't be right, and are your entries from then on. The review says once that you missed an Enter, however many you did. Nothing is split while you type, or in copying.
- In a photo, an entry is like a bib if it has one of its digits, and no more against it than for it: a right or swapped digit is two for, a wrong or extra one is two against, and a near miss or one that's left out is one against. A near miss is a lookalike, a neighboring key, or any wrong digit for one that's creased or partly hidden. A question mark in a digit's place counts neither for nor against, and an extra one counts against as any extra key does: 4???? is like 48213 but not like 482, and 4 is like neither.
- In a photo or in copying, an entry is a *shifted hand* for a bib if it's as long, has a question mark for any cover, and every other digit is the neighboring key in one and the same direction: left or right, or on the number pad also up or down, where both 1 and 2 are above the 0. It's like that bib, and is lined up place for place, even if another lineup would earn points. The review says once that the hand was one key along, and each digit counts as a neighboring key from then on. A hand that's only partly shifted, or runs off the digits, is judged slip by slip, and such an entry can be matched to a number that it wasn't typed under.
- Each right digit earns a point, and so does a question mark for a covered one. A guess at a covered digit earns nothing, even if it's lucky. A bib is *tagged* when its entry is exactly right.

| A slip in a photo | Is put down to |
|-|-|
| A lookalike digit, or a creased or partly hidden one that's wrong or left out | The eyes |
| Any two digits swapped, one that's left out or made up, or a whole bib missed | The memory |
| A neighboring key, or an extra key that's at or beside the one typed next to it | The fingers |
| Each digit of a shifted hand, whatever its wear, its lookalikes or your habits | The fingers |
| A covered digit that's guessed or skipped | None of those, and it's counted apart |

Where an entry can be lined up in several ways, a near miss or a worn digit that's left out is taken as likelier than a slip of memory. A question mark for a digit that could be read counts as leaving it out, so for a clear digit it's the memory's, however short the flash. A missed bib is all the memory's, and even its covered place counts as a forgotten digit.

Every slip in a copying round is the fingers'. Copying also settles two doubtful cases: a swap of digits that are side by side, and a neighboring key that could as well be a misreading. They go to the fingers if, over your last 36 rounds, you've made that kind of slip in copying, and at least half as often per digit as in photos. Neighbors are keys that share an edge, on the top row or the number pad, whichever the round's last digit was typed on, even if you used both in that round.

Your **pace** in copying is the digits that you copied rightly, which are the round's points, for each minute, rounded down. Time runs from your first digit or question mark until you hand in, and includes pauses and corrections. Any one wait between keys counts for 5 s at most. Every key that a round uses ends a wait, and so does choosing an entry, but a letter doesn't. For several rounds, the report divides their total digits by their total time. Rounds that were saved before they were timed in this way are left out of the pace, and otherwise count as usual.

| After a photo with | The next has |
|-|-|
| A misseen digit, or a missed bib | A fifth more time for each digit, up to 1 s |
| A forgotten digit, or a missed bib | Fewer digits in all, down to one runner with three, and after that more time |
| No slips, or only the fingers' | A tenth less time for each digit, down to 0.08 s. Every second one in a row adds digits, up to four runners with five each |
| A guessed or skipped cover, and no other slips but the fingers' | The same time and digits, and the run of clean photos starts again |

Up to four digits that you've misread or mistyped for one another in the last 12 rounds are dealt three times as often as the rest.

These causes are sensible guesses and not measurements: a forgotten digit can land on a lookalike by chance. The list of lookalikes is a judgment too.

## A timed batch

The first screen and the report offer a batch, even during a shift. It has 12 fresh photos: 1, 2, 3 and 4 runners with three digits, then with four, and then with five, which is 30 bibs. Your level and practice digits play no part, and a batch never changes them, or your shifts or habits.

- **Typing.** Each photo stays in view with its entries, one for each runner, and the keys are the drill's. Enter in the last entry hands it in, and the next comes at once. Enter and its stand-ins do nothing for 0.4 s after a photo appears, or comes back from a pause.
- **The clock** runs just while a photo is in view. Escape or leaving the window stops it, and hides the photo and its entries. Enter or "Carry on" brings them back, however short the pause. A batch that you leave for another screen, or reload, is discarded.
- **Marking.** A bib is tagged as in the drill. An entry is *safe* if it's as long as some bib in its photo, and each of its digits can be seen in that place on that bib, as 48?1 is for 4821. One with no digits is empty. Every other entry is one *wrong tag*, even a repeat of one, or a lucky guess at a cover. There are no points or causes.
- **The result** has the bibs tagged, the wrong tags, the time to the nearest tenth of a second, and *bibs an hour*: those tagged for each hour of the exact time, rounded down. It shows again each photo with an untagged bib, with the halves of any entry that was split. It offers another batch, by a button that doesn't take the focus and is off for the first 0.4 s, so neither Enter nor a double tap on the keypad leaves it.
- A batch **passes** with at least 27 tagged and no wrong tag. That pass mark is a judgment, and not a measured standard.
- **Keeping.** A finished batch is kept whatever other tabs did meanwhile, even "Start over", and never stops their rounds from counting. The report lists the latest 20, newest first. The *best* of those 20 is the one that passed with most bibs an hour, as rounded down, and the earlier in a tie. "Start over" erases the batches too.

## Its limits

- A missed Enter with a key too many or too few isn't forgiven.
- The report's chart is blank in high contrast.

## What's proved

These hold for all bibs and entries, whenever the code returns. They're proved of the rules in site/src/rules and taps.stet, and the page's use of those rules is only tested. The last three under Keeping are the exception, and are proved of the page itself. Where a rule speaks of marking entries, it means those that are handed in, after any split.

**Marking**

- The same entries get the same marks in any order.
- No entry is matched to two bibs, and each lineup holds exactly its own bib and its own entry.
- A bib is tagged if the entry that it's matched with is exactly right, and only then. An entry that's exactly right always tags a bib that reads that way, whatever is entered with it, and a repeat of it is never a try at a bib that reads otherwise.
- A place counts as right just when it's lined up with its own answer. A digit that wasn't typed earns nothing, and nor does a key that's nowhere on the bib. An exact entry earns every point, and no other of its length does, though a longer one can. That a partly right entry gets a point for each right place is only tested.
- What's under a cover makes no difference to the bib that's marked. A bib earns at most its visible digits and one point for each question mark in its own entry, whatever the other entries have. A digit in a cover's place always loses the tag.

**A missed Enter**

It's only tested that the drill gives you a slot for each runner, splits by the length of the photo's bibs, and splits nothing in copying.

- Entries are split exactly by the rule above, and no key is lost, made up or moved. With no entry of twice the bibs' length, or too few empty ones, they're left as they were.
- Splitting never gives you more entries than you had slots.
- If you left an entry empty for each missed Enter, two bibs in one entry are handed in as if you'd typed them apart, and so get the same marks.
- The order of your entries makes no difference to which are split, and question marks in place of digits add no wrong tag, whether or not they're split.

**Causes**

- Each wrong step of a lineup is counted as exactly one slip, except in a number that was passed over in copying.
- In a photo, each of those gets the cause in the table above, with the doubtful cases settled by your habits. Every slip in copying is the fingers'. That the lineup has found the step that you really took is only tested.
- In a photo's bib that got an entry, a cover that's lined up with a digit or with nothing is never put down to eyes, memory or fingers. A question mark that's extra or out of order can be. A wrong digit in such a bib is the fingers' only if its key is a neighbor, and a doubtful one or a swap only if you have that habit or the whole hand was shifted.
- In a photo or in copying, an entry that's matched to a bib for which it's a shifted hand is never blamed on your eyes or memory, and each of its digits is a neighboring key. That it gets matched, and in its turn, is only tested.
- Neighbors are just the keys that share an edge on a top row or a number pad. Lookalikes go both ways, and their list is only tested.
- You're given a habit exactly by the rule above, and so never without such a slip in copying. Picking your last 36 rounds, and counting each round's keyed digits, are only tested.

**Pace**

- The pace of any rounds is the timed copying rounds' points for each minute of their saved time, rounded down. There's none just when they have no time. So a round that took longer and got no more right never has the better pace.
- The stopwatch starts at a digit or question mark, and each later key adds its wait, up to 5 s. That it hears each key, starts afresh for each round and is saved with it is only tested.

**Adapting and dealing**

Each change starts from your saved level. That this is the level of the photo you just saw is only tested.

- Within the limits above, a slip of the eyes or a missed bib earns a fifth more time for each digit, and one of memory earns the next size down. After any of those, or a guess, the next photo never has more runners, more digits in all or less time for each digit. A guess alone changes none of those.
- A clean photo takes off a tenth of the time, and every second one in a row adds digits. One whose only slips are the fingers' counts as clean, and copying leaves the level alone.
- A photo has its level's runners and digits, and no two of its bibs read the same, whatever is covered.
- There are at most four practice digits, and each is in the pool that digits are drawn from three times, where the rest are there once. A digit that gave trouble is passed over only for four that gave at least as much. Counting that trouble, and the draw itself, are only tested.

**A timed batch**

- It has those 12 photos, and no two bibs in one read the same. It's dealt from random numbers alone. Tilt, wear and even chances for the digits are only tested.
- A bib is tagged just when the drill would tag it. An entry is empty, safe or a wrong tag exactly by the rule above, so a right entry is never a wrong tag. Counting up a photo's tagged bibs and wrong tags is only tested, and your totals, your pass and the photos shown again all rest on those counts.
- Question marks in place of digits never add a wrong tag, and the order of the entries never matters.
- Until it's over, there's a photo to see just while its clock runs. A pause changes neither the time, the photo nor the entries, and nothing can be typed during one. It's only tested that the clock keeps true time, that Escape and leaving the window pause it, and that a pause hides your entries.
- Enter changes nothing for 0.4 s after a photo appears or comes back. After that, in the last entry and only there, it hands in just what you typed, with any missed Enter forgiven.
- Its totals add up the counts of all its photos, and its time is the clock's. Bibs an hour, passing and the best follow from those as given above. A photo is shown again just when fewer bibs were counted as tagged than it has runners. Rounding the time, the result's wording, and that every wrong tag is in one of those photos, are only tested.

**Keeping**

- Taps that are waiting are typed in the order that they went down, each once, and none while its finger is down. A finger that drags loses no other finger's tap. Telling a tap from a drag or a click, and which finger came up, are only tested.
- A key goes on the end of the current entry, up to ten, and changes no other. Erasing is only tested.
- A round is kept with its level, and the tags, points and slips that it was marked with. It begins a shift just when the last has twelve rounds. Adding it to the history loses no earlier round, but for the oldest shift's when a 21st begins.
- Adding a batch to the list loses no other, but for the oldest of 20. That it's added to the newest saved list is only tested.
- A round is refused just when the history differs from an earlier copy, and the history is then left as it was. It's only tested that the copy is from when the round was dealt, and that nothing is written to storage after a refusal.
- However many tabs you use, the page adds a round only where its kind belongs. So a shift has copying as rounds 3 and 9, and ten photos once it's finished. One that an older version left out of order is kept as it is.
- On the page, only handing in a round, finishing a batch and "Start over" write to the browser's storage, and "Start over" only after a yes. That handing in adds to what's saved, and doesn't replace it, is only tested. This rests on Stet's experimental model of a page.
- A batch never hands in a round or starts over. That it's saved apart from your shifts, and so leaves them and any open round alone, is only tested.

## What's only tested

- That the lineup is the likeliest one, and the pairing of inexact entries the best. Both are compared with a search of every possibility, on small cases. In dealt photos, each kind of single slip is made, and has to be found in its own bib. So are swaps of any two digits, pairs of slips in one bib, each shifted hand, and rough tries that compete with a good one.
- Where an entry stops being like a bib.
- Tilt and wear, the review's wording, and all of the report's figures but the pace.
- The page: its timing, keys, storage and drawings, and what it passes to the rules. Page tests see that each bib is in full view, and read back the reviews and reports. They read each digit by comparing its ink with a separate drawing of the ten digits, and it has to be upright. All ten are read that way, creased and not, and have to be marked right.
- A batch is compared with a plain model of its keys, its clock and its missed Enters. Page tests see that its bibs, entries and keypad are in view together, in windows down to 320 by 560 and 568 by 320. They also see that all ten keys of an entry show, there and in the drill, and that a double tap and Enter don't leave a result.
- Random runs of taps on the keypad, with up to four fingers down, are compared with pressing each key in turn. All touches are emulated, and no real phone or screen reader has been tried.
- test/real_browser.mjs tries the built site for what a page test can't: a window that loses the focus, a batch on the real clock, a number pad's key codes, a held Shift, three taps in every overlap with a phone's finger numbers and unsteady thumbs, that no entry or number to copy is cut off in 48 windows at four font sizes, the pixels of covers and digits in a flashed photo, and that no style or outer shape turns or mirrors a digit.

That a crease or a pouch leaves enough of each digit to tell it from the rest was only checked by eye.

## What's checked as it runs

A saved history is checked as it's read, and one that's damaged, or has a level or a shift's length out of range, gives a fresh start. The first screen and the report say so until a new history is saved. Saved batches are checked and announced in the same way, apart from the shifts. Any index or sum that isn't proved safe is checked too, and a failure ends just that event.

Run `stet prove --thorough` and `stet test --thorough --scripts` to check it all. A few of the tests need Chromium, and the script needs node too.

## The code

| In site/src | What it has |
|-|-|
| rules/ | Splitting, lining up, pairing, marking, diagnosing, pace, levels, history and batches, as plain functions |
| drill.stet, timed.stet, keys.stet, taps.stet | The state of the drill and of a batch, what the keys do, and the order of the keypad's taps |
| screens/ | The first screen, a round, a batch and its result, and the report |
| pictures/ | The photo, its runners and bibs, and the map of wrong keys, in SVG |

It uses Stet's look, icons, tabs, dialog and data table. It leaves out widgets/shortcuts, because a round's keys are typing and not commands, and it has to know which physical key each digit came from.
