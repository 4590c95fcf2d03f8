# Bib Numbers at a Glance

This is a drill for the people who type bib numbers from race photos. It flashes a drawn finish photo, you key in the bibs, and it works out whether each slip came from your eyes, your memory or your fingers. Then it fits the next photo to you. A timed batch, which is as hard every time, measures your speed and your wrong tags.

It's a web page with no server, so your results stay in your browser.

## Getting started

You need Stet, and node 22.15 or later. Run this in the project's folder, and open http://127.0.0.1:8080.

    stet run --watch

To host it, run `stet release`, which writes the site to site/dist.

### Play a shift

A shift is ten photos and two copying rounds, and takes about three minutes.

1. Click "Start a shift". The first photo has two runners, and shows for three seconds.
2. Type each bib, in any order, and press Enter after it. Type `?` for a digit that's fully covered, and leave an entry empty if you've forgotten its bib. There's a keypad on the screen too.
3. Read the review, which lines your entries up with the bibs and explains each slip. Press Enter to go on.
4. In rounds 3 and 9, copy four numbers that stay in view. That measures your fingers alone.
5. After round 12, the report says where your digits went. "My report" opens it at any time.

Say the bibs are 420 and 286, and you enter 236 and 402. You get 3 of 6 points, and the next photo is easier. Your own photos are random, but a test's first photo is always that one, so this command plays the round:

    stet eval site/src/page_tests/review.tests 'remarks(tag_first_photo(["236", "402"]))'

Its answer is what the review says:

    ["Forgotten. 20 became 02: the order was swapped.", "Misseen. 8 looks like 3."]

### Play a batch

Click "Start a batch", on the first screen or in the report. Each of its 12 photos stays in view while you type its bibs, and Enter in the last entry brings the next. Escape stops the clock. If you tag all 30 bibs at 5 s a photo, the result is 1,800 bibs an hour. To pass, tag at least 27 with no wrong tag, so type `?` for a digit that you aren't sure of.

## What's proved

These hold for all bibs and entries, whenever the code returns. All but the last are about the plain functions behind the page. [The rules](#the-rules) explain the terms.

- **Marking.** The order of your entries makes no difference, and no entry is matched to two bibs. A bib is tagged just when its matched entry is exactly right, and a right entry always tags its bib. A digit that you didn't type earns nothing, and nor does a guess at a cover.
- **A missed Enter.** Entries are split exactly by the rule, and no key is lost, made up or moved. If you left enough entries empty, two bibs in one entry get the marks that they'd have got apart.
- **Causes.** Each wrong step of an entry's lineup is one slip, with the cause that the table and your habits give it. Every slip in copying is the fingers', and so is each digit of an entry that's matched as a shifted hand. Neighbors, and the habits that given rounds earn, follow their rules.
- **Pace.** It follows from the rounds' points and saved times by its rule, and the stopwatch counts each wait up to 5 s. A round that took longer and got no more right never has the better pace.
- **The next photo.** Your saved level changes as the table says, so a slip of the eyes or the memory never makes it harder. A photo has its level's runners and digits, and no two of its bibs read the same. The practice digits are those that were counted as most troublesome, up to four.
- **A batch.** It has its 12 photos, whatever your level, and tags a bib just when a shift would. Each entry is empty, safe or a wrong tag by the rule, and question marks in place of digits never add a wrong tag. There's a photo to see just while the clock runs, and Enter can't skip one in its first 0.4 s. The totals, bibs an hour, the pass and the best follow from the photos' counts and the clock.
- **Typing.** Waiting taps are typed once each, in the order that they went down. A key goes on the end of the current entry, up to ten, and changes no other.
- **Keeping.** A round is kept as it was marked, and is refused just when the history differs from an earlier copy. Adding a round or a batch loses nothing but the oldest of 20 shifts or batches.
- **The page.** However many tabs you use, copying is added only as rounds 3 and 9. A batch never hands in a round. Only handing one in, finishing a batch and a confirmed "Start over" write to storage. This rests on Stet's experimental model of a page.

## What's only tested

The rest is tested and not proved. These are the main parts.

- **Finding the slip that you really made.** That's the likeliest lineup, the best pairing of inexact entries, where an entry stops being like a bib, the list of lookalikes, and a point for each right place of a partly right entry. Tests plant slips and shifted hands in dealt photos, and compare small cases with a search of every possibility.
- **Counting.** That's a batch photo's tagged bibs and wrong tags, on which your totals and your pass rest. It's also the rounds and digits that go into habits and practice, the random draws, and the report's figures for shifts, apart from the pace. A batch is compared with a plain model.
- **All that the page gives the rules.** That's what each key and touch means, erasing, the clocks and pauses, which entries are split, the level that a photo was dealt at, and which saved history or list is compared and added to. It's also the hold on a review or a result, and that batches leave your saved shifts alone.
- **All that the page shows.** Tests read back the reviews, results and reports, and read each drawn digit by its shape. They see that a batch's bibs, entries and keypad are in view together, in windows down to 320 by 560 and 568 by 320. Scripts try the built site for focus and keys, touch, layout in 48 windows at four font sizes, and pixels.

Saved data is checked as it's read. Any index or sum that isn't proved safe is checked as it runs, and a failure ends just that event.

## The rules

### Keys and taps

- Enter or Space ends a bib. In copying, it goes to the first empty entry, and hands in once there's none. An entry holds ten keys, and is set smaller after seven so that they all show. In any window from 320 by 200 up, at font sizes up to 24, each entry and each number to copy can be seen whole, or scrolled to.
- On a number pad, `/`, `*` and `.` do for `?`, `+` for Enter and `-` for Backspace. With Shift held, a digit key on the top row gives its digit, unless it types `?` or `/` on your keyboard. A key that's no digit is never taken for a wrong key: a letter is ignored, and the pad's other keys keep their meanings, though they touch its digits.
- While the entries are on show, Tab goes to the next one and Shift+Tab to the one before. Tab does nothing in the last, and never hands a round in. Shift+Tab from the first goes to the masthead, and Tab comes back through it.
- Each tap on the screen's keypad counts once, in the order that your fingers went down, however they overlap. A key is typed once its finger and all the earlier ones are up. A finger that scrolls or zooms the page, or slides more than 15 pixels, types nothing.
- **A double press skips nothing.** For 0.4 s, neither Enter, its stand-ins nor the button goes on from a review, a round that didn't count, a batch's result, or a batch's photo that has just appeared or come back from a pause. A touch that begins in that time doesn't press a review's or a result's button, whenever it ends.

### Pausing and leaving

- In a shift, a photo goes when its time is up or you start typing. If you press Escape or leave the window while it's showing, it doesn't count, and you get a new one.
- In a batch, the clock runs just while a photo is in view. Escape or leaving the window stops it, and hides the photo and its entries. Enter or "Carry on" brings them back, however short the pause.
- If you go to another screen or reload before a round is handed in or a batch is finished, it's discarded with what you typed.

### Matching and marking

- There's one slot for each runner. Bibs may be entered in any order, and each entry is matched to at most one bib. Exact entries are matched first, then those with one slip, then shifted hands, and then as many others as can be. An entry that's like no bib, or repeats a right one, is matched to none. A slip that spells another runner's bib is taken as that bib, or a repeat of it, so its own bib is missed.
- In a photo, an entry is *like* a bib if it has one of its digits, and no more against it than for it. A right or swapped digit is two for, a wrong or extra one is two against, and a near miss or one that's left out is one against. A *near miss* is a lookalike, a neighboring key, or any wrong digit for one that's creased or partly hidden. A question mark in a digit's place counts neither way, and an extra one counts as any extra key does. So 4???? is like 48213 but not like 482, and 4 is like neither.
- In a photo or in copying, an entry is a *shifted hand* for a bib if it's as long, has a question mark for any cover, and every other digit is the neighboring key in one and the same direction. That's left or right, or on the number pad also up or down, where both 1 and 2 are above the 0. It's like that bib, and is lined up place for place, even if another lineup would earn points. The review says once for that bib that the hand was one key along, and each digit counts as a neighboring key from then on. A hand that's only partly shifted, or runs off the digits, is judged slip by slip.
- Where any other entry can be lined up in several ways, a near miss or a worn digit that's left out is taken as likelier than a slip of memory.
- Each right digit earns a point, and so does a question mark for a covered one. A guess at a covered digit earns nothing, even if it's lucky. A bib is *tagged* when its entry is exactly right.
- A *missed Enter* is no slip, and costs nothing. When you hand in a photo, in a shift or a batch, each entry that's exactly twice as long as its bibs is split in the middle, so long as you've left an entry empty for each second half. With too few empty entries, nothing is split, as in 420286, 517903 and one empty entry for three runners. A question mark counts toward an entry's length, and an entry of question marks alone isn't empty here. The halves needn't be right, and are your entries from then on. The review says once that you missed an Enter, however many you did. Nothing is split while you type, or in copying.

### Causes

| A slip in a photo | Is put down to |
|-|-|
| A lookalike digit, or a creased or partly hidden one that's wrong or left out | The eyes |
| Any two digits swapped, one that's left out or made up, or a whole bib missed | The memory |
| A neighboring key, or an extra key that's at or beside the one typed next to it | The fingers |
| Each digit of a shifted hand, whatever its wear, its lookalikes or your habits | The fingers |
| A covered digit that's guessed or skipped | None of those, and it's counted apart |

A question mark for a digit that could be read counts as leaving it out, so for a clear digit it's the memory's, however short the flash. A question mark that's extra or out of order is a slip, as a digit would be. A missed bib is all the memory's, and even its covered place counts as a forgotten digit. *Neighbors* are keys that share an edge, on the top row or the number pad, whichever the round's last digit was typed on.

Every slip in a copying round is the fingers', but a number that's passed over is no slip. Copying also settles two doubtful cases in photos: a swap of digits that are side by side, and a neighboring key that could as well be a misreading. They go to the fingers if you have that *habit*, which means that over your last 36 rounds you've made that kind of slip in copying, and at least half as often per digit as in photos.

### Pace

Your *pace* is the digits that you copied rightly, which are the round's points, for each minute, rounded down. Time runs from your first digit or question mark until you hand in, and includes pauses and corrections. Any one wait between keys counts for 5 s at most. Every key that a round uses ends a wait, and so does choosing an entry, but a letter doesn't. For several rounds, the report divides their total digits by their total time. Rounds that were saved before they were timed in this way are left out of the pace, and otherwise count as usual.

### The next photo

| After a photo with | The next has |
|-|-|
| A misseen digit, or a missed bib | A fifth more time for each digit, up to 1 s |
| A forgotten digit, or a missed bib | Fewer digits in all, down to one runner with three, and after that more time |
| No slips, or only the fingers' | A tenth less time for each digit, down to 0.08 s. Every second one in a row adds digits, up to four runners with five each |
| A guessed or skipped cover, and no other slips but the fingers' | The same time and digits, and the run of clean photos starts again |

Copying leaves the level alone. The digits that you've most often misread or mistyped for one another in the last 12 rounds, up to four, are dealt three times as often as the rest.

### A timed batch

- You can start a batch even during a shift. It has 12 fresh photos: 1, 2, 3 and 4 runners with three digits, then with four, and then with five. Your level and practice digits play no part, and a batch never changes them, or your shifts or habits.
- Each photo stays in view with its entries, and the keys are a shift's. Enter in the last entry hands it in, and the next comes at once.
- A bib is tagged as in a shift, but there are no points or causes. An entry is *safe* if it's as long as some bib in its photo, and each of its digits can be seen in that place on that bib, as 48?1 is for 4821. One with no digits is empty. Every other entry is one *wrong tag*, even a repeat of one, or a lucky guess at a cover. A batch *passes* with at least 27 of its 30 bibs tagged, and no wrong tag.
- The result has the bibs tagged, the wrong tags, the time to the nearest tenth of a second, and *bibs an hour*, which is those tagged for each hour of the exact time, rounded down. It shows again each photo with an untagged bib, with the halves of any entry that was split. Its offer of another batch doesn't take the focus, so Enter doesn't leave it.
- The report lists the batches, newest first. The *best* of those is the one that passed with most bibs an hour, as rounded down, and the earlier in a tie.

### What's kept

- Your latest 20 shifts and 20 batches are kept, and "Start over" erases both once you've confirmed it. A shift that an older version left out of order is kept as it is.
- A round is kept only if the saved history is still what it was when that round was dealt. If another tab has handed one in or started over meanwhile, nothing is saved, and the page says that the round didn't count. Enter or "Carry on" then goes on from the saved history, or to the report if the other tab finished the shift.
- A finished batch is kept whatever other tabs did meanwhile, even "Start over", and never stops their rounds from counting.
- A saved history that's damaged, or has a level or a shift's length out of range, gives a fresh start. The first screen and the report say so until a new one is saved. The same goes for saved batches, apart from the shifts.

## Limits

**In judging you**

- The causes are sensible guesses, and not measurements: a forgotten digit can land on a lookalike by chance. The list of lookalikes and a batch's pass mark are judgments too.
- A missed Enter isn't split if it has a key too many or too few, if three bibs are in one entry, or if too few entries are empty. Bibs that you read rightly can then count as forgotten, or give wrong tags. An entry of question marks blocks a split, though a batch's result calls it "Empty".
- If you use both the top row and the number pad in a round, its last digit decides the neighbors for all of it, so a wrong key can be blamed on your memory.
- Extra keys lose the tag, but cost no points. So typing both of two neighboring digits gets the point, and the photo can still count as clean.
- In copying, an entry with several slips, such as a partly shifted hand, can be matched to a number that it wasn't typed under.

**On the screen**

- On a narrow upright phone with large text, the hint under a photo's entries can be cut off.
- In the smallest windows, an entry's digits are very small.
- Another tab's play can miscolor an open round's marks of progress.
- The report's chart is blank in high contrast.

**In what's been tried**

- Stet's pages are experimental, and this one has only been tried in Chromium. All touches were emulated, and no real phone or screen reader has been used.
- That a crease or a pouch leaves enough of each digit to tell it from the rest was only checked by eye.

## Working on it

Run `stet prove --thorough` and `stet test --thorough --scripts` to check it all. That takes several minutes, and needs Chromium.

| In site/src | What it has |
|-|-|
| rules/ | Splitting, lining up, pairing, marking, diagnosing, pace, levels, history and batches, as plain functions with their claims |
| app.stet, navigation.stet | The masthead, who has the keys, and which screen is on show |
| drill.stet, timed.stet | The state of a shift, and of a batch |
| keys.stet, taps.stet, hold.stet, away.stet | What both use: the keys' meanings, the order of taps, the hold against a double press, and leaving the window |
| screens/ | The first screen, a round, a batch and its result, and the report |
| pictures/ | The photo, its runners and bibs, and the map of wrong keys, in SVG |
| page_tests/ | The tests that play the page, in a file for each subject. Their helpers are in support/, for starting, playing, reading back and saved data |

Any other test goes beside the module that it tests, unless it needs a real browser, and then it goes in the script in test/ for its subject.

The page uses Stet's look, icons, tabs, dialog and data table. It leaves out widgets/shortcuts, because a round's keys are typing and not commands, and it has to know which physical key each digit came from.
