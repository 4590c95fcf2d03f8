# Bib Numbers at a Glance

A number entry drill for race photo taggers. It flashes a drawn finish photo, you key in the bibs, and it works out whether each slip came from your eyes, your memory or your fingers. Then it fits the next photo to you.

    stet run --watch    # serves it at http://127.0.0.1:8080
    stet release        # writes the site to site/dist

It's written in Stet, whose pages are experimental, and it has only been tried in Chromium. It has no server, and your latest 20 shifts are kept in your browser.

## Using it

A shift is ten photos and two copying rounds, and ends with a report. Type each bib, in any order, and press Enter or Space after it. Type `?` for a digit that's fully covered. On a number pad, `/`, `*` and `.` do for `?`, `+` for Enter and `-` for Backspace. There's a keypad on the screen too.

A photo goes when its time is up or you start typing. If you press Escape or leave the window while it's showing, it doesn't count, and you get a new one.

## Its rules

- Bibs may be entered in any order, and each entry is matched to at most one bib. There's one slot for each runner. An entry that's like no bib, or repeats a right one, is matched to none.
- Each right digit earns a point, and so does a question mark for a covered one. A guess at a covered digit earns nothing, even if it's lucky. A bib is *tagged* when its entry is exactly right.

| A slip in a photo | Is put down to |
|-|-|
| A lookalike digit, or a creased or partly hidden one that's wrong or left out | The eyes |
| Two digits swapped, one that's left out or made up, or a whole bib missed | The memory |
| A neighboring key, or an extra key that's at or beside the one typed next to it | The fingers |
| A covered digit that's guessed or skipped | None of those, and it's counted apart |

Every slip in a copying round is the fingers'. Copying also settles two doubtful cases: a swap, and a neighboring key that could as well be a misreading. They go to the fingers if, over your last 36 rounds, you've made that kind of slip at least half as often per digit in copying as in photos. Neighbors are keys that share an edge, on the top row or the number pad, whichever the round's last digit was typed on.

| After a photo with | The next has |
|-|-|
| A misseen digit, or a missed bib | A fifth more time for each digit, up to 1 s |
| A forgotten digit, or a missed bib | Fewer digits in all, down to one runner with three, and after that more time |
| No slips, or only the fingers' | A tenth less time for each digit, down to 0.08 s. Every second one in a row adds digits, up to four runners with five each |

Up to four digits that you've misread or mistyped for one another in the last 12 rounds are dealt three times as often as the rest.

These causes are sensible guesses and not measurements: a forgotten digit can land on a lookalike by chance. The list of lookalikes is a judgment too.

## What's proved

These hold for all bibs and entries, whenever the code returns. They're about the functions in site/src/rules, and not the page that calls them.

- The same entries get the same marks in any order.
- No entry is matched to two bibs, and each lineup holds exactly its own bib and its own entry.
- An entry that's exactly right always tags a bib that reads that way, whatever is entered with it.
- What's under a cover makes no difference to the bib that's marked. A covered place is right only when it's lined up with a question mark. With no question marks, a bib earns at most its visible digits, and one with a cover isn't tagged.
- Each wrong step of a lineup is counted as exactly one slip, except in a number that was passed over in copying. Every slip in copying is the fingers', and copying leaves the level alone.
- Within the limits above, a slip that's put down to the eyes earns more time for each digit, and one that's put down to memory earns fewer digits. After either, or a guess, the next photo never has more runners, more digits in all or less time for each digit. A photo whose only slips are the fingers' changes the level just as a clean one does.

## What's only tested

- That the lineup is the likeliest one, and the pairing of inexact entries the best. Both are compared with a search of every possibility, on small cases.
- Which cause a slip in a photo gets, which keys are neighbors, and what copying settles.
- Dealing the photos, the digits to practice, and all of the report's figures.
- The page: its timing, keys, storage and drawings. Page tests read the bibs from the strokes that are drawn, and read back the reviews and reports. That a creased or half-hidden digit can still be read was only checked by eye.

Run `stet prove --thorough` and `stet test --thorough --scripts` to check it all. A few of the tests need Chromium.

## The code

| In site/src | What it has |
|-|-|
| rules/ | Lining up, pairing, marking, diagnosing, levels and history, as plain functions |
| drill.stet, keys.stet | The page's state, and what the keys do |
| screens/ | The first screen, a round and the report |
| pictures/ | The photo, its runners and bibs, and the map of wrong keys, in SVG |

It uses Stet's look, icons, tabs, dialog and data table. It leaves out widgets/shortcuts, because a round's keys are typing and not commands, and it has to know which physical key each digit came from.
