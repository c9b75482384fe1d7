# Reviews

## 2027-01-09, at f279cef

Two bugs were found, both in how hints are given. Neither loses work or gives a false hint.

### What was tried

All on the built site in Chromium, with phones emulated. No real phone or screen reader was used.

- 260 random keys on each of 20 cases, five from each street, with a separate model checking the pots, arrows, marks, strikes and Undo after every key. They included reloads, Start over and 1,151 presses of Hint here, whose deductions were all true and which changed nothing. Hint then finished each case with an answer that keeps rules 1 to 4.
- Every hint of Lane case 1 and Square case 2 in 11 window sizes, measuring whether the ring and the words were in sight.
- Hint here about a visited house with each single mistake, on Mews cases 1 to 6.
- Two tabs, a frozen tab, Back to a cached page after another tab's work, full storage and damaged storage.
- Undo and Start over on a solved case, a whole replay, Caps Lock, keys with the help open, a drag let go outside the street, and odd links.
- 60 Square cases with random numbers. The slowest opened in 0.3 s.

### Bugs

**1. On a large phone held sideways, a hint's words are off the screen.**

- **Input:** a touch screen of 915 by 412 or 932 by 430, and an untouched Mews case 1. Tap After B3, scroll just far enough to reach Hint here, and tap it. Then tap Hint.
- **Right answer:** the words can be read, as they can at 844 by 390. README.md says "On a phone the desk stays in sight while a hint shows, however short the window", and the ticket wants "Nothing more…" said "also on a phone".
- **What it did:** both answers were more than 100 px below the foot of the window, so Hint here seemed to do nothing.
- Scrolling down first isn't enough. Scroll until the whole desk shows before each press of the Hint button. The seventh press, "Look at A1 on the Before map.", scrolls the words away again, to y = 402 of 412, and so does "Why?" after it.

**2. Hint here holds back a deduction that a mistake has no bearing on.**

- **Input:** an untouched Mews case 1. Tap A2 to mark it visited, write a 3 at After B3 (the answer is 2), pick Before A2, and press Hint here.
- **Right answer:** "Look at A2 on the street.", and then "He called at A2, and can only have come from A1.", as it gives without the 3. The reasons are that B2 began with a 1 and A3 with a 5. Both are clues, so the deduction and its words are the same with the 3 or without it. README.md says "A mistake that has no bearing on the deduction doesn't hold it back", and the ticket says to give a deduction about the house if one can be made.
- **What it did:** "Something has gone astray. Look again at B3 on the After map." That spoils a house that the player didn't ask about.
- A wrong strike does the same. In Mews case 2, mark B1 visited, strike the step from B1 to B2, and ask about B1. It points out the strike, though "He called at B1, and can only have come from A1." doesn't rest on it.

### For the owner to decide

These look deliberate, or README.md names them, but they could hurt a player.

1. **Should Hint here say that the house it's asked about is wrong?** In Mews case 1, write a 2 at Before B4 (the answer is 4). Nothing is red, and Hint here says "Nothing more can be worked out about B4 for now." With a 5 there, it points out the mistake. A player who has seen the second may take the first as approval.
2. **Should Start over ask first?** It clears a case in one press, right beside Redo. Undo brings the work back, but not after a reload or a visit to another case. Then it's gone for good.
3. **Should the page say when it can't read the saved work?** With the last five bytes cut from the saved text, it opened with no work and no notice. Only damage from outside the page was seen to cause this.
4. **Should a hint's words be kept in sight on a short laptop screen?** At 1366 by 650, with no scrolling by hand, the note ran off the foot of the window after 42 of the 303 presses that solve Square case 2. README.md promises this only for phones.

README.md's three Limits have already been decided. Mews cases 5 and 10 do share their maps, and the test that lists the cases with only one loop passes. The count of turns without marks wasn't repeated.

## 2027-01-09, at 68b0540

One new bug was found, in dragging on a touch screen. No code has changed since the review above, so its two bugs are still open.

### What was tried

That review mostly used the keys, so this one began with the pointer, and went on to the browser's settings and the network. All on the released site in Chromium, with touch and the settings emulated. No real phone or screen reader was used.

- 373 random drags, taps on arrows, Strike switches and Undos, by mouse and by an unsteady finger, on three streets in three window sizes, against a separate model. They agreed, except for one drag that began on the desk where it lay over the street, and so scrolled the page.
- Drawing by hand the step that a hint had just explained, with the page scrolled to its foot, in eight window sizes.
- A tab of the version before strikes, left open beside this one. Its work opened here, and it said that it couldn't save instead of wiping the strikes.
- Blocked storage, no network after loading, a missing or slow worker, and 150 moves in one tab while another kept opening cases. Nothing was lost without a notice.
- A casebook of 3,000 solved and 500 unfinished cases, in which a move took 48 ms.
- The pinned puzzles as JavaScript (`stet test --js site/src/numbering.tests`), since the gate runs most of them as native code. They're the same.
- The Tab order, keys after the focused button is disabled, a held key, French and Russian keyboards, an Arabic locale, large fonts and high contrast. On the Russian one H does nothing, though Ctrl+Z works.

### Bugs

**1. On a phone or a tablet, the street can jump during a drag, which then draws an arrow that the player didn't and removes a right one.**

- **Input:** a touch screen of 390 by 844, and an untouched Mews case 1. Tap the Hint button 26 times, until it says "He called at A2, and can only have gone on to B2." Swipe to the foot of the page, where the whole street and the desk are in sight. Drag straight across from A2 to B2.
- **Right answer:** one new arrow, from A2 to B2, as the same drag gives at the top of the page. README.md says to "drag from house to house, the way that he went", and the finger only moved sideways.
- **What it did:** as the arrow was drawn, the hint's words went and the street dropped 65 px under the finger. It also drew a wrong arrow from B2 to B1, and removed the right one from C1 to B1. Undo takes the whole drag back.
- A downward drag can rub out its own arrow. On an untouched Mews case 1, tap A2, Hint here and "Why?", swipe to the foot, and drag from A1 to A2. At two of three speeds, no arrow was left.
- Of 56 such drags of a hint's step on touch screens, 14 drew an extra arrow, and 7 of those removed a right one. It happened at 375 by 667, 390 by 844, 412 by 915 and 820 by 1180. It didn't at 768 by 1024, or in 24 drags at laptop sizes.

### For the owner to decide

Neither SPEC.md nor README.md promises these, but they could hurt a player.

1. **Should the maps work in high contrast?** With forced colors on, as in Windows' contrast themes, they have no grid lines, and nothing on them shows which plot is picked, which pots are clues or which are red. In Mews case 1, write a 2 at Before A1 to see it.
2. **Should the page allow for a large browser font?** At 1024 by 768 with a default font of 24 px (Chromium's "Very large"), Square case 1's plots shrink from 32 px to 15 px. The pencil marks spill out of them, and the desk runs off the right edge. With 20 px, or from 1280 wide, the plots stay at 27 px or more and the page fits.
3. **Should holding H count as one press?** Each repeat of the key goes on to the next stage of a hint. In Mews case 1, 30 repeats, which is about a second, wrote in ten of the answer's moves. Undo can't unspoil them.
