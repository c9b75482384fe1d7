# The Improving Thief

This is a logic puzzle in a web page, for people who enjoy the likes of sudoku. A courteous burglar walks a loop of houses, takes each one's teapot, polishes it, and leaves it next door. You have two incomplete maps of the pots' grades, from before and after. You complete them and draw his round, and then you watch him make it.

## Try it

Run this in the project's folder:

    stet run --watch

Then open http://127.0.0.1:8080/?street=mews&case=1, which is Mews case 1, and make its first three moves. Columns have letters and rows have numbers, so A2 is the second house down on the left.

1. A2 began with a 2 and ended with a 4, so he called there. Tap A2 on the street to mark it.
2. The pot that he left there began as a 3. B2 began with a 1 and A3 with a 5, so it came from A1. Drag from A1 to A2.
3. That means that A1 began with a 3. Pick A1 on the Before map, and press 3.

If you get stuck after that, press Hint.

The page is written in Stet, whose pages are experimental, and it has only been tried in Chromium. `stet test` runs the tests, `stet prove` proves the claims, and `stet release` writes the site to site/dist.

## The puzzle's rules

1. The route is one closed loop of neighboring houses, with no diagonal steps and no house twice. It has a direction, and at least four houses.
2. Each pot on the route goes to the next house, exactly one grade better. Grades never wrap around. A visited house can end with the grade that it began with.
3. A house that isn't visited doesn't change.
4. Neither map repeats a grade in a row or a column. A street that's n houses wide has n + 1 grades, since with only n, both maps would add up to the same total and no pot could have been improved.
5. The clues make progress alternate between the maps and the route.

SPEC.md left three of those points open, and they were decided here: the route's direction and least length, that a visited house may seem unchanged, and the number of grades.

## How to play

- **On a map,** pick a blank and then a pot from the shelf, or use the arrow keys and the digits.
- **On the street,** drag from house to house, the way that he went. A drag that cuts a corner leaves a gap there. Tap an arrow, or drag against it, to rub it out. Tap a house to note that he called there or skipped it. Each house's windows show its two grades.
- **Hint,** or H, says where to look, then why, and then makes the move.
- **Hint here,** or Shift+H, asks about the house that's picked out.
- **Pencil** shows what each blank could hold.
- **Strike,** or X, lets you note the grades and steps that you've ruled out.

There are four streets, from 4×4 to 6×6, and each has numbered cases. You can share a case by its address, and your work is saved in the browser. Press `?` to list the keys.

## What's proved

The proofs cover the game's rules and reasoning. What the page draws, and what its buttons and keys do, is only tested. No proof says that the code always finishes, or never panics. Indexes, arithmetic and a few `require`s are checked at run time wherever the compiler hasn't proved them.

In this section and the next, **the rules in bold always have to hold,** whatever else is changed.

### Puzzles

The page makes up puzzles, and throws away those that fail a check. These are proved of every puzzle that passes.

- Its answer keeps rules 1 to 4, and its clues are true.
- It has exactly one answer.
- It can't be solved without both the maps and the route. [That's not quite all of rule 5.](#how-far-rule-5-is-guaranteed)

### Playing

- A board counts as solved exactly when its maps and its route keep rules 1 to 4.
- No move changes a clue, and a drawn route never forks, merges or leaps.
- Anything true can be written, and anything that the player wrote can be rubbed out. Writing removes only what contradicts it. Rubbing out removes nothing else.
- **Nothing is ever both written and struck, and striking or lifting a strike never changes a pot, an arrow or a house's mark.**
- Any grade can be struck from a blank, and any step that isn't drawn can be struck. Nothing else can. A strike goes only when it's lifted, or when that very grade or step is written.
- If nothing that's written is wrong, no fault is found, whatever is struck. So there's nothing to show in red.
- If both maps are full and a loop is closed, but the case isn't solved, a fault is found at some pot, arrow or house. Until then, a wrong entry may show no red.

### Hints

A *mistake* is a wrong pot, arrow or mark, or a strike of part of the answer.

- **No hint builds on a mistake.** Hint deduces nothing while there's one on the board. Hint here deduces from the board with every mistake taken away.
- **Hint always has something to give on an unsolved board,** whatever marks, strikes and mistakes are on it.
- What a hint deduces follows from what's written and struck, so it's never a guess. It's true of the answer, isn't written yet, and can be written.
- What a hint calls a mistake is on the board, is wrong, and can be taken away. If it's a strike, no pot hides it.
- No hint offers to strike.

Hint here looks at one deduction about the house from each map, and at up to two from the street, since it tries the ways in as well as the ways out.

- What it deduces is about that house. On a board with no mistakes, it tries the player's panel first, and then the Before map, the After map and the street.
- **A mistake holds a deduction back only if it [bears on it](#asking-about-one-house).** That's checked on every call. If any deduction that Hint here looks at passes the check, it gives one that does.
- It says "Nothing more" only when no panel has a deduction about the house. When none has, it points out no mistake, and on a board without mistakes it always says "Nothing more".
- **Pressing it never changes the board, the saved work or what Undo would do.** It's proved that the code that answers it never plays a move, undoes, redoes, starts over or uses the browser's storage. The button and the key are only tested.

### The replay

- At every moment, the right pot is in each window, and the right ones are out of doors.
- The thief stands at each house of the round in order, and walks from it to the next on the route, along the road. He carries that house's pot, which gains its grade halfway.
- It ends with the After map, and he keeps nothing.

### Saving

Work is recorded in a *casebook*.

- **Unfinished work comes back just as it was left,** including a house's mark that an arrow hides and the strikes that a pot hides. That's proved of the casebook, and keeping the casebook in the browser is only tested.
- Recording one case's work changes no other case, and never forgets that a case was solved.
- A case that the casebook has no record of opens with just its clues.

## What's only tested

- **A street and a case number give the same puzzle for good,** since links and saved work name nothing else. Making a puzzle ends, and it has its street's size and can be solved in just its number of turns.
- **Work that an earlier version saved still opens.** Tabs share their work, and a solved case comes back solved.
- **A drag draws, strikes or rubs out only along the houses that it moved across. From its start to its end the street stays where it is on the screen,** whatever words come or go.
- **A hint that's asked for can be read without scrolling, in [any window that can hold it](#small-windows).** The Hint button and the ringed house or plot are brought into sight with it.
- **On any board, a screen reader is told the pencil marks, strikes, arrows and red that are drawn at the place it's on, and none that aren't.** The tests read that text from the page, and it hasn't been tried with a real screen reader.
- A hint's words and reasons are true. A reader takes them apart and checks each clause against the board, on generated boards that have marks, strikes and mistakes.
- The easiest hint comes first, the hints make use of right strikes, and following them reaches the end. "Write it in" and "Rub it out" make the move that the hint describes.
- Hint here looks at all the deductions that it needs to, and judges rightly whether a mistake bears on one. On generated boards, it has to give the first that the reader finds true both with the mistakes and without them.
- Just the right pots, arrows and houses are red, and each fault has the right words.
- The replay has the right captions and timing, and the pots take the right paths as they're swapped.
- The page fits its window. All that it draws is only tested, and so are the pointer, the keys, Undo, links and the fine points below.

## The fine points

### Hints that come and go

- If you make a move of your own, the hint goes. It comes back if you undo the move before you ask for another.
- "Nothing more…" goes when the board changes or another hint is asked for, and Undo doesn't bring it back.
- Holding H or Shift+H counts as one press.
- A hint ends a drag that's under way, as does any other tool on the desk or shortcut in the help. What the drag has drawn stays.
- Hints point out a wrong strike after any wrong pots, arrows and marks.
- They say "you struck" only where nothing else rules the thing out, mistakes aside, and they leave out a row and column that have no pots.

### Asking about one house

- A deduction is about the house that its nudge names. Hint here gives one whatever Hint would have said first. That includes marking a house outside the closed loop, which Hint doesn't bother with once the house has both its pots.
- Its reasons, like the deduction, are found with the mistakes taken away.
- From there it's an ordinary hint, and Hint goes on to "Why?" and "Write it in". Hint here never does. It always asks afresh, and replaces any hint that's showing. A solved case doesn't have it.
- If there's no deduction, it says "Nothing more can be worked out about B3 for now.", and rings nothing. That doesn't mean that the house is right, and a player may still work out more by reasoning that the hints don't use.
- A mistake *bears on* a deduction if it rules out the move, fills its place, or changes a pot or pencil mark that "Why?" would quote. One that makes a house's pot seem to have changed rules out skipping that house.
- Hint here points out a mistake only when the board as it stands has a deduction about the house, and every one is held back or needs a mistake. Then it points out the one that Hint would.

### Striking out

- Strike is off whenever a case opens.
- With it on, a digit or a pot from the shelf strikes that grade from the selected blank. The blank shows it with a line through it, and it's no longer a pencil mark. A pot hides its plot's other strikes until it's rubbed out.
- A drag, or Shift with an arrow key, strikes each step that it takes, in that direction only. Its sign is a pale line that sets out from the first house and ends in a cross.
- Striking the same thing again lifts the strike.
- The switch has no effect on taps, Space, Delete, Rub out or "Write it in".
- Strikes are undone, saved, shared between tabs and cleared like other work. They're never red, don't change what is, and have no say in whether a case is solved.

### Small windows

While a hint shows, the desk stays above the foot of the window. On a laptop the page first scrolls its masthead away, and after that the desk rides up over the After map. In a wide window that's under 560 px high, it lies along the foot. In a narrow window that's at least 560 px high, it stays in sight even with no hint.

The longest hint, the Hint button and the ring all fit in a window of at least 360 by 360 px, or 320 by 480. In a smaller one the words and the button come first, and the desk may cover the ring. They fit down to 360 by 250, or 320 by 400. Below that, a long explanation has to be scrolled to. Those sizes are for the browser's usual size of text.

### With a screen reader

- A plot's name has its grade, and says if that's a clue. With Pencil on, a blank's ends with the marks that it shows, in rising order: "Before B4: blank, could be 2, 4 or 5". If it has none, it ends with "nothing fits".
- The street announces the house at its cursor, with its grades and its arrows: "B1: blank before, 5 after, comes from A1, leads to C1". A house with no arrows is "visited", "skipped" or "unknown". The arrows' tracings on the maps lie between the plots, and aren't in a plot's name.
- Strikes come after those. A blank adds its struck grades in rising order: ", not 2 or 5". A house adds ", not from B1" and then ", not to B1 or A2", with its neighbors by row and then column.
- Red adds ", breaks a rule" to the name of a red pot, and to the announcement of a house that's ringed in red or is at either end of a red arrow. It's said once, however many rules are broken.

## Limits

- Start over doesn't ask first, and it can't be undone after a reload or a visit to another case.
- Saved work that was damaged from outside the page is dropped with no notice.
- With forced colors, the maps lose their grid, the picked plot, the clues' shading and the red.
- With a 24 px browser font in a window of 1024 by 768, the Square's plots are about half size and the page overflows.

Three more stay, because lifting any of them would change which puzzles the case numbers give.

1. **Rule 5 is measured by the hints' deductions,** with neither side settled by its own rules. Reasoning about whole loops shortens a few cases, about 1 in 100 on the Mews. In Mews case 51 only one loop suits the opening pencil marks, so a player who sees that can draw it and then finish the maps, in two turns. [How far rule 5 is guaranteed](#how-far-rule-5-is-guaranteed) lists them.
2. **Marking a house counts as a turn on the street.** A player who keeps the marks in their head can finish about half of the Mews cases in three turns, and not four. The same section has the figures for each street.
3. **Two cases may share an answer,** though their clues differ. Mews cases 5 and 10 have the same maps, and so do Lane cases 2 and 7. The first 1,000 cases of both streets have only 304 pairs of maps between them. The first 100 cases have 78 different pairs on the Mews, 78 on the Lane, 96 on the Crescent and 100 on the Square.

## How far rule 5 is guaranteed

A *turn* is a spell of writing on the maps, or on the street. Marking a house as visited or skipped counts as writing on the street. Two things are proved of every puzzle:

- **By the deductions that the hints use, it takes at least four turns,** in any order and starting from either side. The harder streets take at least six, eight and twelve. Each of those deductions adds one fact, from what's already written down.
- **Neither side is settled by its own rules,** however far a player reasons. Each map has a second way to be filled in if the route is ignored, and a second loop suits the clues if rule 4 is ignored.

So everyone needs both the maps and the route. But nothing stops a player from taking fewer turns by keeping facts in their head, or as strikes, or by reasoning that the hints don't use. In particular, the second loop may not survive the pencil marks, which apply rule 4. A search that runs with the tests finds these cases in which the opening pencil marks leave only one loop:

| Street | Cases searched | Cases with only one loop |
|-|-|-|
| Mews | 1 to 1,000 | 51, 169, 211, 234, 268, 293, 316, 426, 669, 745, 806, 957 |
| Lane | 1 to 1,000 | 431, 534, 549, 708, 882 |
| Crescent | 1 to 100 | None |
| Square | 1 to 25 | None |

A search that isn't among the tests counted turns without the marks, using the hints' deductions. Three turns were enough for 477 of the first 1,000 Mews cases, 27 of 1,000 on the Lane, 2 of 300 on the Crescent and none of 100 on the Square. Two were never enough. Other short cuts haven't been searched for.

## How much the tests try

- The clues and answers are pinned for the first 1,000 cases of the Mews, 500 of the Lane, 200 of the Crescent and 100 of the Square, and for seven large numbers on each.
- The hints are pinned for 100 boards with nothing struck.
- Random drags are tried in six sizes of window.
- The longest explanation that a search found, and others at random, are looked for in 24 sizes of window.
- Every plot's name and every house's announcement is compared with what's drawn, on generated boards of each street.

## The code

It's all in site/src. The tests share the helpers in samples.tests, scribbles.tests, playing.tests and windows.tests.

| Files | What they have |
|-|-|
| street, heist | The grid, and rules 1 to 4 |
| route, sheet, board, faults | What's been written down and struck out, a player's moves, and the rules that those break |
| deduction, solver, hints, inquiry | The reasoning, which both tests the clues and chooses the hints |
| evidence, wording | What an explanation cites, which a mistake can bear on, and its words, which decide nothing |
| progress, turns | Proofs only: knowing more never loses a deduction, and so no order of them beats the solver |
| rounds, planner, decoys, puzzle, setter | Making puzzles |
| gesture, night, choreography, casebook | What a drag means, the replay's scenes, and what's saved |
| game, pen, keys, commands, coach, sight, replay, navigation | The page's state |
| app, views/ | The drawing |

A change to the setter, or to anything that it calls, can change which puzzle a case number gives. That would break links and saved work, so numbering.tests pins them. If a pin fails, undo the change.

The page uses Stet's look, icons, dialog, tooltips, shortcuts and extra/undo. It leaves out three parts that came close:

- extra/data_table is for records to sort, filter and edit. The maps are game boards of pictures, which share one cursor with the street.
- widgets/tabs would take the arrow keys, and the choice of street is a link with an address.
- extra/gestures pans and zooms, whereas a drag here has to say which houses it crossed.
