# The Improving Thief

A logic puzzle in a web page. A courteous burglar walks a loop of houses, takes each one's teapot, polishes it, and leaves it next door. You have two incomplete maps of the pots' grades, from before and after. Complete them and draw his round, and then watch him make it.

    stet run --watch    # serves it at http://127.0.0.1:8080
    stet test           # runs the tests, some of them in Chromium
    stet prove          # proves the claims
    stet release        # writes the site to site/dist

It's written in Stet, whose pages are experimental. It has only been tried in Chromium.

## How to play

- **On a map,** pick a blank and then a pot from the shelf, or use the arrow keys and the digits.
- **On the street,** drag from house to house, the way that he went. Tap an arrow, or drag against it, to rub it out. Tap a house to note that he called there or skipped it. Each house's windows show its two grades.
- **Hint** says where to look, then why, and then makes the move. **Pencil** shows what each blank could hold. `?` lists the keys.

There are four streets, from 4×4 to 6×6, each with numbered cases. A case's address always gives the same puzzle, so it can be shared. Your work is saved in the browser.

## The rules

1. The route is one closed loop of neighboring houses, with no diagonal steps and no house twice.
2. Each pot on the route goes to the next house, exactly one grade better. Grades never wrap around.
3. A house that isn't visited doesn't change.
4. Neither map repeats a grade in a row or a column.
5. The clues make progress alternate between the maps and the route.

The brief left three things open, and they were decided like this:

- A street that's n houses wide has n + 1 grades. With only n, both maps would add up to the same total, and no pot could have been improved.
- The route has a direction, and at least four houses. Two neighbors swapping pots isn't a loop.
- A visited house can end with the grade that it began with.

## What's proved

- The answer to every puzzle keeps rules 1 to 4, and its clues are true.
- Every puzzle has exactly one answer.
- Each of the solver's deductions is true of every answer that fits what's been written, so none is a guess.
- A board counts as solved exactly when its maps and its route keep rules 1 to 4.
- No move changes a clue, and a drawn route never forks, merges or leaps.
- The fact that a hint offers follows from what's on the board, and is true of the answer. What a hint calls a mistake is one.
- Acting out the round from the Before map ends with the After map, and the thief keeps nothing.
- Recording one case's work changes no other case's, and never forgets that a case was solved.

## What's checked for each puzzle

Rule 5 isn't proved. A puzzle is checked as it's made, and thrown away unless both of these hold:

- The solver needs at least four turns at the maps and the route, whichever it starts with, even though it takes all that it can in each turn. The harder streets need six, eight and twelve. A person who reasons further ahead than the solver may need fewer.
- Neither side can be finished alone. Each map has a second way to be filled in if the route is ignored, and a second route suits the clues if rule 4 is ignored. The tests confirm that for 100 cases, by a separate exhaustive search.

## What's only tested

- That making a puzzle ends, and that a case number keeps its puzzle.
- That there's always a hint to give, and the words that explain it.
- That a move does what was asked, and which broken rules are shown in red.
- All that the page draws, the pointer and the keys, Undo, links, and saving and restoring work.

## The code

It's all in site/src.

| Files | What they have |
|-|-|
| street, heist | The grid, and rules 1 to 4 |
| route, sheet, board, faults | What's been written down, a player's moves, and the rules that those break |
| deduction, solver, hints, wording | The reasoning, which both tests the clues and gives the hints |
| rounds, planner, decoys, puzzle, setter | Making puzzles |
| gesture, night, choreography, casebook | What a drag means, the replay's scenes, and what's saved |
| game, pen, keys, commands, coach, replay, navigation | The page's state |
| app, views/ | The drawing |

A change to the setter, or to anything that it calls, can change which puzzle a case number gives. That would break links and saved work, so a test pins the first case of each street.

The page uses Stet's look, icons, dialog, tooltips, shortcuts and extra/undo. It leaves out three parts that came close:

- extra/data_table is for records to sort, filter and edit. The maps are game boards of pictures, which share one cursor with the street.
- widgets/tabs would take the arrow keys, and the choice of street is a link with an address.
- extra/gestures pans and zooms, whereas a drag here has to say which houses it crossed.
