# Written Arithmetic Replayed

This is a full-screen terminal program for a parent with a page of wrong homework. You type in each
problem with the answer that your child wrote, and it looks for a faulty habit that gives exactly that
answer. You can then watch the habit beside the right method, up to the step where they part.

It works column subtraction, long multiplication and long division digit by digit. It knows 24 common
habits, which are listed in src/habit.stet, and it also tries the 72 pairs of them that can go
together. Pairs match by luck more easily, so one is only suggested while it explains an answer that
no single habit does.

## An example
Build the program and run it in a terminal, which should be 80 by 24 or larger.

    stet build
    tmp/main

Type these three lines, and press Enter after each.

    503 - 278 = 375
    52 - 38 = 26
    47 x 36 = 363

Press Enter once more, on the blank line, to end the typing. The list marks each answer, and suggests
the likeliest habit first. These pictures leave out some blank rows.

     Written Arithmetic Replayed
    ╭ Homework ────────────────────────────────────────────────────────────────────╮
    │  # Problem                 Child wrote     Right answer                      │
    │  1 503 − 278               375             225              ✗ 1 habit fits   │
    │  2 52 − 38                 26              14               ✗ 1 habit fits   │
    │  3 47 × 36                 363             1692             ✗ 1 pair fits    │
    ╰──────────────────────────────────────────────────────────────────────────────╯
    ╭ Habits that give your child's answers ───────────────────────────────────────╮
    │ Takes the smaller digit from the larger                                      │
    │   explains 2 of 3 problems: #1 #2                                            │
    │ Forgets to add the carry                                                     │
    │ + Doesn't move later rows to the left                                        │
    │   explains 1 of 3 problems: #3                                               │
    ╰──────────────────────────────────────────────────────────────────────────────╯
    enter replay  a add  e edit  d delete  q quit

Press ↑ twice to choose the first problem, and Enter to replay it. Then press → twice. The two
workings advance side by side, and stop at the first step where they write something different.

     #1  503 − 278    Your child wrote 375.
     Takes the smaller digit from the larger: explains 2 of 3 problems
    ╭ The right way ───────────────────────╮╭ With the habit ──────────────────────╮
    │                  4 10                ││                                      │
    │                  5  0  3             ││                  5  0  3             │
    │               −  2  7  8             ││               −  2  7  8             │
    │             ────────────             ││             ────────────             │
    │                                      ││                        5             │
    │                                      ││                                      │
    │ Borrow from the hundreds: 5 becomes  ││    Ones: turn it around instead,     │
    │   4, and 0 becomes 10 in the tens.   ││              8 − 3 = 5.              │
    ╰──────────────────────────────────────╯╰──────────────────────────────────────╯
     Step 3 of 8. The workings part here.
    c carry on  left back  tab habit  escape list  q quit

Press c and then End to see your child's 375 come out. Esc goes back to the list, and q quits.
Nothing is saved.

## The keys
A division is typed as `619 / 6 = 13 r 1`, or without the `r` if your child wrote no remainder.

| In the line | What it does |
|-|-|
| Enter | Enters the problem, or ends the typing if the line is blank. |
| Esc | Gives up the line, and ends the typing. |
| Alt-B, Alt-F | Moves back or on by a word. |
| Alt-Backspace, Alt-D | Deletes the previous word, or the next. |

| In the list | What it does |
|-|-|
| ↑, ↓ | Chooses a problem. |
| Enter | Replays it. |
| a or a digit, e, d | Adds, edits or deletes a problem. |
| s | Fills an empty list with a sample. |
| Tab | Moves between the problems and the habits, so that you can scroll either. |
| q | Quits. |

| In a replay | What it does |
|-|-|
| Space | Plays or pauses. |
| → or Enter, ← | Takes one step on, or back. |
| Home, End | Goes to the start, or as far on as it can. |
| c | Carries on from where the workings part. |
| Tab | Shows the next suggested habit or pair that fits, and then the right way alone. |
| ↑, ↓, <, > | Scrolls a working that doesn't fit. |
| Esc | Goes back to the list. |
| q | Quits. |

## Finer points
**Alt.** Apart from the line's keys above, Alt with a letter or a digit does nothing. A terminal sends
Alt as Esc and then the key, so an Esc that's followed by another key within 50 ms is taken as Alt
with that key. So is one whose next key is already waiting, as on a slow connection or while a very
long answer is being marked.

**Tab in a replay.** It pauses the playing, drops any scrolling by hand, and keeps the step number, so
that you can compare one step across the habits. It goes back in two cases:
- If the next habit or pair parts from the right way at an earlier step, Tab shows that one, since
  only c goes past a parting. Having pressed c for another habit doesn't count.
- Otherwise, if the new replay has too few steps, Tab shows its last.

No place is remembered for each habit, and a replay that's opened from the list starts at step 1. Tab
does nothing if no habit or pair fits.

**Scrolling.** In a replay, a scrolling key moves each side from where it stands. One that has reached
its edge stays there, while the other goes on. A step drops any scrolling by hand.

In the list, adding, changing or deleting a problem shows the habits from their top, where the
likeliest is. A line that's refused, blank or given up doesn't, and nor does choosing another problem.

**Long numbers.** Numbers may be of any length, but a replay's memory grows with the product of the
two lengths. It takes about 90 MB for 300 digits times 300, and 1 GB for 1,000 times 1,000, or about
twice that with a habit beside it. Marking an answer takes about 20 ms for 100 digits times 100, and
2 seconds for 1,000 times 1,000.

## What's proved
`stet prove` proves these rules for numbers of any length, as long as memory lasts. They're about what
the program works out once a line has been read. They aren't about what the screen then shows, and
they take the terminal library's word for which key was pressed.

### Answers
- The right method always finishes, with the exact difference, product, or quotient and remainder.
  Working out an answer, rightly or with any habit or pair, can't crash or run forever.
- An answer is judged right exactly when it is right.
- A habit or a pair explains a problem exactly when the child's answer is wrong, its method gives the
  same number and remainder, and any extra zeros that the child wrote suit it:
  - Zeros at the front suit it if the answer has no more digits than the method writes. A quotient
    that isn't written backwards may also have a 0 for each first digit that the method passes over,
    as in 137 ÷ 4 = 034.
  - "r 0" suits it unless the method leaves off a remainder that isn't 0. Only "Leaves off the
    remainder" and "Divides each digit" ever do, alone or in a pair.
- When "Divides each digit" is followed by itself, with a one-digit divisor, it gives each digit of
  the dividend divided alone, and no remainder.

### Suggestions
- A single habit is suggested exactly when it explains at least one problem.
- A pair is suggested exactly when it explains a problem that no single habit does. So if a habit or
  a pair explains an answer, then something that explains it is suggested.
- Each suggestion's count is the number of problems that it explains.
- No habit or pair is suggested twice. Those that explain more come first, and in a tie, those that
  would have spoiled fewer right answers. After that, single habits come before pairs, and both
  follow the order of src/habit.stet.

### The list
- Entering a line that can be read adds its problem, or replaces the one being changed. Deleting
  removes the selected problem. Neither loses or changes any other, and a line that's refused changes
  no problem at all.
- Whichever key changes the list, the habits are told to scroll to their top.

### Replays
These assume that laying a working out and finding its place in a window don't crash or run forever.
That's why `stet prove` lists `working.of`, `Viewing.scroll_of` and `Sheet.furthest_scroll`.
- A replay opens at the first step of the selected problem. It offers just the suggestions that
  explain that problem, with the same counts and in the same order as the list.
- It has that problem's right working, and that of the chosen habit or pair. The side that's titled
  "The right way" is given the right one.
- The workings part at the first step where they write something different. Stepping, skipping ahead
  and playing all stop there. Only the key c goes past it.
- Changing to the next habit or pair, or to the right way alone, keeps the step number. If the new
  replay parts or ends sooner, it goes back to that step. So it never moves on to a later step, or
  past a parting. It also pauses the playing, and drops any scrolling by hand.
- The code that draws a side's paper is given all of that side's steps so far, and no later one.
- When a side is asked to scroll, it moves from where it stands, in the direction that's asked for and
  no other, and by the whole distance unless it reaches an edge. That leaves the other side alone,
  and a step drops it.

## What's only tested
Everything else is only tested, by `stet test --scripts`. Many tests draw their problems at random.
Those mostly have up to eight digits, and are rich in 0s and 1s.
- **The habits.** It isn't proved that a habit does what its title says, apart from that one case of
  dividing each digit. Nor is it proved which operation a habit is tried on, which habits make a pair,
  or what happens where two meet. Their answers are compared with some worked by hand, and on drawn
  problems with a plain model, src/plain_model.tests, which has its own list of the pairs.
- **The paper and the words.** For the right method and every habit and pair, a test follows each
  step's words on a page of its own, checks each number that's said, and compares every square,
  including the small carries and borrows. A wrong answer's paper has to part from the right one's.
  Each paper has to read as its method's answer, with any zeros that the method writes at the front
  and no digit written over another. Its words have to name any remainder that's left off.
- **The list on the screen.** After each of a drawn run of adds, edits and deletes, it's compared
  with a plain list. That covers marks such as "✓ right" or "✗ 2 habits fit", both numbers in
  "explains 3 of 8 problems", the problem numbers, the order of the suggestions, and that an edit
  changes the problem that you selected.
- **A replay on the screen.** Its titles, step number, papers and words are compared with a model's
  after drawn keys and waits. The model follows a Tab by stepping there by hand, and one example also
  compares the scrolling and the highlights after it. Each habit, and each pair that can be needed,
  is played as far as its parting. These and the list's comparisons use a screen that's large enough
  for everything. Highlights have only a few examples.
- **Scrolling.** Drawn windows test where a paper's edges are, and that it keeps each step in sight
  where there's room. On small screens, each side's paper is compared with a model's after drawn keys,
  which shows that each key asks both sides for its own direction and distance. After drawn adds,
  edits and deletes, the habits have to show their top, and otherwise stay where they were.
- **The keys.** Tests show that each key does its job, and that no key with Alt closes the line,
  changes a problem or quits. Every ASCII key is pressed with Alt on each screen, through the
  program's own main.
- **Reading and drawing.** Reading a typed line and printing numbers are only tested. So is the
  absence of a crash in laying a working out or drawing it.
