# Written Arithmetic Replayed

A full-screen terminal program for a parent with a page of wrong homework. It works column
subtraction, long multiplication and long division digit by digit, and tries 24 common mistaken
methods, listed in src/habit.stet. If one gives your child's answer, you can watch it beside the
right method, up to the step where they part.

    ╭ The right way ───────────────────────╮╭ With the habit ──────────────────────╮
    │                  4 10                ││                                      │
    │                  5  0  3             ││                  5  0  3             │
    │               −  2  7  8             ││               −  2  7  8             │
    │             ────────────             ││             ────────────             │
    │                                      ││                        5             │
    │                                      ││                                      │
    │ Borrow from the hundreds: 5 becomes  ││    Ones: turn it around instead,     │
    │   4, and 0 becomes 10 in the tens.   ││              8 − 3 = 5.              │
    ╰──────────────────────────────────────╯╰──────────────────────────────────────╯
     Step 3 of 8. The workings part here.

It also tries two habits at once, in the 72 pairs that can go together. Pairs match by luck more
easily, so one is only suggested while it explains an answer that no single habit does. For
47 × 36 = 363, the list says:

    Forgets to add the carry
    + Doesn't move later rows to the left
      explains 1 of 1 problem: #1

## Running it
Build it with `stet build`, and run `tmp/main` in a terminal, at best 80 by 24 or larger. Type each
problem with the answer that your child wrote, and press Enter. A blank line or Esc ends the typing.

    503 - 278 = 375
    47 x 36 = 1452
    619 / 6 = 13 r 1

| In the line | |
|-|-|
| Alt-B, Alt-F | move back or on by a word |
| Alt-Backspace, Alt-D | delete the previous word, or the next |

| In the list | |
|-|-|
| ↑ ↓, Enter | choose a problem, and replay it |
| a or a digit, e, d | add, edit or delete a problem |
| s | fill an empty list with a sample |
| Tab | move between the problems and the habits, to scroll them |
| q | quit. Nothing is saved |

| In a replay | |
|-|-|
| Space | play or pause |
| → or Enter, ← | one step on, or back |
| Home, End | to the start, or as far on as it goes |
| c | carry on from where the workings part |
| Tab | the next suggested habit or pair that fits, and then the right way alone, at the same step |
| ↑ ↓ < > | scroll a working that doesn't fit |
| Esc | back to the list |

Adding, changing or deleting a problem shows the habits from their top, where the likeliest is. A
line that's refused, blank or given up doesn't, and nor does choosing another problem.

Apart from the line's keys above, Alt with a letter or a digit does nothing. A terminal sends Alt as
Esc and then the key, so an Esc that's followed by another key within 50 ms is taken as Alt with that
key. So is one whose next key is already waiting, as on a slow connection or while a very long answer
is being marked.

A scrolling key moves each side from where it stands. One that has reached its edge stays there, while
the other goes on. A step drops any scrolling by hand.

Tab pauses the playing, drops any scrolling by hand, and keeps the step number, so that you can
compare one step across the habits. It goes back in two cases:
- If the next habit or pair parts from the right way at an earlier step, Tab shows that one, since
  only c goes past a parting. Having pressed c for another habit doesn't count.
- Otherwise, if the new replay has too few steps, Tab shows its last.

No place is remembered for each habit, and a replay that's opened from the list starts at step 1. Tab
does nothing if no habit or pair fits.

Numbers may be of any length, but a replay's memory grows with the product of the two lengths: about
90 MB for 300 digits times 300, and 1 GB for 1,000 times 1,000, or about twice that with a habit
beside it. Marking an answer takes about 20 ms for 100 digits times 100, and 2 seconds for 1,000
times 1,000.

## What's proved
These rules hold for numbers of any length, as long as memory lasts. They're proved of what the
program works out. That the screen shows it, and that each key does its job, is only tested.

Answers:
- The right method always finishes, with the exact difference, product, or quotient and remainder.
  Working out an answer, rightly or with any habit or pair, can't crash or run forever.
- An answer is judged right exactly when it is right.
- A habit or a pair explains a problem exactly when the child's answer is wrong, its method gives the
  same number and remainder, and any extra zeros that the child wrote suit it:
  - Zeros at the front suit it if the answer has no more digits than the method writes. A quotient
    that isn't written backwards may also have a 0 for each first digit that the method passes over.
  - "r 0" suits it unless the method leaves off a remainder that isn't 0. Only "Leaves off the
    remainder" and "Divides each digit" ever do, alone or in a pair.
- With a one-digit divisor, "Divides each digit" by itself gives each digit of the dividend divided
  alone, and no remainder. That this habit is tried on your child's divisions is only tested.

Suggestions:
- A single habit is suggested exactly when it explains at least one problem.
- A pair is suggested exactly when it explains a problem that no single habit does. So if a habit or
  a pair explains an answer, then something that explains it is suggested.
- Each suggestion's count is the number of problems that it explains.
- No habit or pair is suggested twice. Those that explain more come first, and in a tie, those that
  would have spoiled fewer right answers. After that, single habits come before pairs, and both
  follow the order of src/habit.stet.

The list:
- Entering a line that can be read adds its problem, or replaces the one being changed. Deleting
  removes the selected problem. Neither loses or changes any other, and a line that's refused changes
  no problem at all. That the one being changed is the one that you selected is only tested.
- Whichever key changes the list, the habits are told to scroll to their top. That they then show it,
  and otherwise stay where they were, is only tested.

Replays:
- A replay opens at the first step of the selected problem. It offers just the suggestions that
  explain that problem, with the same counts and in the same order as the list.
- It has that problem's right working, and that of the chosen habit or pair. The side that's titled
  "The right way" is given the right one.
- The workings part at the first step where they write something different. Stepping, skipping ahead
  and playing all stop there. Only the key c goes past it.
- Changing to the next habit or pair, or to the right way alone, keeps the step number. If the new
  replay parts or ends sooner, it goes back to that step. So it never moves on to a later step, or
  past a parting. It also pauses the playing, and drops any scrolling by hand.
- The code that draws a side's paper is given all of that side's steps so far, and no later one.
- Scrolling a side moves it from where it stands, in the direction that's asked for and no other, and
  by the whole distance unless it reaches an edge. It leaves the other side alone, and a step drops
  it. That each key asks this of both sides, with its own direction and distance, is only tested.

## Where the proofs stop
- They don't say that a habit does what its title says, apart from that one case of dividing each
  digit. Nor do they say which operation a habit belongs to, which habits make a pair, or what
  happens where two meet.
- They say which workings a replay has, but not what's on their paper or in their words. Nor do they
  rule out a crash in laying a working out or drawing it. That's why `stet prove` lists the
  assumptions that `working.of`, `Viewing.scroll_of` and `Sheet.furthest_scroll` return.
- They don't say where a paper's edges are, or where it stands before it's scrolled by hand.
- They begin after a line has been read, and take the terminal library's word for which key was
  pressed.
- They don't cover what the screen makes of the results: a mark such as "✓ right" or "✗ 2 habits
  fit", the problem numbers under a suggestion, or the 8 in "explains 3 of 8 problems".

## What's only tested
Many tests draw their problems at random. Those mostly have up to eight digits, and are rich in 0s
and 1s.
- That each habit's method does what its title says, alone and in each pair. Its answers are compared
  with some worked by hand, and on drawn problems with a plain model, src/plain_model.tests. That
  also has its own list of the pairs.
- The paper and the words, for the right method and every habit and pair. On drawn problems, a test
  follows each step's words on a page of its own, checks each number that's said, and compares every
  square, including the small carries and borrows. A wrong answer's paper has to part from the right
  one's. Each paper has to read as its method's answer, with no digit written over another.
- That the list shows the proved results. Its marks, counts, problem numbers and order of suggestions
  are compared with a plain list's, after each of a drawn run of adds, edits and deletes.
- That a replay shows them. Its titles, step number, papers and words are compared with a model's,
  after drawn keys and waits, and each habit, and each pair that can be needed, is played as far as
  its parting. These and the list's comparisons use a screen that's large enough for everything.
- That after Tab the screen shows what stepping there by hand would. That's how the replay's model
  gets there. One example also compares the scrolling and the highlights.
- That a habit's or a pair's paper shows the zeros that its method writes at the front, and that its
  words name any remainder that's left off.
- Scrolling, on drawn windows, and that it keeps each step in sight where there's room. On small
  screens, each side's paper is compared with a model's after drawn keys, and so are the habits in
  sight after drawn adds, edits and deletes. Highlights have only a few examples.
- That no key with Alt closes the line, changes a problem or quits. Every ASCII key is pressed with
  Alt on each screen, through the program's own main.
- Reading a typed line, and printing numbers.
