# Written Arithmetic Replayed

A full-screen terminal program for a parent with a page of wrong homework. It works column
subtraction, long multiplication and long division digit by digit, and tries 24 common mistaken
methods, listed in src/habit.stet. If one gives your child's answer, you can watch it beside the
right method, up to the step where they part.

    ╭ The right way ───────────────────────╮╭ With the habit ──────────────────────╮
    │                  4 10                ││                                      │
    │                  5  0  3             ││                  5  0  3             │
    │               −  2  7  8             ││               −  2  7  8             │
    │             ────────────             ││             ────────────             │
    │                                      ││                        5             │
    │                                      ││                                      │
    │ Borrow from the hundreds: 5 becomes  ││    Ones: turn it around instead,     │
    │   4, and 0 becomes 10 in the tens.   ││              8 − 3 = 5.              │
    ╰──────────────────────────────────────╯╰──────────────────────────────────────╯
     Step 3 of 8. The workings part here.

## Running it
Build it with `stet build`, and run `tmp/main` in a terminal, at best 80 by 24 or larger. Type each
problem with the answer that your child wrote, and press Enter. A blank line or Esc ends the typing.

    503 - 278 = 375
    47 x 36 = 1452
    619 / 6 = 13 r 1

| In the list | |
|-|-|
| ↑ ↓, Enter | choose a problem, and replay it |
| a or a digit, e, d | add, edit or delete a problem |
| s | fill an empty list with a sample |
| Tab | move between the problems and the habits, to scroll them |
| q | quit. Nothing is saved |

| In a replay | |
|-|-|
| Space | play or pause |
| → or Enter, ← | one step on, or back |
| Home, End | to the start, or as far on as it goes |
| c | carry on from where the workings part |
| Tab | the next habit that fits, and then the right way alone |
| ↑ ↓ < > | scroll a working that doesn't fit |
| Esc | back to the list |

Numbers may be of any length, but a replay's memory grows with the product of the two lengths: about
90 MB for 300 digits times 300, and 900 MB for 1,000 times 1,000.

## What's proved
For numbers of any length, as long as memory lasts:
- The right method always finishes, with the exact difference, product, or quotient and remainder.
  No method, right or wrong, can crash or run forever.
- An answer is marked right exactly when it is right.
- A habit explains a problem exactly when the child's answer is wrong and the habit's method gives
  the same digits and remainder. The habits that are suggested are exactly those that explain at
  least one problem, and each one's count is the number that it explains.
- The parting is the first step at which two workings write something different. Stepping on, or
  skipping ahead, goes as far as that and no further.

## What's only tested
- That each habit's method does what its title says, against answers worked by hand, and the order
  in which habits are suggested.
- Reading a typed line, and printing numbers.
- The paper and the words. On generated problems, the paper shows each method's answer, the right
  working's rows are in their columns, its equations are true, and a wrong answer's paper parts from
  the right one's.
- The screens, keys, playing and scrolling, and so that the proved results are the ones shown.
