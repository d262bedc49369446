# Notes

## Open questions about the spec
- Does "digit for digit" let a child leave off zeros at the front? Children differ on writing 016 or
  16, so we say yes: 80 ÷ 4 = 2 fits writing the quotient backwards, which puts 02 on the paper.
  Otherwise 512 − 508 = 16 would no longer fit taking the smaller digit from the larger.
- Does a habit "explain" a problem that the child got right, if it gives the right answer there too?
  We say no: only wrong answers are explained.
- May the workings go on after they "stop where they first part"? Stepping and playing both stop
  there. A key of its own then carries on, so that a parent can see the child's answer come out.
- Are "Leaves 0s as 10s when borrowing across them" and "Borrows from a 0 and changes nothing" two
  habits? The second gives the same answer wherever the first gives one, so a wrong answer never
  points to the first alone. We keep both, since they write different borrows, which a parent can
  compare with the child's page. The first gets stuck if there's a 0 or nothing below such a 10.
  So 503 − 7 = 4106 fits no habit. It could write the 10 whole instead, and then that would fit.
- Should "Divides each digit, ignoring all that's left" ignore a first digit that's too small? It
  takes in the next digit, as the right method does, so for 176 ÷ 2 it gives 83, and 33 fits no
  habit. Taken at its word it would give 33, and 0 for any divisor above 9.
- Should there be a limit on a number's length? There's none, so thousands of digits times thousands
  can use up the memory, and the list would be lost. Long before that, at 80 by 24, the list cuts an
  answer of more than 15 digits short, and a replay may cut a step's words from about 11 digits
  times 11. Both end in "…", and the paper can still be scrolled.
- Should deleting or quitting ask first? Each takes one key, and neither can be undone.
- Should a paste of several lines add several problems? It's joined into one line, and refused.

## Rules that must always hold
1. The right working ends in the exact answer, including any remainder, however long the numbers are.
2. A habit is suggested only if it gives the very answer that my child wrote, and every known habit
   that does is suggested.
3. My child's right answer is never called wrong or blamed on a habit, and a wrong one is never
   called right.
4. The number of problems that a habit is said to explain is the number that it does explain.
5. Side by side, the workings stop at the first step where they write something different: no
   sooner, and no later.
6. The digits on the paper are the ones that were worked out, each in its own column. So are the
   small carries and borrows, and a step's words are true of the paper, but for the habit's mistake.
7. No habit is suggested twice.
8. A replay shows the workings of the problem that I chose and the habit that it names, and only the
   steps so far. Nothing but the key c takes it past the parting.
9. Adding, changing or deleting a problem leaves the others as they were.

## Other rules
- Only whole numbers are taken. Commas are allowed between groups of three digits.
- A child's answer is shown with the digits that were typed. Zeros at its front and "r 0" never make
  it wrong, and zeros at the front of a remainder don't matter at all.
- A wrong answer with zeros at its front fits only a habit that writes as many there. A quotient that
  isn't written backwards may also have a 0 over each first digit that the divisor doesn't go into,
  as in 137 ÷ 4 = 034. An answer with "r 0" doesn't fit a habit that leaves off a remainder.
- The signs are `-` `−` `–`, `x` `X` `*` `×`, and `/` `:` `÷`. A remainder follows `r` or `R`.
- A subtraction that would go below 0, a division by 0, a line with no answer, and a remainder on
  anything but a division are refused with a reason, and the line stays to be corrected.
- Subtraction borrows from the top number, handing a ten down across zeros a column at a time.
- In a multiplication the second number goes below, and each of its digits gets a row, even a 0.
- In a division, a 0 in the quotient is followed by the next digit, with no subtraction of 0.
- One habit is tried at a time, and it's followed wherever it applies. If it gets stuck, as when no
  column is left to borrow from, it gives no answer and explains nothing.
- "Explains 3 of 8 problems" counts every problem in the list, right or wrong, of any operation.
- Habits that explain more come first. In a tie, so do those that would have spoiled fewer of the
  child's right answers. The list names those answers. Any that still tie keep the order of
  src/habit.stet.
- For the two habits about a 0 on top, a 1 that has lent counts as a 0.
- The workings part where anything that's written differs, including a borrow or a carry, even if
  that column's digit comes out the same.
- A paper that doesn't fit scrolls to show what the latest step wrote, or what it read if it wrote
  nothing, or as much of that as there's room for. Each side follows its own step.
- A replay opens paused. Playing takes a step every two seconds, and a step by hand pauses it.
