# Notes

## Open questions about the spec
None.

## Rules that must always hold
1. The right working ends in the exact answer, including any remainder, however long the numbers are.
2. A habit is suggested only if it gives the very answer that my child wrote, and every known habit
   that does is suggested.
3. My child's right answer is never called wrong or blamed on a habit, and a wrong one is never
   called right.
4. The number of problems that a habit is said to explain is the number that it does explain.
5. Side by side, the workings stop at the first step where they write something different: no
   sooner, and no later.
6. The digits on the paper are the ones that were worked out, each in its own column. So are the
   small carries and borrows, and a step's words are true of the paper. The only exception is the
   habit's own mistake, as when a result that's written whole moves the later ones over.
7. No habit is suggested twice.
8. A replay shows the workings of the problem that I chose and the habit that it names, and only the
   steps so far. Nothing but the key c takes it past the parting.
9. Adding, changing or deleting a problem leaves the others as they were.
10. The digits on a habit's paper read as the answer that it's said to give, and none is written over
    another.
11. A pair of habits is suggested exactly when it gives a wrong answer in the list that no single
    habit gives, and it's never suggested twice.
12. Rules 3 to 6, 8 and 10, about a habit's blame, count, paper and parting, hold for a pair too.
13. Pairs never hide or change a single habit that would have been suggested.
14. After Tab, the screen shows just what stepping by hand to that step of that replay would show.
15. Tab never moves me on to a later step than I was at.
16. No key that I press with Alt closes my line, changes the list of problems or quits.
17. Just after I add, change or delete a problem, the habits are shown from the likeliest one.
18. A scrolling key moves each paper in that key's direction, or not at all.

## Other rules
- Only whole numbers are taken. Commas are allowed between groups of three digits.
- Numbers have no limit on their length, and README.md gives the cost. At 80 by 24, the list cuts an
  answer of more than 15 digits short, and a replay may cut a step's words from about 9 digits
  times 9. Both end in "…", and the paper can still be scrolled.
- A paste of several problems is joined into one line, and refused.
- Deleting and quitting don't ask first, and can't be undone. The key d deletes the selected problem
  even while the habits have the focus.
- For the line's Alt keys, a word is a run of letters and digits, so a comma or a sign such as − ends
  one, but x doesn't. Alt with ← or → moves by a word too.
- Two Escs that arrive together are Alt-Esc, which does nothing. A letter or digit that arrives with
  them counts as pressed with Alt.
- A child's answer is shown with the digits that were typed. Zeros at its front and "r 0" never make
  it wrong, and zeros at the front of a remainder don't matter at all.
- A child may leave off zeros at the front, so 80 ÷ 4 = 2 fits writing the quotient backwards, which
  puts 02 on the paper.
- A wrong answer with zeros at its front fits only a habit that writes as many there. A quotient that
  isn't written backwards may also have a 0 over each first digit that the divisor doesn't go into,
  as in 137 ÷ 4 = 034. An answer with "r 0" doesn't fit a habit that leaves off a remainder.
- The signs are `-` `−` `–`, `x` `X` `*` `×`, and `/` `:` `÷`. A remainder follows `r` or `R`.
- A subtraction that would go below 0, a division by 0, a line with no answer, and a remainder on
  anything but a division are refused with a reason, and the line stays to be corrected.
- Subtraction borrows from the top number, handing a ten down across zeros a column at a time.
- When a column's result is 10, "Leaves 0s as 10s when borrowing across them" writes it whole, and
  the results further left move over. The answer is all the digits as they then read, so 503 − 7
  gives 4106.
- In a multiplication the second number goes below, and each of its digits gets a row, even a 0.
- In a division, a 0 in the quotient is followed by the next digit, with no subtraction of 0.
- With a one-digit divisor, "Divides each digit, ignoring all that's left" divides each digit of the
  dividend alone, from the very first, and writes no remainder. A first digit that's too small gets
  a 0 over it, and is crossed out in the same step, so 176 ÷ 2 gives 033. No digit is brought down
  until something has been subtracted. With a longer divisor, the habit starts with as many digits
  as the right method does.
- Habits are tried alone and in pairs, and each is followed wherever it applies. A habit or a pair
  that gets stuck, as when no column is left to borrow from, gives no answer and explains nothing.
- A pair is two different habits of one operation that aren't rivals. Rivals are any two of a group:
  - taking the smaller digit from the larger, and writing 0 instead of borrowing;
  - the two about a 0 on top;
  - the four about borrowing from a 0 or across 0s;
  - forgetting the carry, adding it first, writing each product whole, and writing the tens;
  - multiplying column by column, and by the ones digit only.
- In a column that's too small, a habit about a 0 on top goes first, and then one that avoids
  borrowing. Only if neither applies is there a borrow. If the next column then holds a 0, a habit
  about borrowing from or across 0s goes before borrowing without reducing.
- Borrowing without reducing may borrow in the leftmost column, so its pair with jumping over 0s
  gives 3000 − 2099 = 9011.
- Leaving 0s out keeps the first 0s that dividing each digit writes, so both 23 and 023 fit that pair
  for 1416 ÷ 2.
- If the carry is added first, the habit about multiplying by 0 looks at the two numbers that are
  then multiplied.
- A quotient that's written from right to left has just the digits that the other habit would write,
  even a first 0. The subtractions and products inside a division are always done rightly.
- A pair explains an answer by the same rules as a habit, including those for a 0 at the front and
  "r 0". Once it's suggested, its count takes in every problem that it explains, even those that a
  single habit explains too.
- A problem's mark counts the single habits that fit. Only if there are none does it count pairs, as
  in "✗ 2 pairs fit".
- A pair's titles are in the order of src/habit.stet, each on a row of its own, with + before the
  second. At 80 by 24 both and the count can be read whole, in the list and in a replay.
- A replay offers the suggested habits and pairs that explain its problem, in the list's order. A
  pair's side is titled "With both habits", and has one paper on which both act.
- Only wrong answers are explained, even if a habit gives a right one too.
- "Explains 3 of 8 problems" counts every problem in the list, right or wrong, of any operation.
- Habits and pairs that explain more come first. In a tie, so do those that would have spoiled fewer
  of the child's right answers. The list names those answers. In a tie after that, single habits
  come before pairs, and keep the order of src/habit.stet. Pairs go by their first habit, and then
  by their second.
- A change that's entered shows the habits from their top, even if it leaves the problem as it was.
- For the two habits about a 0 on top, a 1 that has lent counts as a 0.
- "Leaves 0s as 10s when borrowing across them" and "Borrows from a 0 and changes nothing" are two
  habits. They often give the same answer, but write different borrows, which a parent can compare
  with the child's page.
- The workings part where anything that's written differs, including a borrow or a carry, even if
  that column's digit comes out the same.
- Stepping and playing both stop at the parting. The key c carries on past it, so that a parent can
  see the child's answer come out.
- A paper that doesn't fit scrolls to show what the latest step wrote, or what it read if it wrote
  nothing, or as much of that as there's room for. Each side follows its own step.
- ↑ and ↓ scroll a row, and < and > half the width of the right way's window, on both sides.
- A replay opens paused at step 1, with the likeliest suggestion. Playing takes a step every two
  seconds, and a step by hand pauses it.
- Tab keeps the step number. If the new replay parts before that step, it shows the parting, and
  otherwise, if it has too few steps, its last one. No place is remembered for each habit.
- Tab stops at an earlier parting even if c was pressed for another habit, since each has its own.
- Tab pauses the playing, and drops any scrolling by hand. It does nothing if no habit or pair fits.
