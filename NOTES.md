# Notes

## Open questions about the spec
None.

## Rules that must always hold
1. The right working ends in the exact answer, including any remainder, however long the numbers are.
2. My child's right answer is never called wrong or blamed on a habit or a pair, and a wrong one is
   never called right.
3. A known habit is suggested exactly when it gives one of my child's wrong answers, digit for digit.
   A pair is suggested exactly when it gives one that no single habit does, and it never hides or
   changes a single habit's suggestion. Nothing is suggested twice.
4. The number of problems that a habit or a pair is said to explain is the number that it does explain.
5. The digits on a paper, including the small carries and borrows, are the ones that were worked out,
   each in its own column, and a step's words are true of the paper. The only exception is a habit's
   own mistake, as when a result that's written whole moves the later ones over. Even then, the paper
   reads as the answer that it's said to give, and no digit is written over another.
6. A replay shows the workings of the problem that I chose and the habit or pair that it names, and
   only the steps so far.
7. Side by side, the workings stop at the first step where they write something different: no
   sooner, and no later. Nothing but the key c takes a replay past that parting.
8. Tab never moves me on to a later step than I was at, and the screen then shows just what stepping
   by hand to that step of that replay would show.
9. Adding, changing or deleting a problem loses or changes no other, and the habits are then shown
   from the likeliest one.
10. No key that I press with Alt closes my line, changes the list of problems or quits.
11. A scrolling key moves each paper in that key's direction, or not at all.

## Other rules

### Typing
- Only whole numbers are taken. Commas are allowed between groups of three digits.
- The signs are `-` `−` `–`, `x` `X` `*` `×`, and `/` `:` `÷`. A remainder follows `r` or `R`.
- A subtraction that would go below 0, a division by 0, a line with no answer, and a remainder on
  anything but a division are refused with a reason, and the line stays to be corrected.
- A paste of several problems is joined into one line, and refused.
- For the line's Alt keys, a word is a run of letters and digits, so a comma or a sign such as − ends
  one, but x doesn't. Alt with ← or → moves by a word too.
- Two Escs that arrive together are Alt-Esc, which does nothing. A letter or digit that arrives with
  them counts as pressed with Alt.

### The list
- A child's answer is shown with the digits that were typed. Zeros at its front and "r 0" never make
  it wrong, and zeros at the front of a remainder don't matter at all.
- A child may leave off zeros at the front, so 80 ÷ 4 = 2 fits writing the quotient backwards, which
  puts 02 on the paper.
- At 80 by 24, the list cuts the child's answer short if it has more than 15 characters, and the
  right answer if it has more than 16. What's cut ends in "…".
- A problem's mark counts the single habits that fit. Only if there are none does it count pairs, as
  in "✗ 2 pairs fit".
- "Explains 3 of 8 problems" counts every problem in the list, right or wrong, of any operation. A
  suggested pair's 3 takes in even the problems that a single habit explains too.
- A suggestion names the right answers that it would have spoiled.
- Pairs that tie go by their first habit, and then by their second.
- A pair's titles are in the order of src/habit.stet, each on a row of its own, with + before the
  second. At 80 by 24 both and the count can be read whole, in the list and in a replay.
- A change that's entered shows the habits from their top, even if the problem comes out the same.
- Deleting and quitting don't ask first, and can't be undone. The key d deletes the selected problem
  even while the habits have the focus.

### Replays
- A replay opens paused, with the likeliest suggestion. Playing takes a step every two seconds, and a
  step by hand pauses it.
- A pair's side is titled "With both habits", and has one paper on which both act.
- The workings part even at a borrow or a carry that differs while its column's digit comes out the
  same.
- A paper that doesn't fit scrolls to show what the latest step wrote, or what it read if it wrote
  nothing, or as much of that as there's room for. Each side follows its own step.
- ↑ and ↓ scroll a row, and < and > half the width of the right way's window, on both sides.
- At 80 by 24, a step's words may be cut short from about 9 digits times 9. They then end in "…", and
  the paper can still be scrolled.

### Habits and pairs
- Each habit is followed wherever it applies. A habit or a pair that gets stuck, as when no column is
  left to borrow from, gives no answer and explains nothing.
- A pair is two different habits of one operation that aren't rivals. Rivals are any two of a group:
  - taking the smaller digit from the larger, and writing 0 instead of borrowing;
  - the two about a 0 on top;
  - the four about borrowing from a 0 or across 0s;
  - forgetting the carry, adding it first, writing each product whole, and writing the tens;
  - multiplying column by column, and by the ones digit only.

### Subtraction
- The right method borrows from the top number, handing a ten down across zeros a column at a time.
- In a column that's too small, a habit about a 0 on top goes first, and then one that avoids
  borrowing. Only if neither applies is there a borrow. If the next column then holds a 0, a habit
  about borrowing from or across 0s goes before borrowing without reducing.
- For the two habits about a 0 on top, a 1 that has lent counts as a 0.
- When a column's result is 10, "Leaves 0s as 10s when borrowing across them" writes it whole, and
  the results further left move over. The answer is all the digits as they then read, so 503 − 7
  gives 4106.
- That habit and "Borrows from a 0 and changes nothing" often give the same answer. They're two
  habits because they write different borrows, which a parent can compare with the child's page.
- Borrowing without reducing may borrow in the leftmost column, so its pair with jumping over 0s
  gives 3000 − 2099 = 9011.

### Multiplication
- The second number goes below, and each of its digits gets a row, even a 0.
- If the carry is added first, the habit about multiplying by 0 looks at the two numbers that are
  then multiplied.

### Division
- A 0 in the quotient is followed by the next digit, with no subtraction of 0.
- The subtractions and products inside a division are always done rightly.
- With a one-digit divisor, "Divides each digit, ignoring all that's left" puts a 0 over a first digit
  that's too small, and crosses that digit out in the same step, so 176 ÷ 2 gives 033. No digit is
  brought down until something has been subtracted. With a longer divisor, the habit starts with as
  many digits as the right method does.
- Leaving 0s out keeps the first 0s that dividing each digit writes, so both 23 and 023 fit that pair
  for 1416 ÷ 2.
- A quotient that's written from right to left has just the digits that the other habit would write,
  even a first 0.
