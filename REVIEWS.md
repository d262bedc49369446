# Reviews

## 2027-01-06, at 8e51e9a
No bug was found.

### What was tried
All of this was in the built program, on a terminal.
- 3,000 drawn problems, rich in 0s and 9s, in lists of 30. Their answers came of habits and pairs,
  some with a 0 at the front or "r 0". Every mark, suggestion, count, spoiled answer and place in the
  order matched a separate model's.
- 135 drawn replays, stepped to the parting and on to the child's answer. At 80 by 24, Tab never went
  to a later step, and showed the same text as stepping there by hand, even after scrolling.
- 4,800 random keys, added lines and resizes, down to 1 by 1, with no panic.
- Odd lines: 0 as either number, commas, other signs and spaces, decimals, a remainder that's too
  large, and pastes with tabs or several lines. Also the same problem 200 times, changes that were
  refused, emptied or given up, and pausing and playing again.
- Long numbers: a 5,000-digit subtraction, 2,000 digits divided by 1,000, and 1,000 times 1,000.
  The longest wait was 3.4 seconds, to mark the division.

### For the owner to decide
1. **One key loses typed work.** d deletes at once, even after Tab has moved to the habits, and q
   quits at once, even in a replay. Nothing is saved or can be undone. NOTES.md allows this.
2. **Tab can still lose your place.** Replay `80 / 4 = 2`, and press → four times, for step 5. The
   second Tab goes back to step 2, where that habit parts, so the third shows the right way alone at
   step 2 too. The ticket asks for step 5. This is the open question in NOTES.md.
3. **Scrolling by hand makes the habit's side jump to the right side's place.** At 80 by 24, replay
   `987654 / 7 = 111000`, and press End, c, End, ← and ↑. The right side scrolls up a row, but the
   habit's scrolls down two, which hides its first subtraction. That does line the papers up, but
   neither README.md nor NOTES.md mentions it.
4. **Words that are cut short can't be scrolled.** At 80 by 24, step 170 of
   `999999999999 x 999999999999 = 8999999999991` ends "Write 0 and …", without its carry. NOTES.md
   allows this.
