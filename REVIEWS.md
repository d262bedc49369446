# Reviews

## 2027-01-06, at 8e51e9a
No bug was found.

### What was tried
All of this was in the built program, on a terminal.
- 3,000 drawn problems, rich in 0s and 9s, in lists of 30. Their answers came of habits and pairs,
  some with a 0 at the front or "r 0". Every mark, suggestion, count, spoiled answer and place in the
  order matched a separate model's.
- 135 drawn replays, stepped to the parting and on to the child's answer. At 80 by 24, Tab never went
  to a later step, and showed the same text as stepping there by hand, even after scrolling.
- 4,800 random keys, added lines and resizes, down to 1 by 1, with no panic.
- Odd lines: 0 as either number, commas, other signs and spaces, decimals, a remainder that's too
  large, and pastes with tabs or several lines. Also the same problem 200 times, changes that were
  refused, emptied or given up, and pausing and playing again.
- Long numbers: a 5,000-digit subtraction, 2,000 digits divided by 1,000, and 1,000 times 1,000.
  The longest wait was 3.4 seconds, to mark the division.

### For the owner to decide
1. **One key loses typed work.** d deletes at once, even after Tab has moved to the habits, and q
   quits at once, even in a replay. Nothing is saved or can be undone. NOTES.md allows this.
2. **Tab can still lose your place.** Replay `80 / 4 = 2`, and press → four times, for step 5. The
   second Tab goes back to step 2, where that habit parts, so the third shows the right way alone at
   step 2 too. The ticket asks for step 5. This is the open question in NOTES.md.
3. **Scrolling by hand makes the habit's side jump to the right side's place.** At 80 by 24, replay
   `987654 / 7 = 111000`, and press End, c, End, ← and ↑. The right side scrolls up a row, but the
   habit's scrolls down two, which hides its first subtraction. That does line the papers up, but
   neither README.md nor NOTES.md mentions it.
4. **Words that are cut short can't be scrolled.** At 80 by 24, step 170 of
   `999999999999 x 999999999999 = 8999999999991` ends "Write 0 and …", without its carry. NOTES.md
   allows this.

## 2027-01-06, at 41a52bc
One bug was found.

### The bug: Alt-D, while typing one problem, deletes another
- **Input.** Start the program. Type `503 - 278 = 375`, Enter, `52 - 38 = 26`, Enter, and
  `47 x 36 = 14`. Then press Home and Alt-D, the shell's key for deleting a word, to retype the 47.
- **The right answer.** Both problems stay in the list, whether the key deletes a word or does
  nothing. Rule 9 in NOTES.md says that adding a problem leaves the others as they were. No page
  mentions Alt, the line takes other shell keys such as Ctrl-U, and a plain d there deletes nothing.
- **What it did.** The line closed, its text was lost, and #2, `52 − 38`, was gone from the list,
  with no message and no way to undo it.

After e, Alt-D deletes the problem that's being changed. Alt-B, Alt-F and Alt-Backspace throw the
typed line away, and Alt-Q quits from inside it, which loses the whole list.

### What was tried
All of this was in the built program, on a terminal, and looked where the review above didn't.
- Editing keys and undo in the line, a change after one that was given up, keys sent in one burst,
  clicks and the wheel during a change, and adding and deleting while the habits have the focus.
- Ctrl-Z and fg while playing, Ctrl-C, SIGTERM, SIGINT and SIGHUP. Each put the terminal back. Also
  piped input and output, NO_COLOR, and three other kinds of TERM.
- The finished papers of 17 odd problems, read by eye, such as `5 / 123`, `7 x 123 = 71421` and
  `1000 - 1 = 10109`.
- Scrolling sideways at 79, 80 and 81 columns, and four small screens, from 60 by 18 to 40 by 14 and
  80 by 10.
- A list of 1,010 problems, which took 21 seconds to enter in one burst, and 100 Tabs in a replay of
  100 digits times 100, where memory leveled off at 32 MB.

### For the owner to decide
1. **A new likeliest habit can be out of sight.** At 80 by 24, enter `1003 - 5 = 1008` and
   `80 / 4 = 2`, end the typing, and press Tab and End. Add `52 - 38 = 26` and `857 - 392 = 545`.
   The habits stay scrolled, so the one that explains both is hidden above four that explain one
   each. Only the scroll bar hints at it.
2. **Words are cut sooner than NOTES.md says.** It gives about 11 digits times 11, but at 80 by 24,
   9 times 9 is enough: step 98 of `999999999 x 999999999 = 876543210345678901` loses its carry.
