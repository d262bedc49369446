# Notes

## Open questions about the spec
- Does "digit for digit" count zeros at the front? Children differ on writing 025 or 25, so they
  aren't counted, and "r 0" is the same as no remainder. Every other digit has to match.
- Does a habit "explain" a problem that the child got right, if it gives the right answer there too?
  We say no: only wrong answers are explained.
- May the workings go on after they "stop where they first part"? Stepping and playing both stop
  there. A key of its own then carries on, so that a parent can see the child's answer come out.

## Rules that must always hold
1. The right working ends in the exact answer, including any remainder, however long the numbers are.
2. A habit is suggested only if it gives the very answer that my child wrote, and every known habit
   that does is suggested.
3. My child's right answer is never called wrong or blamed on a habit, and a wrong one is never
   called right.
4. The number of problems that a habit is said to explain is the number that it does explain.
5. Side by side, the workings stop at the first step where they write something different: no
   sooner, and no later.
6. The digits on the paper are the ones that were worked out, each in its own column.
