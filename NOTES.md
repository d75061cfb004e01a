# Notes

## Open questions
- **What does the solver print?** SPEC.md gives no format. We assume labeled figures, as in
  `step 2 iteration 5 force = 1.2e-3`, and let the user choose the labels.
- **How is the solver asked to save?** We assume a signal or a stop file, of the user's choice.
- **What is the allowance?** We take it to be a number of iterations for each load step, and
  optionally a length of time.

## Rules that must always hold
1. The normal jump at the start of a load step never gets my run stopped.
2. A step is called settled only if all my required residuals met their targets in one iteration.
3. A figure that's missing or unreadable is never taken as zero, or as any other number.
4. A run that's steadily on course to settle within its allowance is left alone.
5. A step doesn't go on unsettled past its allowance.
6. My solver is asked to save, and given time to, before anything harsher. If it ignores that, it's
   still stopped, along with all that it started.
