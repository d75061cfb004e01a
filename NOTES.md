# Notes

## Rules that must always hold
These speak of the output as giveup reads it, and of the processes as it can see them. README.md's
Limits says where those fall short.

1. The normal jump at the start of a load step never gets my run stopped.
2. A step is called settled only if all my required residuals met their targets in one iteration. A
   figure doesn't count if its own line contradicts it, or if a repeat of its iteration's number has
   replaced it.
3. A figure that's missing or unreadable is never taken as zero, or as any other number.
4. A run whose residuals fall by a steady factor, on course to settle within its allowances, is left
   alone.
5. A step doesn't go on unsettled past its allowance. However often it retries, it doesn't go on
   unsettled past its overall allowance.
6. My solver is asked to save, and given time to, before anything harsher. If it ignores that, it's
   still stopped, along with all that it started. If it handles the request or waits for it, it gets it
   wherever it is in the run.
7. With `--table`, a figure is only ever taken from the column that the latest heading names for it,
   in a row that fits that heading.
8. A ceiling never gets my run stopped for a residual that's falling or is within it. Nor does it ever
   delay a stop, or make a step count as settled.
9. No line of the report names a step as the last that settled if, at the moment that the line speaks
   of, that step's latest iteration had missed a target.

## Other rules

### Labels and counters
- Names and labels match only whole words. Color codes are skipped, and a broken one spoils its word.
- A step's or an iteration's number may touch its label, unless it starts with 0, or is a step's in a
  file's name, such as `out/step1`, `step1/mesh` or `hinge.step1`.
- A comma, a colon, a semicolon, a slash, a bar, a round or square bracket or `…` may follow either
  number. So may dots, dashes and the like, as in `step 2...`, if they end the word.
- Only a step's label may touch dashes before it, apart from a single hyphen after a word. Only its
  number may be in brackets, as `[2]`, `[2/3]` or `[2 of 3]`.
- A step's or an iteration's number is unreadable if it has stars, question marks, commas or a minus
  sign, or is too large.
- The letter that makes a banner's closing stars a number may be in any alphabet.
- Each unreadable iteration number begins an iteration, so a solver that repeats `iteration **` for
  each residual can't settle. A counter that wraps to 0 is a retry.
- An unreadable step number begins a step. A second one in a row does only once the iteration number
  starts over, or if each line is an iteration, at the first figure after a label on a line of its own.
- Any line whose first step number isn't the current step's begins a step, even a line of prose. So a
  closing `Step 1 took 3 s` can make a good run exit with 4, and so can `time per iteration: 2 s`.
- Even an unreadable iteration number or figure keeps a line from going on to the next step. So does a
  labeled one under `--table`.
- Only a line's first MiB is read, though all of it is passed on.

### Figures
- A figure with a full stop after it is unreadable.
- A figure's sign is ignored. NaNs and infinities all agree with each other, and so do unreadable
  figures. An unreadable one, even `force: ok` or one that's cut off, differs from every number.
- If a later line of an iteration gives a residual a different figure, and doesn't begin an iteration
  under a repeated number, none of that line's figures count.
- Figures before a step's first iteration are ignored, unless each line is an iteration.

### Tables
- A column's name is its whole cell, apart from one unit in round or square brackets. So `Force/Ref`
  isn't `force`. A unit is dropped after a name that I didn't give, too.
- Only one bar at each end of a line is its frame, and it's one even if the heading has none.
- The NaN or Inf that starts a row may be signed, and in any spelling that a figure may have. A row may
  also start with a number that has run into stars. Two numbers that have run together start one only
  if either has a point, as in `2-1.0E-03`, so a date doesn't.
- The word that makes `Inf norm 1e-9` text may be in any alphabet, and has to be in the very next cell.
- A step's or an iteration's cell is readable only if it's all digits. A cell that's cut off is
  unreadable.
- If a heading names a residual twice, its cells have to agree, as on a labeled line. Of two columns
  for the step or the iteration, the first counts.
- Once any row has come since a step's line, even an ignored one, a repeat of that step's number is like
  any other text. So `Results of step 2` doesn't resume the table.
- If a heading follows a step's line, text after that heading only interrupts the table.
- `--column` matters only in headings. Giving the same one twice is a usage error.

### Giving up
- The allowance counts the iterations that are printed, whatever their numbers.
- A stop waits for a missing figure only if that could still settle the step.
- The time allowance doesn't start over at a retry, or when a settled step leaves its targets. It's a
  plain deadline, with no forecast.
- A step's clock stands still while it's settled, until the next iteration begins.
- No forecast counts against a residual that has lately met its target, or whose fall has just
  doubled in pace. So residuals that take turns at their targets run to the allowance.
- For a ceiling, a residual's previous number is its latest since the opening last started over, even
  one in that opening. Missing and unreadable figures, NaNs and infinities are passed over. A first
  number has none, so it stops nothing.

### The report
- A ceiling is reported in place of a time-out, if the iteration that still lacks figures has risen
  above it. An interruption is still reported as one.
- If it gave up, the exit code is 1 even if the solver had already ended.
- The report shows only the latest retry's figures, even at the overall allowance. For a ceiling, it
  shows them back to the previous number.
- After a time-out or an interruption, the report counts an iteration that still lacks figures.
- The report gives no trend for a residual whose latest reading isn't finite.

### Running the solver
- The solver prints to a pseudo-terminal, so that it doesn't buffer, or to a pipe if there's none.
  It gets giveup's standard input, unless that's a terminal.
- A run lasts until every process that it started has ended, including any left in the background.
  The report's exit code or signal is that of the command itself, which may be only a launcher.
- SIGUSR1 and SIGUSR2 are passed on to the processes that they would reach as a request. If giveup is
  killed outright, so is the solver.
- Ctrl-Z suspends only giveup, and the step's clock runs on.
- A process that outlasts SIGKILL is given up on after 10 s.
- The save file mustn't exist at the start, when it's created and removed as a trial. It's empty, and
  is removed again after the run.
- A slow reader of standard output holds the solver up, and that time isn't charged to the step. Once
  the solver has been asked to stop, up to 64 MiB is kept for the reader and the rest is dropped.
  After an interruption, the reader gets 2 s to catch up.
- If standard output can't be written, the run goes on, and the report says that output was lost.
