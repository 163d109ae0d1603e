# Notes

## Rules that must always hold
1. The steps that I'm shown are the old reader's, in the same order and with the same values.
2. A firing is never called within limits if it does any of these:
   - It breaks a limit, in any band that a ramp passes through and not just those at its ends.
   - It goes where my limits say nothing.
   - It leaves my load hot in a band with a time limit.
   - It misses a soak that the material needs, or would if its waits took no time.
3. After a wait with no fixed length, every time is given as a minimum, and never as exact.
4. A soak is never shown as longer than the load is sure to get.
5. An endless loop is refused. The command never hangs on one, or shows part of one as a firing.
6. A damaged file, or a setting that nothing has set, is refused and never guessed at.
7. Whenever I get a verdict, every row of my limits was either applied or is counted in the line of
   other materials.
8. Asking for a soak never removes or changes another breach.
9. Giving a valid `--ready-by`, leaving out the limits' last line break, or adding or removing blank
   rows never changes the verdict or the exit code. The first two each add one line to the report, for
   the start or to warn of a cut, and change no other.

## Other rules
These are the ones that neither SPEC.md nor README.md gives.

### Programs
- A repeat's count is of the passes after the first. Repeats may nest or overlap.
- A repeat's second pass inherits its settings from the end of its first, and a linked program
  inherits from the one that linked to it.
- A program with no segments is a firing with no steps.
- Damage anywhere in the file refuses every program in it. A loop, a broken link or an unset setting
  only refuses the firings that reach it.
- A file that's larger than the format allows is refused as damaged, without being read to its end.
- A firing with several faults is refused for one: damage, then an endless loop or a missing program,
  then too many steps, then an unset setting. The old reader names the first that it meets.

### Breaches
- A rate or a time that equals its limit is within it.
- A hold or a wait on the edge between two bands is in both. A ramp that only starts or stops on an
  edge doesn't enter the band beyond.
- The gas can be changed on an edge, to one that's allowed just below it or just above it. Any other
  is a breach of each band there that forbids it, even at the top of the highest band. A ramp that
  goes nowhere is judged as such a switch. Ending on an edge isn't a hold there, as far as gases go.
- A step has a breach for each band that it breaks, on every pass of a repeat. A band's time limit is
  reported once, at the step that passes it. The list of breaches is never cut short.

### Soaks
- A hold of 0 minutes, or a ramp with less than a second in the band, adds no time. So it's never the
  step that a soak is shown from, and it only ends a soak if it leaves the band.
- Once the firing has been above `soak_before_c`, not even a wait counts toward "at least". A firing
  starts at 20 °C, so one below 20 has been passed from the start.

### Options and the file of limits
- A run checks one material against one file of limits. An option that's given twice is refused.
- A `--material` that isn't valid UTF-8 is refused with exit 2, before either file is read.
- The file of limits has no cap on its size.
- A row whose cells are all blank is skipped, however many it has, above the header or below it. It
  isn't counted as any material's, but line numbers in messages count it. Any other row with the wrong
  number of cells is refused, and so are limits with nothing but blank rows.
- A mistake in any material's row refuses the whole file, and so does a column that's unknown, or
  that's needed and missing.

### Names
- The line break that a band's or a material's name can't have is a line feed or a carriage return,
  even at the name's start or end. Unicode's other separators count as spaces.
- Case is ignored in the names of materials and gases. In a material's, so are invisible characters,
  the kind or amount of space between words, the kind of dash, curled quotes, and forms such as
  subscripts and full-width letters (Al₂O₃ is Al2O3). Any other spelling is another material.
- The curled quotes `“`, `”`, `„` and `‟` count as `"`, and `‘`, `’`, `‚` and `‛` as `'`. Angle quotes
  are another spelling.
- `i`, `I`, `İ` and `ı` are one letter whatever the language, and even if the dot is typed as a
  separate character. Other accents count, so `cini` isn't `çini`.
