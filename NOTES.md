# Notes

## Rules that must always hold
1. The steps that I'm shown are the old reader's, in the same order and with the same values.
2. A ramp is checked against every temperature band that it passes through, not just those at its
   ends.
3. A firing is never called within limits if it breaks one, or goes where my limits say nothing.
4. After a wait with no fixed length, every time is given as a minimum, and never as exact.
5. An endless loop is refused. The command never hangs on one, or shows part of one as a firing.
6. A damaged file, or a setting that nothing has set, is refused and never guessed at.
7. A firing that leaves my load hot in a band with a time limit is never called within limits.
8. Whenever I get a verdict, every row of my limits was either applied or is counted in the line of
   other materials.
9. A firing is never called within limits unless it gives my load every soak that the material needs,
   however short its waits turn out to be.
10. A soak is never shown as longer than the load is sure to get.
11. Asking for a soak never removes or changes another breach.
12. Giving a valid `--ready-by` adds one line to the report. It changes no other line, and never the
    exit code.
13. Leaving out the limits' last line break adds one line to the report, which warns that they may
    have been cut short. It changes no other line, and never the exit code.
14. Names that count as one material go on doing so. A new rule of spelling never splits them.
15. Adding or removing blank rows never changes the verdict or the exit code.

## Other rules
- The packed format is the one in legacy/fprog.h.
- A firing starts at 20 °C in air, with no rate or hold time set.
- Settings are inherited in the order that steps run, so a repeat's second pass inherits from the end
  of its first, and a linked program inherits from the one that linked to it.
- A link doesn't come back. The firing goes on in the other program, and the segments after a link
  never run, and get no warning.
- A firing of more than 1,000,000 steps is refused as too long.
- A repeat's count is of the passes after the first. Repeats may nest or overlap.
- Ramps run in whole seconds, so a ramp's time, and its time toward each band's limit, is rounded up.
  A gas switch takes no time. A wait stays at the temperature that it began at.
- Damage anywhere in the file refuses every program in it. A loop, a broken link or an unset setting
  only refuses the firings that reach it. A program with no segments is a firing with no steps.
- A file that's larger than the format allows is refused as damaged, without being read to its end.
- A firing with several faults is refused for one: damage, then an endless loop or a missing program,
  then too many steps, then an unset setting. The old reader names the first that it meets, so when
  both readers refuse, their reasons aren't compared.
- A hold or a wait on the edge between two bands is in both. A ramp that only starts or stops on an
  edge doesn't enter the band beyond.
- The gas can be changed on an edge, to one that's allowed just below it or just above it. Any other
  is a breach of each band there that forbids it, even at the top of the highest band. A ramp that
  goes nowhere is judged as such a switch. Ending on an edge isn't a hold there, as far as gases go.
- A rate or a time that equals its limit is within it.
- Each row has its own time limit, even if two share a name.
- A step has a breach for each band that it breaks, on every pass of a repeat. A band's time limit is
  reported once, at the step that passes it.
- The list of breaches is never cut short, and the limits file has no cap on its size.
- A run checks one material against one file of limits. An option that's given twice is refused.
- A `--material` that isn't valid UTF-8 is refused with exit 2, before either file is read.
- Rows end in LF or CR LF. A lone carriage return outside quotes refuses the limits, even as their
  last character.
- A row whose cells are all blank is skipped, however many it has, above the header or below it. It
  isn't counted as any material's, but line numbers in messages count it. Any other row with the wrong
  number of cells is refused, and so are limits with nothing but blank rows.
- A mistake in any row of the limits, or a column that's missing or unknown, refuses the whole file.
  Only `min_soak_minutes` and `soak_before_c` may be left out.
- A line break in the name of a band or a material is such a mistake, even at the name's start or end.
  That means a line feed or a carriage return. Unicode's other separators count as spaces.
- Case is ignored in the names of materials and gases. In a material's, so are invisible characters,
  the kind or amount of space between words, the kind of dash, curled quotes, and forms such as
  subscripts and full-width letters (Al₂O₃ is Al2O3). Any other spelling is another material.
- The curled quotes `“`, `”`, `„` and `‟` count as `"`, and `‘`, `’`, `‚` and `‛` as `'`. Angle quotes
  are another spelling.
- `i`, `I`, `İ` and `ı` are one letter in a material's name, whatever the language, and even if the dot
  is typed as a separate character. Other accents count, so `cini` isn't `çini`.
- A soak is one unbroken stretch in a band, edges included, in a gas that the band's own row allows.
  Each ramp's time toward it is rounded down, and a wait counts as no time. A band whose longest soak
  is shorter than its `min_soak_minutes` gives one breach, after all the others.
- A hold of 0 minutes, or a ramp with less than a second in the band, adds no time. So it's never the
  step that a soak is shown from, and it only ends a soak if it leaves the band.
- With `soak_before_c`, nothing counts once the firing has been above it, not even a wait toward "at
  least". A firing starts at 20 °C, so one below 20 has been passed from the start.
- A row that only asks for a soak is a band like any other, and covers its temperatures.
- `--ready-by` takes a time from 00:00 to 23:59, with two digits on each side of the colon.
- The start is the last whole minute that lets the last step end by that time, even if the firing ends
  hot or has breaches. Its days are calendar days, of 24 hours each.
