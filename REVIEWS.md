# Reviews

## 2027-01-08, at d607177
One minor bug. I found no wrong timeline, verdict or start, and no panic or slow run.

### Bug: a blank row can refuse the limits
    { cat samples/limits.csv; echo ' '; } > tmp/limits.csv
    tmp/furnace samples/kiln.fp 1 --limits tmp/limits.csv --material porcelain

- **The right answer** is the sample's report, with "No breaches" and exit 0. NOTES.md says "A row
  whose cells are all blank is skipped".
- **The program** exits 2 with "a row has a different number of cells than the header, on line 6",
  a line that looks empty in an editor.

A line with only a tab, `,,` or `,,,,,,,,,` does the same, though an empty line and `,,,,,,,` are
skipped there. Above the header, a space or `,,,,,,,` exits 2 with `the column "" isn't one of …`.

### For the owner to decide
Each of these gave "No breaches" and exit 0, and none breaks a written rule. The limits are
samples/limits.csv unless I say otherwise.

1. **Limits that were cut short can pass a bad firing, with no warning.** Cut off the file's last 13
   bytes, so that it ends `120,`. The peak then allows any gas, so a hold in hydrogen at 1250 °C passes,
   and the report still says "4 bands". The whole file gives two breaches. A cut between rows loses the
   later ones: with quartz inversion moved last and cut off, program 2 passes. Should limits that
   don't end in a line break get a warning? That would only show a cut inside a row.
2. **A firing can end on an edge, in a gas that one side forbids.** Heat to 600 °C at 60 °C/h, switch
   to hydrogen, and stop. With a hold of 0 minutes added, it's a breach of burnout. Should being left
   there count as a hold does, as it already does for a time limit?
3. **Two materials can count as one.** `mix 10²` with a band of 0 to 600 °C and `mix 102` with one of
   0 to 1300 °C share both bands, so program 1 takes `mix 10²` to 1280 °C and passes. Only the count
   of bands shows it. Do any real materials differ only by case or by such forms?

These two are already settled, and README.md warns of both. They can still spoil a load:

4. With `porcelian` in the quartz inversion row, program 2 passes. So it does with a Cyrillic с in
   `porcelain`, and then the name in the line of other materials looks right.
5. In samples/soaks.csv, move the peak's soak to a row of its own, `porcelain,mature,1200,1400,,,,,90,`.
   A firing to 1400 °C then passes, since that row raises the maximum.

### What I tried
- 10,000 drawn firings and limits against a model of my own, comparing the exit code and every line
  below the heading. They had nested and overlapping repeats, links, loops, inherited settings, band
  edges, waits, hot ends, soaks, shuffled columns and `--ready-by`. None differed.
- 10,000 packed files with changed bytes and a correct checksum. The two readers never disagreed.
- Odd CSV: quotes, line endings, repeated rows and columns, short rows, control characters, and numbers
  such as `1.000`, `NA` and 2^63. Wrong, missing and repeated times for `--ready-by`.
- Both files cut at every byte, doubled, reached by a link and piped in. Limits replaced during runs,
  the report piped back in, a full or closed output, and a missing furnace.foreign.
- A million steps against 200 bands with time limits and soaks took 4 s and 116 MB. Five million
  breaches, a million materials, 100,000 bands and the largest packed file each took under 2 s.

### What's called proved
I read each sentence against its claims, and planted four slips in a scratch copy. The claims of the
changed functions, and of `report.write` and `breaches.find`, were still proved:
- A step that broke a band's limit wasn't also reported for going outside every band.
- A row showed the wrong temperature.
- Printed times wrapped at 24 hours.
- The line of other materials left out their names.

README.md only hinted at these gaps, so it needs to name them. The verdict's proof isn't affected.
