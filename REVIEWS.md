# Reviews

## 2027-01-08, at d607177
One minor bug. I found no wrong timeline, verdict or start, and no panic or slow run.

### Bug: a blank row can refuse the limits
    { cat samples/limits.csv; echo ' '; } > tmp/limits.csv
    tmp/furnace samples/kiln.fp 1 --limits tmp/limits.csv --material porcelain

- **The right answer** is the sample's report, with "No breaches" and exit 0. NOTES.md says "A row
  whose cells are all blank is skipped".
- **The program** exits 2 with "a row has a different number of cells than the header, on line 6",
  a line that looks empty in an editor.

A line with only a tab, `,,` or `,,,,,,,,,` does the same, though an empty line and `,,,,,,,` are
skipped there. Above the header, a space or `,,,,,,,` exits 2 with `the column "" isn't one of …`.

### For the owner to decide
Each of these gave "No breaches" and exit 0, and none breaks a written rule. The limits are
samples/limits.csv unless I say otherwise.

1. **Limits that were cut short can pass a bad firing, with no warning.** Cut off the file's last 13
   bytes, so that it ends `120,`. The peak then allows any gas, so a hold in hydrogen at 1250 °C passes,
   and the report still says "4 bands". The whole file gives two breaches. A cut between rows loses the
   later ones: with quartz inversion moved last and cut off, program 2 passes. Should limits that
   don't end in a line break get a warning? That would only show a cut inside a row.
2. **A firing can end on an edge, in a gas that one side forbids.** Heat to 600 °C at 60 °C/h, switch
   to hydrogen, and stop. With a hold of 0 minutes added, it's a breach of burnout. Should being left
   there count as a hold does, as it already does for a time limit?
3. **Two materials can count as one.** `mix 10²` with a band of 0 to 600 °C and `mix 102` with one of
   0 to 1300 °C share both bands, so program 1 takes `mix 10²` to 1280 °C and passes. Only the count
   of bands shows it. Do any real materials differ only by case or by such forms?

These two are already settled, and README.md warns of both. They can still spoil a load:

4. With `porcelian` in the quartz inversion row, program 2 passes. So it does with a Cyrillic с in
   `porcelain`, and then the name in the line of other materials looks right.
5. In samples/soaks.csv, move the peak's soak to a row of its own, `porcelain,mature,1200,1400,,,,,90,`.
   A firing to 1400 °C then passes, since that row raises the maximum.

### What I tried
- 10,000 drawn firings and limits against a model of my own, comparing the exit code and every line
  below the heading. They had nested and overlapping repeats, links, loops, inherited settings, band
  edges, waits, hot ends, soaks, shuffled columns and `--ready-by`. None differed.
- 10,000 packed files with changed bytes and a correct checksum. The two readers never disagreed.
- Odd CSV: quotes, line endings, repeated rows and columns, short rows, control characters, and numbers
  such as `1.000`, `NA` and 2^63. Wrong, missing and repeated times for `--ready-by`.
- Both files cut at every byte, doubled, reached by a link and piped in. Limits replaced during runs,
  the report piped back in, a full or closed output, and a missing furnace.foreign.
- A million steps against 200 bands with time limits and soaks took 4 s and 116 MB. Five million
  breaches, a million materials, 100,000 bands and the largest packed file each took under 2 s.

### What's called proved
I read each sentence against its claims, and planted four slips in a scratch copy. The claims of the
changed functions, and of `report.write` and `breaches.find`, were still proved:
- A step that broke a band's limit wasn't also reported for going outside every band.
- A row showed the wrong temperature.
- Printed times wrapped at 24 hours.
- The line of other materials left out their names.

README.md only hinted at these gaps, so it needs to name them. The verdict's proof isn't affected.

## 2027-01-08, a second look, at 6215784
Three bugs, all in matching a material's name. Each passes a firing that breaks its limits. They need
an unusual name, and the line of other materials does show the rows that were left out. The code
hasn't changed since the review above, so its bug and its questions still stand.

### Bug 1: a name that isn't UTF-8 can get another material's verdict
`\326` is Ö in Latin-1 and Windows-1252, as an older script or terminal would pass it.

    { cat samples/limits.csv; echo 'porcelain Ö,all,0,600,,,,'; } > tmp/limits.csv
    tmp/furnace samples/kiln.fp 1 --limits tmp/limits.csv --material "$(printf 'porcelain \326')"

- **The right answer** is exit 2, as for limits that aren't UTF-8 or a material that has none.
  NOTES.md says "Any other spelling is another material". In UTF-8, this name gets 6 breaches.
- **The program** checks plain porcelain instead. It says "No breaches of the limits for porcelain �
  (4 bands)" and exits 0, for a firing to 1280 °C of a material whose maximum is 600 °C.

### Bug 2: a low curled quote hides a row from its material
German and Polish editors curl an opening quote to `„`.

    sed '3s/porcelain/Ton „W“/; s/porcelain/Ton “W”/' samples/limits.csv > tmp/limits.csv
    tmp/furnace samples/kiln.fp 2 --limits tmp/limits.csv --material 'Ton “W”'

- **The right answer** is 4 bands, the breach in quartz inversion, and exit 1. NOTES.md says that
  curled quotes are ignored in a material's name.
- **The program** lists `Ton „W“` as another material, says "No breaches" with 3 bands, and exits 0.

It does the same beside `Ton "W"`, and for `Ton ‚W‘` beside `Ton 'W'`.

### Bug 3: so do Turkish capitals
    sed '3s/porcelain/ÇİNİ/; s/porcelain/çini/' samples/limits.csv > tmp/limits.csv
    tmp/furnace samples/kiln.fp 2 --limits tmp/limits.csv --material çini

- **The right answer** is that of bug 2, since NOTES.md says "Case is ignored in the names of
  materials". `GRÈS` beside `grès` gets it.
- **The program** lists `ÇİNİ` as another material, says "No breaches" with 3 bands, and exits 0.

It does the same for `KIRMIZI` beside `kırmızı`. If no names are Turkish, the rule could say less.

### For the owner to decide
Each of these gave "No breaches" and exit 0, and follows the written rules.

1. **Segments after a link are dropped with no warning.** Heat to 200 °C, link to a program that holds
   and cools, and after the link heat to 1280 °C at 150 °C/h. The report has 3 steps, and never mentions
   the rest. A repeat after the link is dropped too. It's settled that a link doesn't come back, but
   should the report point out segments that can never run?
2. **A soak-only row can hide a missing band, even if it follows README.md's advice.** Take the body
   and binder rows out of samples/soaks.csv, and a firing that heats from 600 to 1200 °C at 600 °C/h
   gets "no band covers 600 to 1200 °C". Add `porcelain,mature,600,1300,,,,,90,`, and it passes.
   README.md only says to keep the row's top within the maximum. Should it warn of gaps too?
3. **Splitting a band in two doubles its time limit.** In samples/limits.csv, split peak at 1250 °C,
   to allow only air above that, and keep its name and 120 minutes in both rows. A firing with 3:44:00
   in peak then passes. Should README.md say that a time limit needs one row for its whole range?

### What I tried
- Thirty pairs of names, in several languages and typesettings. Odd program numbers and options.
- What spreadsheets export: byte-order marks, UTF-16, Windows-1252, semicolons, merged cells, empty
  columns, and 34 ways to write a number or a blank. Each was read rightly or refused. So were all
  1,711 ways to put two stray quotes at the edges of the sample's cells, below the header.
- The C writer and expander under the address and undefined-behavior sanitizers, on a million drawn
  runs with small buffers, values out of range and damaged files. There was no fault. Finishing a
  writer twice returns `FP_OK` with a second checksum, but the command refuses that file.
- 3,000 firings at the extremes of the format, with limits up to 2^63 - 1. The answers were the same
  with the repeat written out and split by a link, with the rows shuffled, and in the release build.
- Running through a link or the PATH, with no environment or with closed streams, on odd file names,
  `..` after a linked folder and a slow pipe, and 1,000 runs, 32 at a time. None gave a wrong answer.
- Limits on memory, stack, open files and file size. None gave a wrong verdict, and `ulimit -v` gave
  102 when it was too low. But `ulimit -f 100` on the sample, or `STET_FOREIGN_MB=20` on a million
  steps, makes the runtime panic as it calls the C reader. That exits 101, which README.md doesn't list.
- A ring of 255 links, chains of overlapping repeats, 300,000 columns, a million blank rows, and cells
  of several megabytes. Each took under a second.
