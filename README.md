# furnace
Reads a file of packed furnace programs, unfolds one firing's repeats, links and inherited settings,
and prints its timeline and any breaches of a material's limits. It replaces the older C reader in
legacy/, which it still runs, in a sandbox, to compare every step.

    stet build -o tmp/furnace    # This needs a C compiler. Keep furnace.foreign beside the program.
    tmp/furnace samples/kiln.fp 2 --limits samples/limits.csv --material porcelain

```
Program 2: QUICK GLAZE
Expanded to 10 steps, the same as the old reader's.

 step  segment        start     length  from °C  to °C  gas       action
    1  2/1          0:00:00    7:00:00       20   1000  air       ramp at 140 °C/h
    2  2/2          7:00:00       open     1000   1000  air       wait for the load
    3  2/3        >=7:00:00    0:00:00     1000   1000  nitrogen  switch gas
    4  2/4        >=7:00:00    1:47:09     1000   1250  nitrogen  ramp at 140 °C/h
    5  2/5        >=8:47:09    1:00:00     1250   1150  nitrogen  ramp at 100 °C/h
    6  2/4        >=9:47:09    1:00:00     1150   1250  nitrogen  ramp at 100 °C/h
    7  2/5       >=10:47:09    1:00:00     1250   1150  nitrogen  ramp at 100 °C/h
    8  9/1       >=11:47:09    3:32:00     1150    620  nitrogen  ramp at 150 °C/h
    9  9/2       >=15:19:09    0:00:00      620    620  air       switch gas
   10  9/3       >=15:19:09   12:00:00      620     20  air       ramp at 50 °C/h

Finishes after 27:19:09 at the earliest, since a wait has no fixed length.

1 breach of the limits for porcelain (4 bands).
  step 1 (program 2, segment 1): heats at 140 °C/h in quartz inversion (550 to 600 °C), where the limit is 60 °C/h
```

In the sample, program 1 is within its limits, and program 3 is refused as endless. legacy/fprog.h
describes the packed format, and samples/make_kiln.c shows how the C writer makes a file.

| Exit code | Meaning |
|-|-|
| 0 | There are no breaches |
| 1 | There are breaches |
| 2 | An option or the limits are wrong, or a file can't be read |
| 3 | The firing is refused: it's damaged, endless or too long, or lacks a program or a setting |
| 4 | The old reader disagrees, so no timeline is printed |
| 5 | The output couldn't be written |

## The limits
A CSV file such as samples/limits.csv has a row for each temperature band of each material. Numbers
are whole, and a blank limit doesn't apply. Bands may overlap, and a temperature that's in none of
them is a breach, so the highest band's top is the material's maximum.

| Columns | Meaning |
|-|-|
| `material`, `band` | Their names |
| `from_c`, `to_c` | The band's temperatures |
| `max_heating_c_per_h`, `max_cooling_c_per_h` | The fastest ramps through any part of it |
| `max_minutes` | The most time in it over the whole firing. A wait there is a breach, since it may overrun |
| `gases` | Those allowed, separated by spaces, out of air, nitrogen, argon, oxygen and hydrogen |

## What's proved
These are about the programs and bands as they were read, and the results before they're worded.
- A ramp is reported as too fast for a band exactly when it passes through some part of that band
  faster than the band allows.
- A firing with no breaches never reaches a temperature outside every band, is never in a band in a
  gas that isn't allowed there, and never waits in a band that has a time limit. Its steps' times in
  a band add up to no more than the limit. Working out each step's time in a band is only tested.
- A step's start, or the finish, is marked as a minimum exactly when a wait comes before it. The
  finish is the sum of the steps' lengths.
- Unfolding always comes to an end, and never accepts a firing that repeats forever or links in a
  circle. That it accepts the others is only tested.

**Checked on every run:** the steps are the old reader's, in order and value. It's proved that no
firing is accepted without passing that comparison, but not that the two readers always agree.

**Only tested:** the C code, reading both kinds of file, the readers' agreement on generated and
damaged files, the steps' lengths and start times, that the other kinds of breach are never reported
wrongly (against a model that walks each degree), the printed words and the exit codes. The longest
firing, of a million steps, takes about a second and 130 MB, and more if its steps break many bands.
