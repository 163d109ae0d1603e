# furnace
This command checks a firing of a ceramic furnace against the limits of the material that's being
fired. It reads a file of packed furnace programs, and unfolds the firing's repeats, links and
inherited settings into steps. Then it prints their timeline, and any breaches of the limits.

It replaces the older C reader in legacy/. It still runs that reader, in a sandbox, and only accepts
a firing if the two agree on every step.

- [Checking a firing](#checking-a-firing)
- [Writing the limits](#writing-the-limits)
- [How a firing is judged](#how-a-firing-is-judged)
- [When to start](#when-to-start)
- [What's proved](#whats-proved)
- [What's only tested](#whats-only-tested)
- [Finding your way in the code](#finding-your-way-in-the-code)

## Checking a firing
Build the command, which needs a C compiler. Then give it a file of programs, the number of the
program that starts the firing, a file of limits and a material. From the top of the project, run:

    stet build -o tmp/furnace
    tmp/furnace samples/kiln.fp 2 --limits samples/limits.csv --material porcelain

It prints this report, and exits with 1 because it found a breach:

```
Program 2: QUICK GLAZE
Expanded to 10 steps, the same as the old reader's.

 step  segment        start     length  from °C  to °C  gas       action
    1  2/1          0:00:00    7:00:00       20   1000  air       ramp at 140 °C/h
    2  2/2          7:00:00       open     1000   1000  air       wait for the load
    3  2/3        >=7:00:00    0:00:00     1000   1000  nitrogen  switch gas
    4  2/4        >=7:00:00    1:47:09     1000   1250  nitrogen  ramp at 140 °C/h
    5  2/5        >=8:47:09    1:00:00     1250   1150  nitrogen  ramp at 100 °C/h
    6  2/4        >=9:47:09    1:00:00     1150   1250  nitrogen  ramp at 100 °C/h
    7  2/5       >=10:47:09    1:00:00     1250   1150  nitrogen  ramp at 100 °C/h
    8  9/1       >=11:47:09    3:32:00     1150    620  nitrogen  ramp at 150 °C/h
    9  9/2       >=15:19:09    0:00:00      620    620  air       switch gas
   10  9/3       >=15:19:09   12:00:00      620     20  air       ramp at 50 °C/h

Finishes after 27:19:09 at the earliest, since a wait has no fixed length.

1 breach of the limits for porcelain (4 bands).
  step 1 (program 2, segment 1): heats at 140 °C/h in quartz inversion (550 to 600 °C), where the limit is 60 °C/h
```

Each row is a step, and `2/4` means that it comes from segment 4 of program 2. A wait has no fixed
length, so each time after one is a minimum, and is marked `>=`.

In the same file, program 1 is within its limits, and program 3 is refused as endless. If you move
the command, keep furnace.foreign beside it.

### Exit codes
Only 0 and 1 are verdicts on the firing.

| Exit code | Meaning |
|-|-|
| 0 | There are no breaches |
| 1 | There are breaches |
| 2 | An option or the limits are wrong, or a file can't be read |
| 3 | The firing is refused: it's damaged, endless or too long, or lacks a program or a setting |
| 4 | The old reader disagrees, so no timeline is printed |
| 5 | The output couldn't be written |
| 101 | The runtime failed, as it does under a low `ulimit -f`. This is no verdict |
| 102 | Memory ran out |
| 141 | Whatever was reading the output stopped early, as `head` does |

### Time and memory
The longest firing, of a million steps, takes about a second and 130 MB, or two seconds against 200
bands. If all 200 need a soak, that adds two seconds. Each million breaches adds about 25 MB.

## Writing the limits
The limits are a CSV file, such as samples/limits.csv, with a row for each temperature band of each
material. Numbers are whole, and a blank limit doesn't apply.

| Columns | Meaning |
|-|-|
| `material`, `band` | Their names |
| `from_c`, `to_c` | The band's temperatures |
| `max_heating_c_per_h`, `max_cooling_c_per_h` | The fastest ramps through any part of it |
| `max_minutes` | The most time in it over the whole firing. A wait there is a breach, since it may overrun |
| `gases` | Those allowed, separated by spaces, out of air, nitrogen, argon, oxygen and hydrogen |
| `min_soak_minutes` | The band needs one soak this long. It's at least 1, and no more than any `max_minutes` in its row |
| `soak_before_c` | Only time before the firing is first above this counts toward the soak. It's no lower than `to_c`, and needs a `min_soak_minutes` |

Either of the last two columns may be left out.

Bands may overlap, and then each of them applies. A temperature that's in none of them is a breach,
so the highest band's top is the material's maximum.

**Each row has its own time limit,** even if two rows share a name. So splitting a band in two doubles
the time that's allowed.

**A row that only asks for a soak can hide a gap between bands.** It's still a band, so its
temperatures count as covered, though it sets no limit on them. It can raise the material's
maximum too, so keep it to temperatures that other rows cover.

### Materials' names
**A misspelled name is another material, whose rows don't apply.** The file can't tell a slip from a
real material, so the verdict is given without those rows. The place to see that is this line, which
comes straight before the verdict whenever the limits have other materials:

    Other materials, not checked: porcelian (1 band), stoneware (2 bands).

It names each of them once, in the order of their first rows and spelled as there, with its count of
rows.

Case, spacing, curled quotes and the like are ignored in a material's name, and `i`, `I`, `İ` and `ı`
count as one letter. NOTES.md has the whole list. **Two materials whose names differ only in what's
ignored share their bands,** as `mix 10²` and `mix 102` do.

### Line endings and files that were cut short
Rows end in LF or CR LF. A lone carriage return outside quotes refuses the limits, even as their last
character. So does a line break in the name of a material or a band, since stray quotes may have
joined several rows into one.

**Limits that were cut short can pass a bad firing.** Some spreadsheets leave out the last line break,
so limits without one aren't refused. The report has this line instead, straight before the line of
other materials, or before the verdict if there's none. It's no breach.

    The limits don't end in a line break, so they may have been cut short.

A cut between rows can't be seen, and gets no warning.

## How a firing is judged
### Steps
A firing starts at 20 °C in air, with no rate or hold time set. A segment that gives no rate or hold
time inherits the last one that was given, in the order that steps run. A gas switch takes no time,
and a wait stays at the temperature that it began at. A firing of more than 1,000,000 steps is refused
as too long.

A link goes on in the other program, and doesn't come back. **Segments after a link never run, and
get no warning.**

### Rounding
Ramps run in whole seconds, and a ramp's time in a band is rounded up. That can add as much as a
second for each ramp. So 70 degrees at 140 °C/h meets a limit of 30 minutes as one ramp, but as ramps
of 1 and 69 degrees it's a second over.

### Ending hot
A firing ends hot if its last step ends above 20 °C. The report then says so after the finish:

    Ends at 1280 °C, and cooling from there isn't checked.

By itself that's no breach. But nothing fixes how long the load stays there, so each band that has a
time limit and holds that temperature, edges included, gives a breach at the last step. These come
after the steps' other breaches, in the order of the bands, even for a band that already has one.

### Soaks
A soak is an unbroken stretch of the firing with the temperature in a band, edges included, and in a
gas that the band's own row allows.
- It carries on across steps, repeats and links. It ends on leaving the band, even partway through a
  ramp, or on a switch to a gas that the row doesn't allow, even if that's switched straight back.
- Separate soaks never add up, and overlapping bands are each judged alone.
- A hold counts in full. A ramp counts the time of its degrees in the band, rounded down. So 70
  degrees at 70 °C/h give a soak of 60 minutes as one ramp, but as ramps of 1 and 69 it's a second
  short.
- A wait counts as no time, but doesn't end the soak. A stretch with no time and no wait isn't one.
- Nothing counts after the last step, even if the firing ends hot.

samples/soaks.csv asks for five hours to burn the binder out on the way up, and 90 minutes at the peak:

    porcelain,binder,300,550,,,,,300,600
    porcelain,peak,1200,1300,150,150,120,air nitrogen,90,

With those limits, the report on program 1 ends like this. It does spend five hours in the binder's
band as it cools, but that's after passing 600 °C.

```
Longest soak in binder (300 to 550 °C) before passing 600 °C: 4:10:00 from step 3, needs 300 min.
Longest soak in peak (1200 to 1300 °C): 1:34:00 from step 4, needs 90 min.
1 breach of the limits for porcelain (5 bands).
  whole firing: plans no soak of 300 min in binder (300 to 550 °C) before passing 600 °C
```

Each band that needs a soak has such a line, which says "none" if it gets none. Of equally long soaks
the earliest is shown, from the first step that adds time to it or waits in it. Its time is given as
"at least" if any soak that counts for the band has a wait. One that's too short is a breach even if
a wait might make up the time. These breaches come last, in the order of the bands.

## When to start
Add `--ready-by HH:MM` to be told when to start, so that the firing is over by that time of day. It's
from 00:00 to 23:59, with two digits on each side of the colon.

    tmp/furnace samples/kiln.fp 1 --limits samples/limits.csv --material porcelain --ready-by 06:00

The report gets one more line, after the finish and any "Ends at" line, even if there are breaches:

    Finishes after 31:48:00.
    To finish by 06:00, start by 22:12, 2 days before.

The start is rounded down to a minute, and a firing is over with its last step, even if it ends hot.
Days are counted on the calendar, so 00:00 is "the same day" and a minute earlier is "1 day before".
**Every day counts as 24 hours, so this doesn't allow for the clocks changing.**

If the firing has a wait, no start is sure to be early enough. The one that's shown counts each wait
as no time, so start earlier by as long as you expect them to take. For program 2, the line is:

    To finish by 06:00, start by 02:40, 1 day before, at the latest. It may still finish late, since a wait has no fixed length.

## What's proved
The proofs begin once the programs have been unpacked and the CSV's rows parsed. They cover the steps,
times, soaks and breaches that are worked out from those, the verdict, and exit codes 0 and 1.
**Reading the files, and most of the printing, is [only tested](#whats-only-tested).**

**Unfolding**
- The steps are those of the segments that run, in order, through every repeat and link. Each has the
  last rate, hold time, temperature and gas that were given.
- Unfolding always comes to an end. It accepts a firing exactly when its programs are all there, it
  doesn't loop forever, it has at most a million steps, and every setting that it inherits has been
  set.
- No two programs in an accepted file have the same number.
- No firing is accepted unless the old reader gave the same steps, in order and value. The two are
  compared on every run, since it isn't proved that they always agree. If both refuse a firing, their
  reasons aren't compared.

**Times**
- A ramp lasts as long as its degrees take at its rate, rounded up to a second, and a hold lasts its
  minutes. A gas switch or a wait counts as no time.
- A step starts when all those before it have run, and the finish is the sum of their lengths. Each
  is a minimum exactly when a wait comes before it.
- The start for `--ready-by`, with its count of days, is the last whole minute from which the firing
  finishes on time, if its waits take no time.
- A time of day is read and shown as HH:MM. Every one from 00:00 to 23:59 is read, and nothing else is.

**Limits**
- If the limits are accepted, each parsed row that's taken to be the material's is one of its bands,
  with all of that row's limits. Every other parsed row is counted under its own material's name, and
  those counts and the bands add up to the number of rows.
- A ramp breaches a band's rate exactly when it passes through some part of that band faster than the
  band allows. Nothing but a ramp changes the temperature.
- A step breaches a band's gases exactly when it's in the band with a gas that isn't allowed. NOTES.md
  says when a step on an edge is in the band.
- A step breaches a band's time limit exactly when it takes the firing past that limit, waits in the
  band, or ends the firing there above 20 °C, edges included. A ramp's time in a band is rounded up.
- In a firing with no breaches, every step ends in a gas that's allowed just below its temperature or
  just above it, even on a band's edge.
- A firing has no breaches exactly when it has none of those faults, never reaches a temperature
  outside every band, and gives every soak that's needed.

**Soaks**
- If the firing gives a band any soak, the longest is found, with every wait counted as no time. Of
  equally long ones, it's the earliest.
- A band gets a breach for its soak exactly when it needs one and gets none that's long enough.
- No step adds more to a soak than its own length, and no ramp more than its degrees in the band take.
  A firing never passes if the steps that reach a band take less time, all told, than its soak needs.
- Adding a soak to an existing row never lets a firing pass that wouldn't have, and the same steps
  breach the same bands' limits. A new row can let a firing pass, since it covers its temperatures.

**The report and the exit code**
- The report is on the firing and the material that were asked for. It has a row for each step, in
  order, and as many lines of breaches as were found.
- A row has the `>` of a minimum exactly when a wait comes before it, and the finish is given as "at
  the earliest" exactly when the firing has a wait.
- The line after the finish gives the last step's temperature exactly when that's above 20 °C.
- After those comes a line with the start and its day, exactly when `--ready-by` is given. It says that
  the firing may still finish late exactly when there's a wait.
- There's a line for each band that needs a soak, in order. It's about the soak that was found, and
  gives its step and the minutes that are needed. It says "at least" exactly when a soak that counts
  has a wait.
- After those comes the warning of a cut, exactly when the limits' last character is neither a line
  feed nor a carriage return.
- The verdict starts with "No breaches" exactly when the firing is within limits. Once the options are
  accepted, exit code 0 means that it is, and 1 that it isn't.

## What's only tested
Nothing in this section is proved. It's checked by examples, and much of it also on random inputs,
against slow models that share no code with the program.

**Reading the programs**
- The C code is only tested, including that it comes to an end. Both readers have to give a separate
  model's steps, or its reason for a refusal, on random programs and damaged files.
- Unpacking is tested by a round trip through the C writer, and by every change to one byte of a file.
- Tests check which reason is given for a refusal. They also check that a good file gets as far as a
  verdict, which depends on the old reader too.

**Reading the limits and the options**
- Parsing the CSV is tested on random tables of limits.
- Tests check which files are accepted, which spellings count as the same material, and which rows are
  skipped as blank.
- Tests check that the command refuses a wrong or a second `--ready-by`, and a `--material` that isn't
  UTF-8.

**Temperatures outside the bands**
- Tests check that each step outside the bands gets a breach of its own, with the right temperatures,
  and that adding a soak to a row leaves those breaches as they were.

**Changes that should make no other difference**
- Tests check that `--ready-by` changes no other line's words and no refusal, that leaving out the
  limits' last line break only adds the warning, and that blank rows change only line numbers.

**Printing**

Tests check which of the exit codes 2 to 5 is given, that the lines are written out, and these parts
of the report:
- the heading, and each row's segment, times, temperatures, gas and action
- every time that's shown as hours, minutes and seconds, including the finish and each soak
- the step, band and fault that each breach names, their order, and the count in the verdict
- the names of programs, bands and materials
- the name, order and count of each material in the line of other materials

## Finding your way in the code
SPEC.md is the owner's brief. NOTES.md has the rules that must always hold, and the finer points that
this page leaves out. legacy/fprog.h describes the packed format, and samples/make_kiln.c shows how
the C writer makes a file.

src/main.stet runs these steps, in this order:

| Step | Modules in src/ |
|-|-|
| It reads the limits | `materials`, with `blank_rows`, `spelling` and `bands` |
| It reads the firing with both readers | `firings`, with `packed`, `expander` and `old_reader` |
| It works out when each step happens | `timeline` |
| It finds the breaches | `breaches`, with `soaks` |
| It prints the report | `report`, with `schedule` |

A file that ends in _rules.stet says what its module's claims mean, and one that ends in _lemmas.stet
helps to prove them. Each module's tests are beside it. The tests of the whole command are in
src/main.tests and src/main_*.tests, by subject, and the slow models are in src/small_world.tests and
src/controller.tests. The scripts in test/ run the built command.

To check a change, run `stet prove --thorough` and then `stet test --thorough --scripts`.
