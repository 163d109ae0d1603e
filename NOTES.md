# Notes

## Open questions
- **Is this the real file format?** SPEC.md gives none, so the one in legacy/fprog.h is made up,
  along with the old module. Files from a real controller would need both readers changed.
- **Does a link come back?** Here it doesn't: the firing goes on in the other program and ends
  there, and the segments after a link never run.
- **Is a million steps enough?** SPEC.md gives no limit, but a few nested repeats can unfold into
  more steps than could ever be printed. A firing of more than 1,000,000 is refused as too long.
- **Which band is a temperature on an edge in?** A hold or a wait there is in both bands, which is
  the stricter reading. A ramp that only starts or stops on an edge doesn't enter the band beyond,
  and a gas switch on an edge is in neither, so the gas can be changed between two bands.

## Rules that must always hold
1. The steps that I'm shown are the old reader's, in the same order and with the same values.
2. A ramp is checked against every temperature band that it passes through, not just those at its
   ends.
3. A firing is never called within limits if it breaks one, or goes where my limits say nothing.
4. After a wait with no fixed length, every time is given as a minimum, and never as exact.
5. An endless loop is refused. The command never hangs on one, or shows part of one as a firing.
6. A damaged file, or a setting that nothing has set, is refused and never guessed at.
