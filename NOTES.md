# Notes

## Open questions
None.

## Rules that must always hold
1. Every strike comes back, on the same foot, in the same order and no further from its logged time
   than the tolerance that I chose.
2. Two strikes at different times never come back at the same time. That goes for `--local` too,
   which only writes the same strikes' times in another way.
3. My soft taps are rounded more finely than my loud ones. A louder tap never comes back softer than
   a quieter one, and taps that were logged with the same strength come back with the same strength.
4. A phrase uses free timing whenever that takes fewer bits than the best beat that was found.
5. A phrase's swing depends only on its own grid and restored times.
6. A `pack` that succeeds has stored at least one strike. No strike comes from an unfinished line.
7. Nothing that I already have is ever lost or changed. Only `add` changes a file, and only its
   notebook. However often I add, and even after a refusal, a crash or a full disk, that has its old
   strikes and grids as they were, and then all of the addition or none of it.
8. An `add` that succeeds has saved every strike that it didn't skip, with all of `pack`'s promises,
   across the join too. It skips only strikes that match the notebook's last ones, and repeating it
   changes nothing. Adds that run at once act as if they took turns.
9. A damaged notebook is refused by every command, whichever days I ask for, before anything is
   printed. It's never restored as some other dance.
10. A notebook that I saved, even an empty one, still restores the same after an upgrade.

## Other rules
- Blank lines, even with spaces or tabs, and `time,foot,strength` lines are skipped anywhere in a
  log. Any other bad line, or a time that goes backward, refuses the whole log.
- A last line with no newline is reported as maybe cut short, whatever else is wrong with it. A CR
  alone isn't a newline, even after a header.
- Byte-order marks at the start of any line are ignored, so that logs can be joined end to end.
- Restored times have as many decimals as the longest in any log that gave the notebook a strike,
  even if that line was skipped. A strike is stored with the decimals that the notebook has once
  it's in, and the tolerance is rounded down to that unit. The overlap and `days` go by the
  tolerance as I chose it, to the microsecond.
- Strikes that are closer than twice the tolerance may come back just one such unit apart.
- A new strike in the overlap has to go in the notebook's last chapter. So if some other program
  wrote that chapter in its own way, such a log is refused as an overlap that doesn't match.
- `add` reads its log before it looks at the notebook, so if both are bad, it reports the log.
- A phrase is a run of strikes with no pause of over 1.5 s. A run of more than 192 strikes is cut at
  a wide gap.
- A phrase of under four strikes gets no search for a beat.
- A beat opens at 40 to 300 a minute, and is whole or in straight or swung eighths, triplets,
  sixteenths or sextuplets.
- Sixteen even steps at 40 to 60 a minute are drawn with one strike to a beat, unless free timing is
  cheaper.
- A grid's rows needn't start on the bar. The swing goes by the beats as they're drawn, so a swung
  phrase that's drawn at half tempo, or in straight eighths or sixteenths, prints none.
- In a grid, loud and soft are relative to the phrase's median strength.
- `--from` and `--to` include their days, which may be equal. `--from` after `--to` is a bad command
  line.
- `restore` only needs a time zone for `--from`, `--to` or `--local`.
- A `--local` time depends only on its strike, the notebook's decimals and the time zone. So it has
  an offset whenever the clock has shown it before, even if no strike came the first time. An offset
  has seconds only if it isn't whole minutes.
