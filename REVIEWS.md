# Reviews

## 2027-01-09, at 516727b
**No bug found.**

### What was tried
- 4,000 random histories of a `pack` and up to three `add`s, against a model in Python. They had
  ties, crowds, pauses of about 1.5 s, runs of over 192 strikes, changing decimals, tolerances from
  0s to 1s and both ends of time. Each was read by `restore`, `--local`, `grid`, `days` and a single
  day, in one of nine time zones.
- Ten years (11 million strikes), and a million strikes in each of six awkward rhythms. No command
  took over 5 s.
- Every cut of a notebook, a flipped bit in each byte, and 500 forged chapters with a right CRC-32.
- An `add` that's killed (40 times), that hits a file size limit, whose notebook is replaced as it
  runs, or that races 19 others. Links, pipes, swapped arguments and `restore` piped into `add`.
- Odd lines, file names, dates, tolerances and values of `TZ`, and steady beats from 40 to 300 bpm.

### For the owner to decide
Each of these follows README.md or NOTES.md, but could hurt. The worst is first.

1. **`add` can drop a new strike, and succeed.** Pack `100.000,R,500` at `1s`. Then add the two new
   strikes `100.500,R,500` and `104.000,R,9`. It says `added 1 strike, skipped 1`, and the one at
   100.500 is never stored, though SPEC.md says that every strike survives. At 5ms it takes a
   strike as close as `100.004,R,490`.
2. **A log that was read between the two feet of a jump can't be added to later.** Pack
   `100.000,R,500`. The log then grows by `100.000,L,500` and `200.000,R,9`. `add` refuses both the
   whole log and just its new lines, and its message names no line. The later strikes only go in if
   you find the left foot's line and delete it.
3. **One wrong time in the future shuts a notebook to `add`.** Pack `1772388000.000,R,500`, and add
   `2772388001.000,R,500`, as from a faulty clock. It's taken with no warning. Every real log after
   that, such as `1772474400.000,R,500`, is refused as an overlap. A forgotten day is refused in the
   same way, once a later one is in. The only way out is to restore, edit and pack again, which can
   move every time once more unless it's at `0s`.
4. **A close flam can come back a microsecond apart.** At 5ms, `1772388000.000000,R,500` and
   `1772388000.002000,L,500` restore at `1772387999.997891` and `1772387999.997892`. They're
   distinct as text, but a spreadsheet that keeps 15 digits would make them one time. No
   spreadsheet was tried.
5. **A grid's tempo and swing can mislead.** An exact 100 bpm in quarter notes, at `0s`, is headed
   `50 bpm`, and 45 is headed `120 bpm`. An exact 64% swing at 120 bpm prints as 63% at 5ms, and as
   60% at 20ms.
