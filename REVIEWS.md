# Reviews

## 2027-01-09, at 516727b
**No bug found.**

### What was tried
- 4,000 random histories of a `pack` and up to three `add`s, against a model in Python. They had
  ties, crowds, pauses of about 1.5 s, runs of over 192 strikes, changing decimals, tolerances from
  0s to 1s and both ends of time. Each was read by `restore`, `--local`, `grid`, `days` and a single
  day, in one of nine time zones.
- Ten years (11 million strikes), and a million strikes in each of six awkward rhythms. No command
  took over 5 s.
- Every cut of a notebook, a flipped bit in each byte, and 500 forged chapters with a right CRC-32.
- An `add` that's killed (40 times), that hits a file size limit, whose notebook is replaced as it
  runs, or that races 19 others. Links, pipes, swapped arguments and `restore` piped into `add`.
- Odd lines, file names, dates, tolerances and values of `TZ`, and steady beats from 40 to 300 bpm.

### For the owner to decide
Each of these follows README.md or NOTES.md, but could hurt. The worst is first.

1. **`add` can drop a new strike, and succeed.** Pack `100.000,R,500` at `1s`. Then add the two new
   strikes `100.500,R,500` and `104.000,R,9`. It says `added 1 strike, skipped 1`, and the one at
   100.500 is never stored, though SPEC.md says that every strike survives. At 5ms it takes a
   strike as close as `100.004,R,490`.
2. **A log that was read between the two feet of a jump can't be added to later.** Pack
   `100.000,R,500`. The log then grows by `100.000,L,500` and `200.000,R,9`. `add` refuses both the
   whole log and just its new lines, and its message names no line. The later strikes only go in if
   you find the left foot's line and delete it.
3. **One wrong time in the future shuts a notebook to `add`.** Pack `1772388000.000,R,500`, and add
   `2772388001.000,R,500`, as from a faulty clock. It's taken with no warning. Every real log after
   that, such as `1772474400.000,R,500`, is refused as an overlap. A forgotten day is refused in the
   same way, once a later one is in. The only way out is to restore, edit and pack again, which can
   move every time once more unless it's at `0s`.
4. **A close flam can come back a microsecond apart.** At 5ms, `1772388000.000000,R,500` and
   `1772388000.002000,L,500` restore at `1772387999.997891` and `1772387999.997892`. They're
   distinct as text, but a spreadsheet that keeps 15 digits would make them one time. No
   spreadsheet was tried.
5. **A grid's tempo and swing can mislead.** An exact 100 bpm in quarter notes, at `0s`, is headed
   `50 bpm`, and 45 is headed `120 bpm`. An exact 64% swing at 120 bpm prints as 63% at 5ms, and as
   60% at 20ms.

## 2027-01-09, at 8f6f76f
**No bug found.** This second review used a release build, and looked where the first hadn't.

### What was tried
- 1,840 runs of `pack`, `add`, `restore --local` and `days`, each with one file system call made to
  fail, or to kill the program. The notebook was always as it was or whole, every success was right,
  and repeating a failed `pack` or `add` gave the usual result.
- Builds of 6226cb3 (the first), b36329c (before `add`) and b15a55f (before `--local`), against
  today's, on 1,000 random histories. They pack the same bytes, and read each other's notebooks as
  README.md says. Without `--local`, the answers were those of b15a55f.
- 51 million strikes in odd rhythms, with no panic or hang in the search. Each grid's feet, counts,
  accents and swing were checked against `restore`, apart from phrases with ten strikes in a place.
- `--local` and `days` in 598 time zones, against Python's, around each change of the clocks from
  1970 to 2044 and in 5136 and 5137. The `right/` zones and `TZ=localtime` are refused.
- Ten years on one core (10 s to pack, and the same bytes), restored a year at a time, and with
  `--local` in zones with awkward rules (about 1 s). Five million strikes with no pause.
- Closed and non-blocking streams, a log that comes a byte at a time, one that's emptied or grows as
  it's read, and a 256 MB line. `add` keeps a notebook's owner, mode and extended attributes.

### For the owner to decide
The docs allow each of these, or the program can't see it, but it could hurt. The worst is first.

1. **The last review's item 2 is easy to meet, and doesn't clear by itself.** Pack the start of a
   day from test/dancer.py, up to a random line, and then add the whole day. That's refused for 1%
   of the lines up to 20ms, 2% at 50ms and 19% at 100ms. Adding a growing log after each new line,
   at 5ms, stuck at the first jump, and all of the 1,994 adds from there on were refused.
2. **A foot that's always late can be stored as a different rhythm.** Dance swung eighths at 120
   bpm, with the off-beat at 300 ms, the feet going R L L R, and the left always 40 ms late. Pack
   200 such phrases of 16 beats, at 5ms. Even the last has three of its first four beats drawn as
   straight eighths, and is headed `swing 64%`. The notebook takes 1,824 bytes, against 728 with the
   foot 30 ms late. With 4 ms of jitter and less regular feet, 20 ms is enough for that, and makes
   the notebook 40% bigger, even after 64,000 strikes. At 10 ms the habit is learned, and is free.
3. **Restoring and packing again at `0s`, the last review's way out, has a price.** The notebook's
   tolerance is then `0s` for good, so later days take more room. And its times are no longer the
   floor's, so the whole grown log is refused from then on. Only the new lines can be added.
4. **Two hard links to a notebook part without a warning.** Add Monday by one name and Tuesday by
   the other. Both succeed, and neither file has both days. Tuesday's file then refuses Monday.
5. **A cut log that's joined to another can give a strike that nobody danced.** Join a log that ends
   in the unfinished line `1` to one that's just `1772474400.000,R,500`. That packs as a strike in
   the year 2343. It's refused if the second log has a second strike.
