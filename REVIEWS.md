# Reviews

## 2027-01-08, at 4790e48
Four bugs were seen, all in the built program. «x» is the stand-in for x, and ⏎ is a newline.

### What was tried
- Fields in JSON, SQL, CSV and colored text, one inside another, and cards next to other numbers.
- 20 logs of generated values, written 1 to 14 bytes at a time through 200 rotations of both kinds,
  with kills and a growing list. Each copy was the same as that of the text written whole, and
  without its tags, the same as the copy made without `--last-four`.
- Logs that are replaced, cut short, moved away or swapped for a pipe, odd file names, and folders
  that are removed. Lists that are late, empty, half saved, or behind a link that changes.
- A 950 MB log (12 s), a 200 MB value under 500,000 secrets (8 s), and up to 2,000 logs.
- Not tried: power failures, full disks and files that another user owns.

### Bugs, worst first
**1. A labeled value shows when its quotes are escaped as SQL or nested JSON does it.** The list has
`field password` and `field account`. There's no warning.

| The log has | The copy has |
|-|-|
| `EXEC('UPDATE u SET password=''hunter2'' WHERE account=''12345678''')` | the same, with nothing masked |
| `password='it''s-hunter2'` | `password='«it»''s-hunter2'` |
| `\\\"password\\\":\\\"correct horse battery\\\"` | `\\\"password\\\":«\\\"correct» horse battery\\\"` |
| `\\\"account\\\":\\\"12345678\\\"` | a stand-in that isn't that of `account=12345678` |

The last two are from JSON in a JSON string in another, as when a container's JSON log wraps an
application's JSON line that has a request's body. Each value should be hidden whole (rule 1), by
its usual stand-in (rule 3). README.md's limits name none of these, and the same values are masked
in `""…""` and in `\"…\"`.

**2. Rotating many logs at once can stop all the copies for good.** Under a hard limit of 1,024 open
files, follow 600 logs of one line each. All 600 copies are made. Then rename each log to NAME.1 and
write a line to a new NAME, as logrotate does. It's the same with 40 logs and `ulimit -n 64`.
- Right: each copy gains its line, since these logs fitted the limit before and would again. NOTES.md
  says that failures are tried again, and that old files are closed when too many are open.
- Seen: "too many files are open" was logged, and after 150 s no copy had its line. A new entry then
  withdrew all 600 copies, and none came back. Nor had any 30 s after a restart under that limit.
  With the 40 logs, a restart under a higher limit brought all the lines.

**3. A log that comes back with the same text is repeated from its start.** app.log has `one⏎two⏎`,
and so does its copy. No line should be repeated (rule 6), and README.md's limits name neither case.
- Stop the program. Start it while `--logs` is an empty folder, as before a disk is mounted, and then
  put the real folder back, untouched. The copy should stay `one⏎two⏎`. It becomes
  `one⏎two⏎«one»⏎two⏎`, and the only warning is that lines may be lost. It's the same if just
  app.log is away at the start.
- While it runs, replace the log by a longer one, as rsync does:
  `cp app.log .t; echo three >> .t; mv .t app.log`. The copy should be `one⏎two⏎three⏎`, as it is if
  the program is stopped meanwhile. It becomes `one⏎two⏎one⏎two⏎three⏎`, with no warning.

**4. A folder of many logs takes minutes to start on, and again at each rotation.** Make 600 logs of
one line, each with a month of old files, NAME.2.gz to NAME.31.gz.
- Right: a few seconds, for 6 KB of text. The copies are meant to be live.
- Seen: the copies took 109 s to appear. After all the logs were rotated, their next lines took
  141 s. With 200 such logs the start took 9 s, and with 400, 47 s. With no old files, 1,000 logs
  took 7 s and 2,000 took 35 s.

### For the owner to decide
Each of these was seen, and could hurt a user. Most are named in README.md or NOTES.md, and those
marked *new* aren't.

Values that show
- *New:* a copy has its log's name, so acct12345678.log is shared under `secret 12345678`.
- *New:* a file that ends in mid-line is joined to the next. So `id=7`, a rotation, and
  `4012888888881881,declined` show the whole card, since it touches a digit.
- A rebuilt copy came back showing a secret that had been listed 10 s earlier, and was then withdrawn
  again. A reader with `tail -F` could have it by then.
- `unt=12345678` shows with no warning if a log is first seen in mid-line, or if `acco` is written
  between a copy and its truncation.
- `password=&x7Kp` and `""password"":"" hunter2""` show whole. `password=Xy;7Kp`,
  `password=b'two words'` and `password="ab""cd"` show their ends.
- So do `account_id=…`, `account%3D…`, XML, a label that `grep --color` marked, a card after `%20`, a
  lowercase IBAN, and a listed secret that JSON has escaped, as in `pa\"ss/w\u00f6rd`.
- A later entry doesn't reach a copy's second hard link, or a copy whose log isn't in `--state`.

Tags
- *New:* a number after a grouped card can give it the wrong tag, so a search for its last four
  digits misses the line. `5555 5555 5555 4444 2027-01-08` gets `[ends:0108]` and no `[ends:4444]`,
  and `4111 1111 1111 1111 003` gets `[ends:1003]`.
- In `account=4012888888881881 and 4012888888881881`, the second's tag gives away the first's digits,
  as NOTES.md's third question says.

Lines that are missed, late or repeated
- *New:* a writer that extends its file with zeros and then fills them in, as a memory-mapped one
  does, has its later lines missed with no warning. The copy gets the zeros.
- *New:* cutting a log's last few bytes off repeats all the rest of it.
- *New:* if `--copies` is removed and made again during a run, the failure is logged, but that run
  doesn't rebuild the copies.
- While one process goes on writing to a rotated file twice a second, nothing from the new file
  reaches the copy, and there's no warning. Once it's been left, its lines are missed, with one.
- With no warning, a stopped run misses a file that was begun, rotated and compressed meanwhile, and
  a truncated log that grew back with the same text.
- A backup named app.log.20270108 repeats its lines. A real worker.1.log gets no copy, and its lines
  turned up in worker.log's.

## 2027-01-08, second review, at 7f0ae35
Four more bugs were seen, all in the built program. The code is the same as in the review above,
whose bugs weren't tried again.

### What was tried
- Empty logs, rotation to other names and folders, a log that's a hard link to its dated file, logs
  with the same header, logs that are removed or become links, and a 100 GB hole.
- Failing calls. `strace` made 11 kinds of file call fail now and then, with disk errors, full disks
  and refusals, amid split writes, rotations of both kinds and a growing list. In all 22 runs, the
  copy ended up the same as Python's own answer.
- Names that aren't UTF-8 or are 255 bytes long, archives among the logs, folders reached by links,
  a damaged or mistyped `--state`, a copy's permissions, and its own standard error as a log.
- Fields as Docker, Gson and syslog escape them. A restart on 2 GB, and one after 2,880 rotations.
- Not tried: power failures, a disk that's really full, network disks and other users' files.

### Bugs, worst first
**1. What's written to an empty log can be lost at a rotation, with no warning, and then a value
shows.** The list has `field account` and `secret hunter2`. In each case app.log is empty when the
program first sees it.

| Then | The copy has |
|-|-|
| While it runs, rename app.log to app.log.old and make a new one. The application writes `one⏎` to the old file, and a second later `two⏎` to the new. | `two⏎` |
| Stop it. Write `one⏎typed hun`, rename app.log to app.log.old, write `ter2⏎two⏎` to a new app.log, and start it. | `ter2⏎two⏎` |
| Stop it. Write `one⏎acco`, rename app.log to app.log.1 and gzip that, write `unt=12345678⏎` to a new app.log, and start it. | `unt=12345678⏎` |

- Right: `one⏎two⏎` for the first, and `one⏎typed «hunter2»⏎two⏎` for the second (rules 1 and 6).
  That's what follows if app.log begins with one line. The third's file is gone, so README.md
  promises a warning, and a stand-in up to the next newline.
- The first two go the same way with old/app.log.1, as under logrotate's `olddir`. So does the first
  for a log that has had text, but has been idle since its last rotation.

**2. A log's copy can get the lines of another file, even one that isn't to be shared.** a.log and
b.log each have just the header `time,level,message⏎`, and so do their copies. Stop the program, and
rotate them: `for n in a b; do mv $n.log $n.log.1; : > $n.log; gzip $n.log.1; done`. Write the header
and `1,info,from a⏎` to a.log, and the header and `2,info,from b⏎` to b.log. Start it.
- Right: a.log's copy has only a.log's lines (rule 6), and there's a warning that its file is gone.
- Seen, four times in four, with no warning: a.log's copy is
  `time,level,message⏎2,info,from b⏎time,level,message⏎1,info,from a⏎`. The disk had given the new
  b.log the old a.log's inode number.
- In place of that rotation, run `gzip a.log`, then write the header and `2,audit,not for sharing⏎`
  to audit.csv, and then make a new a.log. That line is put in a.log's copy, though audit.csv
  doesn't match `*.log`.

**3. Some compressed files are shared with their secrets intact.** pay.log has
`account=12345678 typed hunter2⏎`, and beside it is pay-2026.tgz, made by `tar czf` from the same
text. Run with the list from bug 1, and `--match 'pay*'`.
- Right: it's left out with a warning, as pay.gz is. NOTES.md says that compressed files are never
  followed.
- Seen: "the copy is ready", and `tar xzOf shared/pay-2026.tgz` prints the line unmasked. pay.GZ and
  pay.lzma get copies too.

**4. One line can take minutes to arrive after a copy and truncation.** The writer doesn't append, as
with `app > app.log`, and has written 100 GB since it began, over many rotations. To stand in for
that, write `one⏎`, copy app.log to app.log.1 and truncate it, then seek to 100 GB and write `two⏎`.
- Right: `two⏎` arrives in about a second. It's all the text in the file, and README.md lists such
  writers as tested.
- Seen: it took 162 s, with nothing on standard error. With 50 GB it took 82 s.

### For the owner to decide
Each of these was seen, could hurt a user, and isn't in the list above.

Values that show, or change their stand-ins
- In Docker's JSON logs, a value at the end of a line has a different stand-in, so a search for the
  usual one misses it. `{"log":"account=12345678\n"}` masks `12345678\n`, even under `digits 8`. A
  token's stand-in also differs between `Authorization: Bearer x` and `"Authorization":"Bearer x"`.
- Escaped color codes and separators defeat `field`. The value shows in
  `password=\u001b[0;32mhunter3`, `\u001b[36mpassword\u001b[0m=hunter3`, syslog's
  `password#033[0m=hunter3`, Gson's `password\u003dhunter3` and `\"password\"\t: \"hunter3\"`. So it
  does in `password[0]=hunter3` and `password=&quot;hunter3&quot;`.
- `secret s3cr3t # db` is accepted, comment and all, so `s3cr3t` shows.
- If remembered-entries is missing from `--state`, removed entries are unmasked with no warning.

Who can read the copies
- A rebuild undoes `chmod` and `chgrp` on a copy. One with mode 640 came back as 644. New copies
  also ignore a group that's given to `--copies`, with `chmod g+s`, after the first start.
- A lock on the `--copies` folder, which only takes opening it to read, keeps the program from
  starting. Then no copy is withdrawn for a new entry.

Lines that are lost, missed or late
- A start with a mistyped `--state` makes a new key, and replaces the copy of each log that's still
  there by one of just its current file, with new stand-ins.
- If a log's checkpoint is missing from `--state`, its saved text is written over, and its copy
  loses that history. If the saved text is cut short, the copy is removed and doesn't come back.
- Writes to a removed log that has been quiet for a minute are missed with no warning.
- A writer that leaves app.log in place and goes on in app.log.1 is missed with no warning.
- After a restart, a copy gets no new lines until all of it has been reviewed, which took 24 s for
  2 GB. Catching up on 2,880 one-line rotations, or two days of one a minute, took 69 s.
