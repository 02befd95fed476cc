# logmask
logmask lets developers read live logs without seeing the account numbers and tokens in them. It
runs on Linux, follows a folder of logs through rotation, and keeps a *copy* of each that's fit to
share. Whatever a masking list names is replaced by a *stand-in*. The same value always gets the
same one, so a developer can still follow one account from log to log.

## Try it
Run this from the top of the project. Each … is 16 hex digits, which depend on a new random key.

    stet build
    logmask=$PWD/tmp/main
    cd "$(mktemp -d)" && mkdir logs
    printf 'field account\nsecret hunter2\n' > masks
    "$logmask" --list masks --logs logs --copies shared --state private 2> messages &

    printf 'ann account=12345678 typed hunt' >> logs/app.log
    sleep 1; cat shared/app.log; echo   # ann account=[masked:…] typed
    printf 'er2\n' >> logs/app.log
    sleep 1; cat shared/app.log         # ann account=[masked:…] typed [masked:…]
    echo 'secret ann' >> masks
    sleep 1; cat shared/app.log         # [masked:…] account=[masked:…] typed [masked:…]
    kill $!

The program held back `hunt`, since it might have been the start of a secret. When the list gained
`ann`, it withdrew the copy and rebuilt it. A rebuilt copy is a new file, so read one with
`tail -F`. It's safe to kill the program at any time, and the next run carries on where it left off.

## Options
The first four are required.

- `--list FILE` is the masking list. While it's missing, unreadable, empty or has a bad line,
  nothing is added to any copy, and standard error says why. The copies catch up afterward.
- `--logs FOLDER` holds the logs, including any that appear later. They're never changed.
- `--copies FOLDER` is the folder to share. It has to be empty the first time.
- `--state FOLDER` **is as sensitive as the logs.** It has the key for the stand-ins, the entries,
  and all the unmasked text that copies are rebuilt from. To drop a log's history, stop the program,
  and remove both its copy and logs/NAME in this folder.
- `--match GLOB` says which names are logs, and is `*.log` by default. It shouldn't match names like
  app.log.1. Beside app.log, names like app.1.log and app-2027-01-08.log are its rotated files.
  Compressed files are left out with a warning.
- `--forget-removed` unmasks the entries that the run's first valid list lacks. Without it, a
  removed entry stays masked, even after a restart, since a half-saved list looks just the same.
- `--last-four` adds a *tag* to each card that `card` finds, so that `4012 8888 8888 1881` gives
  `[masked:…][ends:1881]`. It lasts for one run, and applies to the existing copies too. A card
  gets no tag if anything else hides one of those digits, or if the text can't settle where it ends.

## The masking list
The list has an entry on each line, and ends with a newline. A line that begins with `#` is a
comment.

| Entry | What's masked, marked with «» |
|-|-|
| `secret hunter2` | That exact text, anywhere: `x«hunter2»x` |
| `field account` | The value after the label and `=` or `:`, as in `Account: «123».`, `to_account=«123»&n=1` and `"account": "«1 23»"` |
| `line cookie` | The rest of the line after the label and `=` or `:`, as in `Cookie: «a=1; b=2»` |
| `digits 8`, `digits 10-11` | A run of that many digits, from 4 to 64, with no digit just before or after: `/accounts/«12345678»/tx` |
| `card` | A card's number: `«4111111111111111»`, `«4111-1111-1111-1111»`, `«3782 822463 10005»` |
| `iban` | An IBAN: `«GB29NWBK60161331926819»`, `«GB29 NWBK 6016 1331 9268 19»` |
| `prefix eyJ` | That exact text and the token that it begins: `expired: «eyJhbGci.eyJzdWIi.c2ln».` |

A field's value that has no quotes ends at a blank or one of `,;&`. **If values can have those in
them, use `line`.** Quotes can be doubled, as in SQL and CSV, or escaped, as in nested JSON, and
color codes are passed over. The last four kinds of entry are *shapes*, which need no label.
NOTES.md has the exact rules.

## What's proved
The proofs don't rule out a panic, a hang, or output that's held back too long.

These are about the *masker*, the part that turns a log's text into masked text. They hold however
values overlap and however the writes are divided, even while only the start of a value has come.

- **No byte of a listed secret shows,** even in a tag. That includes finding the secrets. That a
  tag's digits never happen to spell one is only tested.
- **No byte of a shape's match shows,** except in a card's tag. That includes finding the matches,
  with both checksums. A tag takes nothing from an IBAN, a token or a match of `digits`.
- No byte of a field's value shows once it's found, even in a tag. **Finding a field's value, and
  where it ends, is only tested.**
- After text is lost, nothing shows up to the next newline, even in a tag. Noticing the loss,
  telling the masker of it, and hiding the ending that was held back are only tested.
- The output is the text in order, with stand-ins for the values that were found. Nothing else is
  dropped or repeated, and only tags are added. That no more is masked than should be is only
  tested.
- **A card is never tagged with some other ending.** If a stand-in hides any of a stretch that
  passes as a card, and has a tag, the digits in the tag end just where that stretch does.
- A tag comes straight after its own stand-in, and there's none unless the masker is asked for tags.
  **That a tag shows just the last four digits is only tested,** as is which cards get one.
- All stand-ins are the same size. **That a stand-in gives nothing else away is only tested,** as is
  that a value always gets the same one.

These are about the list and the folders.

- Once a valid list has been read, its secrets and shapes are looked for in all the text that's
  masked from then on. The exception is a rebuild, which may go on with the earlier entries, and is
  then marked for review. That it only does so to finish a line of 4 MB or more is only tested.
- Reading the list never drops an entry, unless the program is set to forget removed ones. That it
  only forgets at the run's first valid list is only tested.
- Nothing is added to a copy unless the list has just been read, after the logs were, and is valid,
  and any new entries have been saved. That the next run reads them back is only tested.
- Once there are entries, copies go on being checked during a pause, and a check can only empty and
  remove files. **That a copy which shows a new entry is found and withdrawn is only tested.**
- A name that's taken for a compressed file's is never followed. Which names those are, and
  withdrawing their old copies, are only tested.
- A new key is 32 random bytes, and setting up the folders never removes or replaces one.

## What's only tested
Everything else is only tested. That includes following the logs, writing the copies, parsing the
list, putting its labels to use, changing over to a new list, and what the options turn on.

- The masker is compared with a slow and obvious version, src/plain.tests, on generated fields,
  shapes and tags, however the writes are divided.
- Rotation, rebuilding and pauses are tried with generated steps, with a rotation before each of a
  run's file operations, and with simulated kills, power failures and full disks.
- The scripts in test/ run the built program on a real disk, with several writers at once, large
  logs, lines that are made to be slow, and a limit on open files.
- Other users can't read the state or an unfinished copy, and an older version's state still opens.

The limits in package.stet are checked as the program runs, and only let it write in the copies and
the state. To run all the checks, use `stet prove --thorough` and `stet test --thorough --scripts`.

## Limits
Try the list on real logs before you share them.

### A value can show
- `field account` doesn't cover `account_id=`, `account[0]=`, `account%3D`, XML tags or a value on a
  later line. Nothing covers text in an encoding such as base64 or UTF-16.
- A value shows after an escaped color code or separator, as in `password=\u001b[0;32mx` and
  `password\u003dx`. A label, a secret or a shape with a color code inside it isn't recognized, and
  nor are other escape sequences.
- A comment can't follow an entry, so x shows under `secret x # comment`.
- A copy has its log's name, so a value in that name shows.
- All or part of a value can show if its quotes are written as `&quot;`, `%22` or `\u0022`, are
  doubled twice, or are both doubled and escaped. The `b` shows in SQL's `'a\''b'` and `'''a''b'`.
  A value in doubled quotes shows if it begins with a blank or one of `,;&)]}>`.
- A mistyped card, a lowercase IBAN, and a number that touches other digits, as after `%20`, aren't
  matched. Nor is a card that a rotation joins to a digit at the end of the old file.
- A line's start can be missing with no warning, and then a value in the rest of it shows, as in
  `unt=12345678`. That's so if a log is first seen in mid-line, if a loss goes unnoticed, or if the
  loss was met by a version that didn't record it.
- Compressed files are known only by name. One with an unusual ending, if it's taken for a log, is
  shared with its secrets intact.
- A card's tag in one place also tells its last four digits wherever it has none.
- A new entry doesn't reach a copy whose log isn't in the state, though there's a warning, or a
  withdrawn copy's second hard link. One that arrives during a rebuild can show in older lines
  until the copy has been reviewed again.
- If remembered-entries is missing from the state, removed entries are unmasked with no warning.
- A rebuild undoes `chmod` and `chgrp` on a copy, so restrict the folder instead.

### Lines can be lost
- A wrong state folder, or a file that's missing from it, can cost the copies their history. A new
  folder also changes every stand-in.
- If a file is truncated or removed and may have had unread text, there's a warning, and a stand-in
  hides what follows up to the next newline. A start also reports a loss, and hides the next line,
  if a log has been idle since its old file was compressed.
- Writes to a rotated file are missed once the program has left it for the next. There's only a
  warning if they come within a minute, during the same run.
- Writes to a removed log that has been quiet for a minute are missed in silence. So are writes to
  app.log.1 beside an app.log that hasn't been rotated, and a file that's begun, rotated and
  compressed while the program is stopped.
- A truncated log that grows back with the same text looks unchanged, so those lines are missed. So
  does an empty log that's written to and truncated unseen, if its rotated copy is gone.
- On a disk that keeps no creation times, a start only looks for a log's file under the log's own
  name and its rotated files' names, so app.log.old counts as lost. If an empty log is replaced
  there by a file with the same inode, that loss goes unnoticed.
- A real log named worker.1.log that appears along with worker.log, or after it, gets no copy, and
  its lines may end up in worker.log's. To have it followed, stop the program and make the folder
  logs/worker.1.log in the state.

### Lines can be repeated
- A log is repeated if it's away at a start and comes back, if rsync replaces it during a run, or if
  its end is cut off. A writer that extends its file with zeros and then fills them in gets repeats
  too, or has its lines missed.
- A backup that has a rotated file's name, or a slow copy of a log of under 4,096 bytes, can repeat
  lines.
- A rotated app.1.log that's in the state, or that's seen before app.log ever is, keeps a copy of
  its own, which may begin in the middle of a value. Drop its history to end that.

### A search can miss a value
- In Docker's JSON, a value that comes just before `\n` gets another stand-in.
- A number that follows a grouped card or IBAN can be taken for its last group, which changes its
  stand-in, as in `«4111 1111 1111 1111 003»`.
- Dates and parts of ids can match a shape by chance, as `20270108` does under `digits 8`.

### Copies can be late, or stop
- A writer that stays on a rotated file holds up the new one.
- If the folder of copies is removed, the program needs a restart. Anyone who can read that folder
  can lock it, which stops the program from starting.
- A log can stall close to the limit on open files.
- Hundreds of logs with many old files each can take minutes, at a start and at each rotation. So
  can a large hole, which a writer that doesn't append leaves after a truncation.
- A start or a new entry has every copy reviewed, and after a start, new lines wait for that. A
  review or a rebuild takes about 8 seconds a gigabyte. Shapes add about 10 more, or up to 4 minutes
  for text that's nothing but near misses.
- Nothing expires, in the state or in the copies, so the disk can fill.
- An older version won't start on a state that this one has written to.
