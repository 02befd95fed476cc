# logmask
Follows a folder of logs through rotation on Linux, and keeps a copy of each that's fit to share.
Labeled fields and listed secrets are replaced by stand-ins, and the same value always gets the same
one, so a developer can still follow one account from log to log.

`stet build` builds it as tmp/main. Then:

    mkdir -p /tmp/demo/logs && cp tmp/main /tmp/demo/logmask && cd /tmp/demo
    printf 'field account\nsecret hunter2\n' > masks
    ./logmask --list masks --logs logs --copies shared --state private &

    printf 'ann account=12345678 typed hunt' >> logs/app.log
    sleep 1; cat shared/app.log     # ann account=[masked:…] typed
    printf 'er2\n' >> logs/app.log
    sleep 1; cat shared/app.log     # ann account=[masked:…] typed [masked:…]
    echo 'secret ann' >> masks
    sleep 1; cat shared/app.log     # [masked:…] account=[masked:…] typed [masked:…]
    kill $!

It follows each `*.log` in `--logs`, including new ones. `--match GLOB` chooses other names, and
shouldn't match rotated files. Read a copy with `tail -F`, since a rebuilt one is a new file. It's
safe to kill the program at any time, and the next run carries on where it left off.

**`--state` is as sensitive as the logs.** It has the key for the stand-ins, and all the unmasked
text that's been read, which is what copies are rebuilt from. To drop a log's history, stop the
program and remove both logs/NAME in `--state` and the copy.

## The masking list
It has an entry on each line, and ends with a newline. A line that begins with `#` is a comment.

| Entry | What's masked, marked with «» |
|-|-|
| `secret hunter2` | That exact text, anywhere: `x«hunter2»x` |
| `field account` | The value after the label and `=` or `:`, as in `Account: «123».`, `to_account=«123»&n=1`, `"account": "«1 23»"` and `\"account\":\"«123»\"` |
| `line cookie` | The rest of the line after the label and `=` or `:`, as in `Cookie: «a=1; b=2»` |

A field's value that has no quotes ends at a blank or one of `,;&`. **If values can have those in
them, as `iban: GB29 NWBK 6016` does, use `line`.** After `Bearer` or `Basic`, the next word is masked
too. A value that begins with `[` or `{`, or whose quote isn't closed, is masked to the end of its
line. Text that's on a later line, in XML tags, or in an encoding such as base64 or UTF-16 isn't
recognized.

When the list gains an entry, each copy is reviewed while new lines go on being added to it. One that
shows the entry is emptied and removed as soon as that's found, and comes back once it's rebuilt. The
review and the rebuild each take about 8 seconds a gigabyte. An entry that's removed stays masked
until the next restart.

While the list is missing, unreadable, empty or has a bad line, nothing is added to any copy. The
logs are still collected, so the copies catch up afterward. The reason goes to standard error.

## What's proved
- Given the values that were found, the pieces that a copy is made from show no byte of any of them,
  however they overlap, and nothing of the ending that's held back. They drop and repeat no other
  text. Finding the values and that ending, and turning the pieces into bytes, are only tested.
- Nothing is added to a copy unless the list was read without a failure in the same round, and after
  the logs were. Which lists are invalid, and that a new entry is put to use, are only tested.
- The set of entries never loses one during a run.

## What's only tested
- Secrets are masked as by a slow and obvious version, and the output is the same however the writes
  are divided. Fields are tried in each format above, and amid generated punctuation.
- Stand-ins are the same in every log and run.
- Rotation, withdrawal, rebuilding and pauses, with generated sequences of steps, and with simulated
  kills, power failures and full disks.
- test/run.sh uses real files and signals. test/stress.py has several applications write and rotate
  while the list grows and the program is killed, and compares the copies with Python's own answer.

The limits in package.stet are checked as it runs, and only let it write in `--copies` and `--state`.
