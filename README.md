# logmask
Follows a folder of logs through rotation on Linux, and keeps a copy of each that's fit to share.
Labeled fields, listed secrets and values of a listed shape are replaced by stand-ins. The same
value always gets the same one, so a developer can still follow one account from log to log.

`stet build` builds it as tmp/main. Then:

    mkdir -p /tmp/demo/logs && cp tmp/main /tmp/demo/logmask && cd /tmp/demo
    printf 'field account\nsecret hunter2\n' > masks
    ./logmask --list masks --logs logs --copies shared --state private &

    printf 'ann account=12345678 typed hunt' >> logs/app.log
    sleep 1; cat shared/app.log     # ann account=[masked:…] typed
    printf 'er2\n' >> logs/app.log
    sleep 1; cat shared/app.log     # ann account=[masked:…] typed [masked:…]
    echo 'secret ann' >> masks
    sleep 1; cat shared/app.log     # [masked:…] account=[masked:…] typed [masked:…]
    kill $!

It follows each `*.log` in `--logs`, including new ones. `--match GLOB` chooses other names, and
shouldn't match ones like app.log.1. Read a copy with `tail -F`, since a rebuilt one is a new file.
It's safe to kill the program at any time, and the next run carries on where it left off.

While app.log is followed, a name with a number or a date just before its ending, such as app.1.log
or app-2027-01-08.log, is its rotated file. It gets no copy of its own, and that's said once. With
no worker.log, worker.1.log is a log, and so is any name that's already in `--state`.

A compressed file is left out with a warning, since its secrets would pass through intact. That's
any name that ends with .gz, .bz2, .xz, .zst, .lz4, .zip, .z, .tgz, .taz, .tbz, .tbz2, .txz, .tzst,
.lzma, .lz, .lzo, .br, .7z or .rar, in any ASCII case. If such a name is already in `--state`, its
copy is withdrawn and stays away.

If a file is truncated or removed and may have had unread text, there's a warning. What follows
could be the rest of any value, so one stand-in replaces it up to the next newline, together with
any ending that was held back. That's done even if the line may be whole. An empty log is followed
just as one with text is, so it's a loss too if a start finds its file gone.

**`--state` is as sensitive as the logs.** It has the key for the stand-ins, every entry that's
being masked, and all the unmasked text that's been read, which is what copies are rebuilt from. To
drop a log's history, stop the program and remove both logs/NAME in `--state` and the copy.

## The masking list
It has an entry on each line, and ends with a newline. A line that begins with `#` is a comment.

| Entry | What's masked, marked with «» |
|-|-|
| `secret hunter2` | That exact text, anywhere: `x«hunter2»x` |
| `field account` | The value after the label and `=` or `:`, as in `Account: «123».`, `to_account=«123»&n=1`, `"account": "«1 23»"`, `\"account\":\"«123»\"` and CSV's `""account"":""«123»""` |
| `line cookie` | The rest of the line after the label and `=` or `:`, as in `Cookie: «a=1; b=2»` |
| `digits 8`, `digits 10-11` | A run of that many digits, from 4 to 64, with no digit just before or after: `/accounts/«12345678»/tx` |
| `card` | A card's number: `«4111111111111111»`, `«4111-1111-1111-1111»`, `«3782 822463 10005»` |
| `iban` | An IBAN: `«GB29NWBK60161331926819»`, `«GB29 NWBK 6016 1331 9268 19»` |
| `prefix eyJ` | That exact text and the token that it begins: `expired: «eyJhbGci.eyJzdWIi.c2ln».` |

A field's value that has no quotes ends at a blank or one of `,;&`. **If values can have those in
them, as `iban: GB29 NWBK 6016` does, use `line`.** After `Bearer`, `Basic`, `Token`, `Negotiate`,
`NTLM`, `DPoP` or `ApiKey`, the next word is masked too. A value that begins with `[` or `{`, or
whose quote isn't closed, is masked to the end of its line.

A value's quotes can be single or double. They show, and the stand-in is that of the value as it's
written between them.
- They can be doubled, as in SQL's `password=''«s3cret»''`. If the opening has no backslash before
  it, a closing that's written twice in a row is part of the value: `'«it''s»'`, `''«it''''s»''`.
- They can be escaped, as in nested JSON. A quote with two or more backslashes before it runs to the
  next such quote with exactly as many: `\\\"password\\\":\\\"«two words»\\\"`.

A color code (ESC, `[`, any digits and semicolons, and `m`) can come wherever a blank can between a
label and its value, and never ends a value.

The last four kinds are *shapes*. They need no label, and match anywhere in a line.
- A card has 13 to 19 digits that begin with 22 to 69 and pass the Luhn check, with no digit just
  before or after. They're unbroken, or in groups with one space or hyphen at each join. The first
  group has four digits, and none has over six.
- An IBAN has two capitals, two digits, and 11 to 30 more capitals or digits, with no capital or
  digit just after, and passes the IBAN check. It's unbroken, or in groups of four joined by single
  spaces, where the last may be shorter.
- A token takes in the whole run of letters, digits and `-._~+/=` after its prefix, except for
  periods at the end. Without those, the run has to have at least eight characters.

A match gets the stand-in that its text gets as a field's value or a secret, and a card or an IBAN
gets that of its unbroken form. An ending that looks like the start of a match is held back until
later text settles it, as a newline always does.

When the list gains an entry, each copy is reviewed while new lines go on being added to it. One
that shows the entry is emptied and removed as soon as that's found, and comes back once it's
rebuilt. The review and the rebuild each take about 8 seconds a gigabyte. Shapes add about 10 more,
or up to 4 minutes for text that's nothing but near misses. Entries that arrive during a rebuild
don't hold it up, and the copy is reviewed for them once it's back.

An entry that's removed from the list stays masked, even after a restart, since a half-saved list
looks just the same. To unmask it, start with `--forget-removed`. That drops the entries that the
run's first valid list lacks, and rebuilds the copies. Standard error says how many removed entries
are kept or dropped.

While the list is missing, unreadable, empty or has a bad line, nothing is added to any copy. The
logs are still collected, so the copies catch up afterward. The reason goes to standard error.

## A card's last four digits
With `--last-four`, the stand-in of a card that `card` finds is followed by a *tag* with its last
four digits, so `4012 8888 8888 1881` gives `[masked:…][ends:1881]`. The stand-in itself is the
same, and nothing else gets a tag. If cards aren't being masked, the option does nothing.

The option lasts for one run. A start with it adds the tags to the existing copies, and a start
without it takes them out. Only the copies that change are withdrawn and rebuilt.

**A card gets no tag if anything else hides one of those four digits:** a secret, a field's value,
another shape's match, or the line after a loss. So there's none for `account=4012888888881881`
under `field account`, or for an unbroken card of 16 digits under `digits 16`. Nor is there a tag
whose digits would spell a listed secret.

**When two stretches that pass as cards overlap and end at different places, neither gets a tag,**
even if one is wholly inside the other. The text can't settle which is the card, and a wrong tag is
worse than none. So `4111 1111 1111 1111 003` has a stand-in alone.

A tag is written along with its stand-in, unless its digits may still be the start of another value.
Then it follows as soon as later text rules that out.

## Limits
Try the list on real logs before you share them.

- `field account` doesn't cover `account_id=`, `account%3D` or XML tags. Nor does it cover a value
  on a later line, or text in an encoding such as base64 or UTF-16.
- **Compressed files are known only by name.** One that `--match` takes in under any other ending
  is shared with its secrets intact.
- A shape is a guess. Dates and parts of ids can match by chance, as `20270108` does under
  `digits 8`. A number that follows a grouped card or IBAN can be taken for its last group, which
  changes its stand-in, as in `«4111 1111 1111 1111 003»`.
- A mistyped card, a lowercase IBAN, a number that touches other digits, as after `%20`, and a value
  with a color code inside it aren't matched.
- A card has one stand-in, so its tag in one place also tells its last four digits wherever it has
  none.
- An older version may refuse to start on a `--state` that this one has used.
- A value in doubled quotes shows if it begins with a blank or one of `,;&)]}>`, since that's also
  how an empty value looks. One that begins with a quote of its own, as `'''a''b'` does, looks as
  if two quotes opened it, so its `b` shows.
- Other ways of escaping quotes aren't understood, so all or part of a value can show. That's so for
  `&quot;`, `%22` and `\u0022`, for quotes that are doubled twice, and for ones that are both
  doubled and escaped, as in `\"\"`. A backslash is always taken for an escape, so the `b` of
  standard SQL's `'a\''b'` shows.
- A label or a secret with a color code inside it isn't recognized, and nor are other escape
  sequences.
- Which names are rotated files is a guess. A real log named worker.1.log that appears along with
  worker.log, or after it, gets no copy, and its lines may be added to worker.log's copy at a
  rotation. To have it followed, stop the program and make the folder logs/worker.1.log in
  `--state`. The other way around, a rotated app.1.log that's in `--state`, or that's seen before
  app.log ever is, keeps a copy of its own, which may begin in the middle of a value. Drop its
  history to end that.
- A line's start can be missing with no warning, and then a value in the rest of it shows, as in
  `unt=12345678`. That's so if a log is first seen in mid-line, if a loss goes unnoticed, or if the
  loss was met by a version that didn't record it.
- A file is known by its inode and its creation time. **On a disk that keeps no creation times,** a
  start only looks for a log's file under the log's own name and its rotated files' names. So one
  that's been renamed to app.log.old counts as lost. And if an empty log is replaced by a file with
  the same inode, that loss goes unnoticed.
- A truncated log that grows back with the same text looks unchanged, so those lines are missed. So
  does an empty log that's written to and truncated unseen, if its rotated copy is gone.
- A backup that has a rotated file's name, or a slow copy of a log of under 4,096 bytes, can repeat
  lines.
- Writes to a rotated file are missed once the program has left it for the next. There's one warning
  for each file that grows within a minute of that, during the same run.
- Nothing expires, in `--state` or in the copies.
- A copy whose log isn't in `--state` is left alone, with a warning, and new entries don't reach it.
  A withdrawn copy's second hard link keeps its text.

## What's proved
The proofs don't rule out a panic, a hang, or output that's held back too long.

These are about the *masker*, the part that turns a log's text into masked text. They hold however
values overlap and however the writes are divided, even while only the start of a value has come.
Getting the text from the logs, writing the result to the copy, and changing over when the list
changes, are only tested.

- **No byte of a listed secret shows,** even in a tag. That includes finding the secrets. That a
  tag's digits never happen to spell one is only tested.
- **No byte of a shape's match shows,** except in a card's tag. That includes finding the matches,
  with both checksums. A tag takes nothing from an IBAN, a token or a match of `digits`.
- No byte of a field's value shows once it's found, even in a tag. **Finding a field's value, and
  where it ends, is only tested.**
- After a loss, nothing shows up to the next newline, even in a tag. Noticing the loss, telling the
  masker of it in every rebuild, and hiding the ending that was held back, are only tested.
- The output is the text in order, with stand-ins for the values that were found. Nothing else is
  dropped or repeated, and only tags are added. That no more is masked than should be is only tested.
- **A card is never tagged with some other ending.** If a stand-in hides any of a stretch that
  passes as a card, and has a tag, the digits in the tag end just where that stretch does.
- A tag comes straight after the stand-in whose digits it shows, and there's none unless the masker
  is asked for tags. **That a tag shows just the last four digits, and not more of the card, is only
  tested.** So is which cards get one, and that only `--last-four` asks for them.
- All stand-ins are the same size. **That a stand-in gives nothing else away is only tested,** as is
  that a value always gets the same one, however a card or an IBAN is grouped.

These are about the list and the folders. Which entries a list's text gives, which lists are invalid,
and putting labels to use, are only tested.

- Once a valid list has been read, its secrets and shapes are looked for in all the text that's
  masked from then on. The exception is a rebuild, which may go on with the earlier entries, and is
  then marked for review. That it only does so to finish a line of 4 MB or more is only tested.
- Reading the list never drops an entry, unless the program is set to forget removed ones. That only
  `--forget-removed` sets that, and for just the run's first valid list, is only tested.
- Nothing is added to a copy until any new entries have been saved. That the save outlasts a crash,
  and that the next run reads the same entries back, are only tested.
- Nothing is added to a copy unless the list has just been read, after the logs were, and is valid.
- Once there are entries, copies go on being checked during a pause, and a check can only empty and
  remove files. **That a copy which shows a new entry is found and withdrawn, and how soon, is only
  tested,** with or without a pause.
- A name that's taken for a compressed file's is never followed, even if it's in `--state`. Which
  names those are, and withdrawing their old copies, are only tested.
- A new key is 32 random bytes, and setting up the folders never removes or replaces one.

## What's only tested
- Secrets and fields are masked exactly as by a slow and obvious version, src/plain.tests, and the
  output is the same however the writes are divided. Fields are tried in each format above, amid
  generated punctuation and color codes, and with every byte in each position.
- A generated value is masked whole when it's quoted as SQL or JSON would, inside other strings.
- So are shapes, in generated mixes, sizes and groupings, and with every byte in each position.
  Adding one shows nothing that was hidden or held back, even after a loss.
- So is which cards get a tag, amid generated values and numbers that overlap them. After every
  byte, the output without its tags is the output without `--last-four`, and adding a shape shows no
  hidden digit.
- Stand-ins are the same in every log and run, and differ from those of another `--state`.
- Other users can't read `--state` or an unfinished copy.
- Rotation, withdrawal, rebuilding and pauses, with generated sequences of steps, with a rotation
  before each of a run's file operations, and with simulated kills, power failures and full disks.
  That includes late writes to old files and their warnings, slow copying, writers that don't
  append, each way of naming rotated files, lost text, and a list that never stops growing.
- A file that gets a log's inode changes nothing in its copy, whatever its text, unless it has the
  log's name or a rotated file's. Wherever a log's files go, empty or not, each line is kept or has
  a loss in its place. test/rotations.py tries both on a real disk.
- test/run.sh uses real files and signals. test/stress.py has several applications write and rotate
  while the list grows and the program is killed, and compares the copies with Python's own answer.
  test/shapes.py checks a large log that's full of matches, and gives a deadline to long lines that
  are made to be slow, with `--last-four` and without it.

The limits in package.stet are checked as it runs, and only let it write in `--copies` and
`--state`.
