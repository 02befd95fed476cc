# Notes

## Rules that must always hold
README.md's limits give the known exceptions.

1. No part of a listed secret, of a labeled field's value or of a shape's match shows in a copy,
   even when they overlap, when one is only partly written so far, or when there are color codes
   around a label, its separator or its value. The one exception is that under `--last-four`, a tag
   shows a card's last four digits, if nothing but `card` hides them.
2. A copy is the same however the log's writes were divided, and after a rebuild.
3. The same value always gets the same stand-in, in every log and after every restart. A card or an
   IBAN that's matched has one stand-in, however it's grouped.
4. When the list gains an entry, a copy that shows it is withdrawn and rebuilt. The others stay.
5. Nothing is added to any copy while the list is unreadable or invalid.
6. A copy has only its own log's lines, and none is lost or repeated, through rotations, pauses,
   rebuilds and crashes. That's so whether or not the log began empty.
7. The original logs are never changed.
8. Once an entry has been used on any copy, it stays masked through every restart and crash, until
   a start with `--forget-removed`.
9. Adding a shape to the list never shows anything that was hidden.
10. The time that masking takes stays in proportion to a log's size, whatever it holds.
11. A copy that's made without `--last-four` has no tags, and is otherwise exactly the one that's
    made with it.
12. A card is never tagged with digits other than its own last four.

## Other rules

### The list
- Blanks around an entry aren't part of it. A blank is a space or a tab.
- A label can't have a quote or any of `=:,#` in it.
- `digits 8`, `digits 8-8` and `digits 08` are the same entry. A sign or a blank in it is a mistake.
- Standard error says how many removed entries are kept or dropped.

### Stand-ins
- A stand-in is the first 64 bits of the value's HMAC-SHA-256, in hex. Neither it nor the `[ends:`
  and `]` of a tag is masked in its turn, so a short secret can turn up there by chance.
- Values that overlap get a stand-in each, side by side. One that's wholly inside another gets none,
  and so no tag. Two with the same start and end get one.
- A card's or an IBAN's stand-in is that of its unbroken form. It wins over any value with the same
  start and end, even a `prefix` match or the line after a loss. A secret that's a grouped card
  keeps its own stand-in where it isn't matched as a card, as when it touches another digit.
- An ending that's held back stays so until a later write settles it, even at exit. A newline always
  settles it, and only a newline ends a line.

### Fields
- A label matches in any ASCII case and at the end of a longer word, so `field pin` masks `spin=3`.
- Blanks, quotes, backslashes and `]` can come between a label and its `=` or `:`. After that,
  blanks and any more of `=:>` come before the value, and show.
- A carriage return ends a `field` value that has no quotes or brackets. Quotes, closing brackets,
  backslashes, periods and color codes at the end of such a value aren't part of it.
- After `Bearer`, `Basic`, `Token`, `Negotiate`, `NTLM`, `DPoP` or `ApiKey`, the next word is masked
  too.
- A value that begins with `[` or `{`, or whose quote isn't closed, is masked to the end of its
  line.
- A color code is ESC, `[`, any digits and semicolons, and `m`. It can come wherever a blank can
  between a label and its value, and never ends a value. One in the middle of a value is part of it,
  and so changes its stand-in, as does one inside quotes, or at the end of a value that runs to the
  end of its line.
- A value's quotes can be single or double, and only the kind that opened it closes it. They show,
  and the stand-in is that of the value as it's written between them.
- One or two quotes with no backslash before them open a value that runs to as many more. A closing
  that's escaped, or written twice in a row, is part of the value, as in `'«it''s»'` and
  `''«it''''s»''`, so the value is held back until the byte after its closing. A backslash escapes
  both of two quotes. If a blank, one of `,;&)]}>` or the line's end follows the opening two,
  they're an empty value.
- A value that opens with `\"` runs to the next `\"` that isn't escaped in its turn. A quote with
  two or more backslashes before it runs to the next such quote with exactly as many.

### Shapes
- A card has 13 to 19 digits that begin with 22 to 69 and pass the Luhn check, with no digit just
  before or after. They're unbroken, or in groups with one space or hyphen at each join, in any mix.
  The first group has four digits, and none has over six.
- An IBAN has two capitals, two digits, and 11 to 30 more capitals or digits, with no capital or
  digit just after, and passes the IBAN check. It's unbroken, or in groups of four joined by single
  spaces, where the last may be shorter.
- A token takes in the whole run of letters, digits and `-._~+/=` after its prefix, except for
  periods at the end. Without those, the run has to have at least eight characters.
- An ending is held back for as long as it's laid out like the start of a match, whatever its
  checksum. So under `iban`, even a last capital is.

### Tags
- A card gets no tag if a secret, a field's value, another shape's match or the line after a loss
  hides any of its last four digits, or a join between them. Each place is judged by its own text,
  so under `secret 4012888888881881`, `4012 8888 8888 1881` gets a tag.
- When two stretches that pass as cards overlap and end at different places, neither gets a tag,
  even if one is wholly inside the other.
- There's no tag whose digits would spell a listed secret.
- A tag is written along with its stand-in, unless its digits may still be the start of another
  value. Then it follows as soon as later text rules that out.
- A start that adds or drops `--last-four` withdraws just the copies that change, even in a pause,
  and they come back after it. A tag that belongs at the very end of a copy is just added.

### Which names are logs
- A name with a number or a date just before its ending, which begins at its last dot, is a rotated
  file while the name without it is followed. That's said once. With no worker.log, worker.1.log is
  a log. If both are logs, then worker.1.2.log is a rotated file of worker.1.log alone.
- Links, compressed files and names that begin with a dot are never followed. A name is compressed
  if it ends with .gz, .bz2, .xz, .zst, .lz4, .zip, .z, .tgz, .taz, .tbz, .tbz2, .txz, .tzst, .lzma,
  .lz, .lzo, .br, .7z or .rar, in any ASCII case.
- A name in `--state` stays a log, even if it's gone, no longer matches or looks like a rotated
  file's. But a compressed one gets its warning at every start, and its copy is withdrawn for good,
  even in a pause. Its text stays in `--state`.

### Following
- A log's files make one text, with nothing between them. It begins with the file that's there when
  the log is first seen. Zero bytes at the start of a file are left out.
- A log is synced to its disk whenever new text is read from it.
- After a rename, the old file is followed until the new one has text and the old one has been quiet
  for a second. It's then watched for a minute, and gets one warning if it grows.
- Each empty file that's been seen under a log's name is followed until a later one has text. One
  that's been removed and replaced is let go once it's been known for a minute.
- If a log can't be followed because too many files are open, the files that it has left are closed
  early, with a warning, and late writes to them go unnoticed. Then no log keeps an empty file open
  until it has begun its next, so one that leaves `--logs` meanwhile is a loss.
- Files that were begun and rotated unseen are read if they have names such as app.log.1, app.1.log
  or app.log-20270108, in the order of their last writes. Any file with such a name counts, unless
  it's been read, or is dated before the last write that was seen to the log. One that's so dated,
  or that's already been compressed or deleted, is missed without a warning.
- A file that was last seen empty takes its place among those by its last write too. If that ties,
  and it has no such name, it comes first.
- A file is known by its inode and its creation time. If `--state` has no creation time for it, one
  with its inode counts unless it was created after the last write that was seen. One that can't be
  read doesn't, under any other name than the log's or a rotated file's.
- A start looks for the file that was being read under any name in `--logs`. Failing that, a rotated
  file or the log itself is taken for it, if it has the same text before the place that was reached.
  The log isn't if yet another file has been seen under its name.
- Text is compared by its last 4,096 bytes before a place, or all of it if there's less. That's how
  a truncation is noticed. It's also how a run that's a rotation behind knows the copy of a log that
  hasn't been truncated yet, though there a shorter text doesn't count.
- It's a loss if the file that was being read is gone or truncated and has no rotated copy, or if a
  start finds an empty one gone. What follows is held back until its newline. Its stand-in also
  covers any ending that was held back, and a carriage return, even if the line may be whole. If
  there's nothing to replace, nothing is added.

### Copies
- `--copies` can't hold the list, the logs or the state. A later start knows it by its folder
  .logmask.
- New lines go on being added to a copy while it's reviewed for a new entry. One that shows the
  entry is emptied and removed as soon as that's found, and comes back once it's rebuilt.
- A copy that's removed, or changed in size, is rebuilt. One whose review is stopped by a failed
  read is withdrawn, and is rebuilt once its text can be read.
- Output also pauses while new entries can't be saved in `--state`. In any pause, the logs are still
  collected, and a copy that shows a known entry is still withdrawn, even if that entry is only
  remembered from an earlier run.
- A review or a rebuild carries on when the list gains another entry. A review takes up its current
  line afresh each time, so a line of over 4 MB holds it up for as long as entries come faster than
  that line can be masked.

### Failures
- The program exits with 2 for a bad command line, and with 1 if it can't start, as when another run
  has its folders, its key is missing or damaged, or its remembered entries are damaged. Later
  failures are logged once and tried again.
