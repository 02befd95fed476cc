# Notes

## Rules that must always hold
1. No part of a listed secret, of a labeled field's value or of a shape's match shows in a copy,
   even when they overlap or one is only partly written so far. The shapes are `digits`, `card`,
   `iban` and `prefix`. The one exception is that under `--last-four`, a tag shows a card's last
   four digits, if nothing but `card` hides them.
2. A copy is the same however the log's writes were divided, and after a rebuild.
3. The same value always gets the same stand-in, in every log and after every restart. A card or an
   IBAN that's matched has one stand-in, however it's grouped.
4. When the list gains an entry, a copy that shows it is withdrawn and rebuilt. The others stay.
5. Nothing is added to any copy while the list is unreadable or invalid.
6. No line is lost or repeated, through rotations, pauses, rebuilds and crashes.
7. The original logs are never changed.
8. Once an entry has been used on any copy, it stays masked through every restart and crash, until
   a start with `--forget-removed`.
9. Color codes around a label, its separator or its value never make the value show.
10. Adding a shape to the list never shows anything that was hidden.
11. The time that masking takes stays in proportion to a log's size, whatever it holds.
12. Without `--last-four`, no copy gets a tag.
13. Taking the tags out of a copy leaves exactly the copy that's made without the option.
14. A copy has only its own log's lines, whether or not that log began empty.
15. A card is never tagged with digits other than its own last four.

## Other rules
Masking
- A stand-in is the first 64 bits of the value's HMAC-SHA-256, in hex. It isn't masked in its turn,
  so a short secret can turn up in one by chance.
- Values that overlap get a stand-in each, side by side. One that's wholly inside another gets none.
  Two with the same start and end get one.
- A card's or an IBAN's stand-in is that of its unbroken form. It wins over any value with the same
  start and end, even a `prefix` match or the line after a loss. A secret that's a grouped card
  keeps its own stand-in where it isn't matched as a card, as when it touches another digit.
- One card can have both spaces and hyphens at its joins.
- `digits 8`, `digits 8-8` and `digits 08` are the same entry. A sign or a blank in it is a mistake.
- An ending is held back for as long as it's laid out like the start of a match, whatever its
  checksum. So under `iban`, even a last capital is.
- A label matches in any ASCII case and at the end of a longer word, so `field pin` masks `spin=3`.
- A label can't have a quote or any of `=:,#` in it. Blanks around an entry aren't part of it.
- Blanks, quotes, backslashes and `]` can come between a label and its `=` or `:`. After that,
  blanks and any more of `=:>` come before the value, and show. A blank is a space or a tab.
- Only a newline ends a line. A carriage return ends a `field` value that has no quotes or brackets.
- Quotes, closing brackets, backslashes and periods at the end of an unquoted value aren't part of
  it.
- Nor are color codes there. One in the middle of a value is part of it, and so changes its
  stand-in, as does one inside quotes, or at the end of a value that runs to the end of its line.
- Two quotes of a kind open a value that runs to the next two that no backslash escapes and that
  aren't written twice, or else to the line's end. A backslash escapes both. If a blank, one of
  `,;&)]}>` or the line's end follows the opening two, they're an empty value.
- Only the kind of quote that opened a value closes it, however many backslashes it has.
- A value whose closing could be written twice is held back until the byte after that closing.
- An ending that's held back stays so until the log's next write settles it, even at exit.

Tags
- A value that hides only a join between a card's last four digits takes its tag away too.
- Each place is judged by its own text, so under `secret 4012888888881881`, `4012 8888 8888 1881`
  gets a tag.
- A card that's wholly inside another value has no stand-in, and so no tag.
- The `[ends:` and `]` of a tag aren't masked in their turn, so a short secret can turn up there.
- A start that adds or drops the option withdraws the copies that change even in a pause, and they
  come back after it. A tag that belongs at the very end of a copy is just added.

Following
- A log's files make one text, with nothing between them. It begins with the file that's there when
  the log is first seen.
- After a rename, the old file is followed until the new one has text and the old one has been quiet
  for a second. What's written to the old one after that is missed.
- Each empty file that's been seen under a log's name is followed until a later one has text. One
  that's been removed and replaced is let go once it's been known for a minute.
- A file that's been left stays open for a minute. If a log can't be followed because too many files
  are open, its old ones are closed early, with a warning, and late writes to them go unnoticed.
  Then no log keeps an empty file open until it has begun its next, so one that leaves `--logs`
  meanwhile is a loss.
- Files that were begun and rotated unseen are read if they have names such as app.log.1, app.1.log
  or app.log-20270108, in the order of their last writes. One that's already been compressed or
  deleted, or that's dated before the last write that was seen to the log, is missed without a
  warning.
- A file that was last seen empty takes its place among those by its last write too. If that ties,
  and it has no such name, it comes first.
- Any other file with such a name and a later date is taken for one too, unless it's been read. So a
  backup that's made between a log's last write and its rotation repeats its lines.
- A name's ending begins at its last dot. If worker.log and worker.1.log are both logs, then
  worker.1.2.log is a rotated file of worker.1.log alone.
- A start looks for the file that was being read under any name in `--logs`. Failing that, a rotated
  file or the log itself is taken for it, if it has the same text before the place that was reached.
  The log isn't if yet another file has been seen under its name.
- If `--state` has no creation time for that file, one with its inode counts unless it was created
  after the last write that was seen. One that can't be read doesn't, under any other name than the
  log's or a rotated file's.
- If the file that was being read is gone or truncated, and has no rotated copy, there's a warning.
  What follows is held back until its newline, and its stand-in covers a carriage return too. If
  there's nothing to replace, nothing is added.
- A truncation is missed if the file has grown back by the next look, with the same last 4,096 bytes
  before the place that was reached, or the same text if there was less.
- If a run is a rotation behind, and finds a log that's copied but not yet truncated, it knows the
  copy by its last 4,096 bytes. A shorter one's lines are repeated.
- Zero bytes at the start of a file are left out.
- A log is synced to its disk whenever new text is read from it.
- Links, compressed files and names that begin with a dot are never followed.
- A log stays followed for as long as it's in `--state`, even if it's gone or no longer matches.
- A compressed name in `--state` gets its warning at every start, and its copy is withdrawn even in
  a pause. Its text stays in `--state`.

Copies
- `--copies` has to be empty the first time, and can't hold the list, the logs or the state. A later
  start knows it by its folder .logmask.
- A copy that's removed, or changed in size, is rebuilt. A run begins by reviewing every copy.
- Output pauses while new entries can't be saved in `--state`. In any pause, a copy that shows a
  known entry is still withdrawn, even if that entry is only remembered from an earlier run.
- A copy is withdrawn if a failed read stops its review, and is rebuilt once its text can be read.
- A review or a rebuild carries on when the list gains another entry. A copy that comes back can
  show such an entry in lines from before it was saved, until the review that follows withdraws it
  again.
- A review takes up its current line afresh at each new entry. So a line of over 4 MB holds it up
  for as long as entries come faster than that line can be masked.

Failures
- It exits with 2 for a bad command line, and with 1 if it can't start, as when another run has its
  folders, its key is missing or damaged, or its remembered entries are damaged. Later failures are
  logged once and tried again.
