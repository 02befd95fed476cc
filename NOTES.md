# Notes

## Open questions
- **What should removing an entry from the list do?** The spec only speaks of gaining one. A list
  that's read halfway through a save looks just like one with entries removed, so a removed entry
  stays masked until the program is restarted. The restart then unmasks it in old output too.
- **How long may the unmasked text be kept?** A copy can only be rebuilt exactly from the original
  text, and rotation deletes that. So the program keeps all that it has read in a private folder,
  and nothing expires, there or in the copies. A bank's retention rules may need a limit.

## Rules that must always hold
1. No part of a listed secret or of a labeled field's value shows in a copy, even when secrets
   overlap or one is only partly written so far.
2. A copy is the same however the log's writes were divided.
3. The same value always gets the same stand-in, in every log and after every restart.
4. When the list gains an entry, a copy that shows it is withdrawn and rebuilt. The others stay.
5. Nothing is added to any copy while the list is unreadable or invalid.
6. No line is lost or repeated, through rotations, pauses, rebuilds and crashes.
7. The original logs are never changed.

## Other rules
Masking
- A stand-in is the first 64 bits of the value's HMAC-SHA-256, in hex. It isn't masked in its turn,
  so a short secret can turn up in one by chance.
- Values that overlap get a stand-in each, side by side. One that's wholly inside another gets none.
- A label matches in any ASCII case and at the end of a longer word, so `field pin` masks `spin=3`.
- A label can't have a quote or any of `=:,#` in it. Blanks around an entry aren't part of it.
- Blanks, quotes, backslashes and `]` can come between a label and its `=` or `:`. After that, blanks
  and any more of `=:>` come before the value, and show. A blank is a space or a tab.
- Only a newline ends a line. A carriage return ends a `field` value that has no quotes or brackets.
- Quotes, closing brackets, backslashes and periods at the end of an unquoted value aren't part of it.
- An ending that's held back stays so until the log's next write settles it, even at exit.

Following
- A log's files make one text, with nothing between them. It begins with the file that's there when
  the log is first seen.
- After a rename, the old file is followed until the new one has text and the old one has been quiet
  for a second. What's written to the old one after that is missed.
- Files that were begun and rotated unseen are read if they have names such as app.log.1 or
  app.log-20270108, in the order of their last writes. One that's already been compressed or deleted,
  or whose last write was before an older file's, is missed without a warning.
- If the file that was being read is gone or truncated, and has no rotated copy, there's a warning.
- A truncation is missed if the file has grown back by the next look, with the same last 4,096 bytes
  before the place that was reached.
- Links, compressed files and names that begin with a dot are never followed.
- A log stays followed for as long as it's in `--state`, even if it's gone or no longer matches.

Copies
- `--copies` has to be empty the first time, and can't hold the list, the logs or the state.
- A copy that's removed, or changed in size, is rebuilt. A run begins by reviewing every copy.
- A copy whose log isn't in `--state` is left alone, so new entries don't reach it.
- A withdrawn copy that has a second hard link is removed but not emptied.

Failures
- It exits with 2 for a bad command line, and with 1 if it can't start, as when another run has its
  folders or its key is missing or damaged. Later failures are logged once and tried again.
