# Notes

## Open questions
- **What should removing an entry from the list do?** The spec only speaks of gaining one. A list
  that's read halfway through a save looks just like one with entries removed, so a removed entry
  stays masked until the program is restarted. The restart then unmasks it in old output too.
- **How long may the unmasked text be kept?** A copy can only be rebuilt exactly from the original
  text, and rotation deletes that. So the program keeps all that it has read in a private folder,
  and nothing expires, there or in the copies. A bank's retention rules may need a limit.

## Rules that must always hold
1. No part of a listed secret or of a labeled field's value shows in a copy, even when secrets
   overlap or one is only partly written so far.
2. A copy is the same however the log's writes were divided.
3. The same value always gets the same stand-in, in every log and after every restart.
4. When the list gains an entry, a copy that shows it is withdrawn and rebuilt. The others stay.
5. Nothing is added to any copy while the list is unreadable or invalid.
6. No line is lost or repeated, through rotations, pauses, rebuilds and crashes.
7. The original logs are never changed.
