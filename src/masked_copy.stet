// Keeps one log's copy equal to its archive, masked by the current rules.
//
// Nothing is saved about a copy, and it's never synced. Instead a run begins by comparing the copy
// with what it should hold, which covers a crash, a list that changed meanwhile and tampering
// alike.
import file_details
import io
import ./archive { Archive }
import ./masker { Rules }
import ./pass { Pass }

// The private folder, among the copies, where one is built before it's shared.
pub const drafts = ".logmask"

pub fn make_drafts_folder(copies: io.Folder) {
  if not copies.exists(drafts) { copies.make_folders(drafts, mode: 0o700) }
}

type Stage =
  | shared
  | condemned  // it has to be withdrawn before anything else is done
  | draft(Draft)

type Draft {
  // It's shared once this much of the archive is in it.
  until: Size,
  // New rules take over from the start of a line, so a long line might never be finished. While
  // it's in one, a draft keeps the rules that it began the line with.
  long_line_rules: Rules? = none,
}

// Goes over the lines that were written by earlier rules, which come before `end` in the archive.
type Review {
  pass: Pass,
  end: Size,
  // If the rules changed during this review, another comes after it, and ends here.
  next_end: Size? = none,
}

pub type MaskedCopy {
  name: Text,
  // The most that's masked for one log before the others get a turn.
  max_slice: Size,
  stage: Stage = :shared,
  writer: Pass = Pass.new(),
  review: Review? = none,
  // All of the copy has been made or compared during this run, and since the rules last changed.
  is_trusted: Bool = false,
}
  claim if @stage is :draft(Draft { long_line_rules: some(kept), .. }) { @writer.goes_with(kept) }

// No pass that's still in use was begun by other rules, except in a draft's long line, and then a
// review is owed.
pub spec fn MaskedCopy.goes_with(self, rules: Rules) -> Bool {
  match @stage {
    :condemned => true
    :draft(Draft { long_line_rules: some(kept), .. }) =>
      identical(kept, rules) or @review is not none
    else => @writer.goes_with(rules) and if @review is some(review) { review.pass.goes_with(rules) }
  }
}

pub fn MaskedCopy.new(name: Str, max_slice: Size = 4 << 20) -> MaskedCopy {
  MaskedCopy { name, max_slice }
}

fn draft_of(name: Str) -> Text { "{drafts}/{name}" }

// Call this when the rules change. New lines go on being added while the old ones are reviewed, so
// a copy that the change doesn't affect is never interrupted. A draft carries on too, and is
// reviewed once it's shared.
pub fn MaskedCopy.begin_review(edit self) {
  claim every rules: Rules { @goes_with(rules) }

  @is_trusted = false
  if @stage is not :draft(Draft { long_line_rules: some(_), .. }) {
    @writer = @writer.from_current_line()
  }

  // A review that started over for each entry might never get to the later lines.
  @review = match @review {
    some(review) if @stage is :shared => Review {
      pass: review.pass.from_current_line(),
      end: review.end,
      next_end: @writer.masked,
    }
    else => Review { pass: Pass.new(), end: @writer.masked }
  }
}

// Compares some more of the copy with what it should hold, and withdraws it if it's wrong or can't
// be reviewed. Returns true if there's more to compare.
pub fn MaskedCopy.check(edit self, folder: io.Folder, archive: Archive, rules: Rules) -> Bool {
  proved require @goes_with(rules)
  claim @goes_with(rules)

  // This runs during a pause too, so it can only empty and remove files.
  claim never uses files except [
    files.read,
    io.Folder.open_to_write,
    io.File.resize,
    io.Folder.remove,
  ]
  claim before io.File.resize(_, size) { size == 0 }

  if @stage is :shared {
    verdict = @compare(folder, archive, rules) catch e {
      if @is_trusted { fail e }
      Log.line("{@name}: the copy can't be reviewed: {e}")
      Verdict.wrong
    }

    match verdict {
      :right => {
        @is_trusted = true
        return false
      }
      :right_so_far => return true
      :wrong => @stage = :condemned
    }
  }

  if @stage is :condemned {
    withdraw(folder, @name, "will be rebuilt")
    @stage = :draft(Draft { until: archive.size() })
    @writer = Pass.new()
    @review = none
  }

  false
}

type Verdict = right | right_so_far | wrong

fn MaskedCopy.compare(edit self, folder: io.Folder, archive: Archive, rules: Rules) -> Verdict {
  proved require @stage is :shared and @goes_with(rules)
  claim @goes_with(rules)

  if folder.stat(@name)?.kind != :file { return :wrong }
  file = folder.open(@name)
  if edit @review is some(review) {
    review.pass.advance(archive, rules, review.end, @max_slice)
    if not review.pass.compare_with(file) or not review.pass.output.is_empty() { return :wrong }
    if review.pass.has_reached(review.end) {
      @review = if review.next_end is some(end) { Review { pass: Pass.new(), end } } else { none }
    }
  }

  if file.size() == @writer.confirmed {
    return if @review is none { :right } else { :right_so_far }
  }

  // The copy has more in it than the whole archive makes.
  if @writer.has_reached(archive.size()) { return :wrong }

  @writer.advance(archive, rules, archive.size(), @max_slice)
  if @writer.compare_with(file) { :right_so_far } else { :wrong }
}

// Removes a copy and its draft. The copy is emptied first, so that it's also taken from those who
// have it open. One with a second name isn't, since that could be the log itself.
pub fn withdraw(folder: io.Folder, name: Str, outlook: LogLine) {
  claim never uses files except [
    files.read,
    io.Folder.open_to_write,
    io.File.resize,
    io.Folder.remove,
  ]
  claim before io.File.resize(_, size) { size == 0 }

  if file_details.metadata_in(folder, name) is some(found) {
    if found.kind is :file and found.links == 1 {
      folder.open_to_write(name, create: false).resize(0) catch e {
        Log.line("{name}: readers who have the copy open can still see it: {e}")
      }
    }

    folder.remove(name)
    Log.line("{name}: the copy is withdrawn, and {outlook}")
  }

  folder.remove(draft_of(name), durable: false)
}

// Adds some more of the archive to the copy or its draft, and shares a draft that's complete.
// Returns true if there's more to do. Call it only after a `check` that succeeded.
pub fn MaskedCopy.write(edit self, folder: io.Folder, archive: Archive, rules: Rules) -> Bool {
  proved require @goes_with(rules)
  claim @goes_with(rules)

  if @stage is :shared and @writer.has_reached(archive.size()) { return false }
  file = match @stage {
    :shared => folder.open_to_write(@name, create: false)
    :draft(_) => {
      make_drafts_folder(folder)
      folder.open_to_write(draft_of(@name), durable: false)
    }
    :condemned => return false
  }

  // The next `check` deals with a file that doesn't end where this expects.
  size = file.size()
  if size < @writer.confirmed { @stage = :condemned }
  if size != @writer.confirmed and @stage is not :draft(_) { return true }

  if size > @writer.confirmed { file.resize(@writer.confirmed) }  // A draft's line is being redone.

  if @stage is :draft(Draft { until, long_line_rules: some(kept) }) {
    // What's after `until` may have been logged after an entry that these rules lack.
    @writer.advance(archive, kept, until, @max_slice)
  } else {
    @writer.advance(archive, rules, archive.size(), @max_slice)
  }

  @writer.write_to(file)
  @update_draft(folder, rules)
  @review is not none or not @writer.has_reached(archive.size())
}

// Shares a draft that's complete, and notes when one enters or leaves a long line.
fn MaskedCopy.update_draft(edit self, folder: io.Folder, rules: Rules) {
  proved require @goes_with(rules)
  claim @goes_with(rules)

  :draft(Draft { until, long_line_rules }) = @stage else return
  was_in_long_line = long_line_rules is not none
  if @writer.has_reached(until) {
    folder.rename(draft_of(@name), @name, durable: false)
    @stage = :shared
    @is_trusted = @review is none
    Log.line("{@name}: the copy is ready")
  } else if @writer.current_line_size() < @max_slice {
    @stage = :draft(Draft { until })
  } else {
    if not was_in_long_line { @stage = :draft(Draft { until, long_line_rules: rules }) }
    return
  }

  if was_in_long_line and @review.take() is not none { @begin_review() }
}
