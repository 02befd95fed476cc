// One run of a masker over an archive, a slice at a time. Its output is either written to a copy or
// compared with one.
import io
import ./archive { Archive }
import ./masker { Masker, Rules }

// The start of a line, in the archive and in the copy.
data LineStart { in_archive: Size = 0, in_copy: Size = 0 }

pub type Pass {
  masker: Masker = Masker.new(),
  // How much of the archive has been masked.
  pub readonly masked: Size = 0,
  // How much of the copy is known to be this pass's output.
  pub readonly confirmed: Size = 0,
  // The output that comes after that.
  pub readonly output: List<u8> = [],
  // The last line that's been begun, and the last one that has only confirmed output before it.
  masked_line: LineStart = LineStart {},
  confirmed_line: LineStart = LineStart {},
}

pub spec fn Pass.goes_with(self, rules: Rules) -> Bool { @masker.goes_with(rules) }

pub fn Pass.new() -> Pass { Pass {} }

// Returns a pass that takes over from the start of this one's current line, perhaps by other rules.
pub fn Pass.from_current_line(self) -> Pass {
  line = @confirmed_line
  Pass { masked: line.in_archive, confirmed: line.in_copy, masked_line: line, confirmed_line: line }
}

// Returns how much `from_current_line` would have to mask again.
pub fn Pass.current_line_size(self) -> Int { @masked - @confirmed_line.in_archive }

// Returns true once all the output for the archive's first `end` bytes is confirmed.
pub fn Pass.has_reached(self, end: Size) -> Bool { @masked >= end and @output.is_empty() }

// Masks the next slice before `end`, unless earlier output is still waiting.
pub fn Pass.advance(edit self, archive: Archive, rules: Rules, end: Size, max_slice: Size) {
  proved require @goes_with(rules)
  claim @goes_with(rules)

  if not @output.is_empty() or @masked >= end { return }
  text = archive.read(@masked, min(end, @masked + max_slice))
  lines_end = if text.find_last('\n') is some(newline) { newline + 1 } else { 0 }
  if lines_end > 0 {
    @mask(archive, rules, text[..lines_end])
    @masked_line = LineStart { in_archive: @masked, in_copy: @confirmed + @output.size }
  }

  @mask(archive, rules, text[lines_end..])
}

// `text` is what comes next in the archive.
fn Pass.mask(edit self, archive: Archive, rules: Rules, text: [u8]) {
  proved require @goes_with(rules)
  claim @goes_with(rules)

  var fed = 0
  for gap in archive.gaps_in(@masked, @masked + text.size) {
    @output.append(@masker.feed(rules, text[fed..gap - @masked]))
    @masker.note_gap()
    fed = gap - @masked
  }

  @output.append(@masker.feed(rules, text[fed..]))
  @masked += text.size
}

fn Pass.confirm(edit self, size: Size) {
  @output = copy @output[size..]  // A new list gives back the memory.
  @confirmed += size
  if @confirmed >= @masked_line.in_copy { @confirmed_line = @masked_line }
}

// Confirms as much of the output as the file has room for. Returns false if the file differs there.
pub fn Pass.compare_with(edit self, file: io.File) -> Bool {
  size = min(@output.size, Size.of(file.size() - @confirmed) else return false)
  if size > 0 and file.read_exact(@confirmed, size) != @output[..size] { return false }
  @confirm(size)
  true
}

pub fn Pass.write_to(edit self, file: io.File) {
  file.write_at(@confirmed, @output)
  @confirm(@output.size)
}
