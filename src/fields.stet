// Finds the values that come after labels, a byte at a time.
//
// Every label begins a field, even inside another field's value. Otherwise a stray quote earlier in
// the line could put a value out of reach. A field has a Reader until it ends, until another reader
// covers it, or until a nested quote opens its value, which is then left to NestedValues.
import ./cover { Cover }
import ./field_reader { Extent, Reader }
import ./nested_values { NestedValues }

pub type Fields { readers: List<Reader> = [], nested: NestedValues = NestedValues.new() }

// Every value that hasn't ended yet lies between these positions.
pub spec fn Fields.is_within(self, from: Int, to: Int) -> Bool {
  @nested.is_within(from, to) and every reader in @readers { reader.is_within(from, to) }
}

pub fn Fields.new() -> Fields { Fields {} }

pub inline fn Fields.is_idle(self) -> Bool { @readers.is_empty() and @nested.is_empty() }

// Starts on the field of a label that ends just before `position`.
pub fn Fields.begin(edit self, extent: Extent, position: Size) {
  @readers.push(Reader.after_label(extent, position))
}

// Reads the byte at `position`, and covers each value that it ends. `before` is the text up to
// that byte, from at least as far back as `unfinished_from`.
pub fn Fields.read(edit self, before: [u8], position: Size, byte: u8, edit cover: Cover) {
  proved require cover.frontier <= position and @is_within(cover.frontier, position)
  claim @is_within(cover.frontier, position + 1) and cover.extends(old cover, position)

  // A field's value has no tail, so no tag can show a part of it.
  claim every value in cover.found { (old cover.found).has(value) or value.tail_size == 0 }

  if not @nested.is_empty() { @nested.read(before, position, byte, edit cover) }

  var kept = 0
  for at in 0..@readers.size {
    invariant 0 <= kept <= at
      and @readers.size == old @readers.size
      and cover.extends(old cover, position)

    // The readers that are kept have read this byte, and the rest haven't yet.
    invariant every done in 0..kept { @readers[done].is_within(cover.frontier, position + 1) }
    invariant every left in at..@readers.size { @readers[left].is_within(cover.frontier, position) }

    invariant @nested.is_within(cover.frontier, position + 1)

    going = match @readers[at].read(before, position, byte) {
      :goes_on(reader) => reader
      :ends(value) => {
        if value is some(found) { cover.add(found) }
        continue
      }
      :ends_scheme(value) => {
        if value is some(found) { cover.add(found) }
        Reader.after_scheme(position + 1)
      }
      :opens(quote) => {
        @nested.begin(quote, position + 1)
        continue
      }
    }

    // Dropping the readers that are covered leaves only a few, whatever a line holds.
    if not @readers[..kept].any(other => other.covers(going)) {
      @readers[kept] = going
      kept += 1
    }
  }

  if kept < @readers.size { @readers.truncate(kept) }
}

// Returns the first position at which a value that hasn't ended yet may begin.
pub fn Fields.unfinished_from(self) -> Size? {
  var starts = @readers.map(reader => reader.start)
  if @nested.first_start() is some(start) { starts.push(start) }
  starts.min()
}
