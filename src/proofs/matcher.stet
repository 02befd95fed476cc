// Why the matcher misses nothing.
part of matcher

// The text's last `size` bytes are the string's first.
spec fn overlaps(text: [u8], string: [u8], size: Int) -> Bool {
  opaque

  claim if result { 0 <= size <= min(text.size, string.size) }
  claim if size == 0 { result }

  0 <= size <= text.size and size <= string.size and text[text.size - size..] == string[..size]
}

spec fn is_ending(ending: [u8], text: [u8]) -> Bool { overlaps(text, ending, ending.size) }

spec fn begins_with(string: [u8], beginning: [u8]) -> Bool {
  overlaps(beginning, string, beginning.size)
}

// The text has this ending, and has no longer one that a string begins with.
spec fn is_longest(ending: [u8], text: [u8], strings: [Text]) -> Bool {
  is_ending(ending, text) and every string in strings {
    every size: Int {
      if overlaps(text, string.bytes, size) { size <= ending.size }
    }
  }
}

proof fn ending_decides(ending: [u8], text: [u8]) {
  require is_ending(ending, text)
  claim every string: [u8] {
    every size in 0..=ending.size {
      overlaps(text, string, size) == overlaps(ending, string, size)
    }
  }
}

proof fn one_more_byte(text: [u8], byte: u8) {
  claim every string: [u8] {
    every size: Int {
      if size > 0 {
        overlaps(text + [byte], string, size)
          == (overlaps(text, string, size - 1) and size <= string.size and string[size - 1] == byte)
      }
    }
  }
}

proof fn longest_extends(ending: [u8], text: [u8], byte: u8, next: [u8], strings: [Text]) {
  require is_longest(ending, text, strings), is_longest(next, ending + [byte], strings)
  claim is_longest(next, text + [byte], strings)

  ending_decides(ending, text)
  one_more_byte(text, byte)
  one_more_byte(ending, byte)
}

// A node has a child for each string that goes on from it, and knows of each that ends there.
spec fn Matcher.is_finished(self, at: Int) -> Bool {
  node = @nodes[at]
  @nodes[node.fallback].unfinished <= node.unfinished and every string in @strings {
    (if is_ending(string.bytes, node.ending) { string.size <= node.matched })
      and if begins_with(string.bytes, node.ending) and string.size > node.ending.size {
        any child in node.first_child..node.end_of_children {
          @edges[child] == string[node.ending.size]
        }
      }
  }
}

spec fn Matcher.is_finished_before(self, end: Int) -> Bool {
  end <= @nodes.size and every at in 0..end { @is_finished(at) }
}

spec fn is_branch_of(branch: Branch, ending: [u8], strings: [Text]) -> Bool {
  branch.depth == ending.size
    and branch.first <= branch.end <= strings.size
    and every at, string in strings {
      (branch.first <= at < branch.end) == begins_with(string.bytes, ending)
    }
}

// In a branch, a string that ends there comes first, and the others are in order of their next
// byte.
proof fn branch_is_sorted(branch: Branch, ending: [u8], strings: [Text]) {
  require is_branch_of(branch, ending, strings), strings.sorted((a, b) => a < b)
  claim every at in branch.first..branch.end {
    every later in at..branch.end {
      if strings[at].size > branch.depth {
        strings[later].size > branch.depth
          and strings[at][branch.depth] <= strings[later][branch.depth]
      }
    }
  }
}

// These are the branches of the nodes from `first` on.
spec fn Matcher.has_waiting(self, branches: [Branch], first: Int) -> Bool {
  0 <= first
    and first + branches.size == @nodes.size
    and every at, branch in branches { is_branch_of(branch, @nodes[first + at].ending, @strings) }
}

spec fn Matcher.has_grown_from(self, before: Matcher) -> Bool {
  @strings == before.strings
    and before.nodes.size <= @nodes.size
    and every at in 0..before.nodes.size {
      identical(@nodes[at], before.nodes[at]) and @edges[at] == before.edges[at]
    }
}

// The newest nodes are this one's children, for the branch's strings as far as `first`.
spec fn Matcher.has_children(self, node: Node, branch: Branch, first: Int) -> Bool {
  is_boundary(branch, @strings, first)
    and (every child in node.first_child..@nodes.size {
      @nodes[child].ending == node.ending + [@edges[child]]
    })
    and every at in branch.first..first {
      @strings[at].size == branch.depth or any child in node.first_child..@nodes.size {
        @edges[child] == @strings[at][branch.depth]
      }
    }
}

// The branch's string at `first`, if it has one, is the first with its next byte.
spec fn is_boundary(branch: Branch, strings: [Text], first: Int) -> Bool {
  branch.first <= first <= branch.end
    and if first < branch.end {
      strings[first].size > branch.depth
        and (first == branch.first
          or strings[first - 1].size == branch.depth
          or strings[first - 1][branch.depth] != strings[first][branch.depth])
    }
}

proof fn next_branch(
  branch: Branch,
  ending: [u8],
  strings: [Text],
  first: Size,
  end: Size,
  byte: u8,
) {
  require is_branch_of(branch, ending, strings), strings.sorted((a, b) => a < b)
  require is_boundary(branch, strings, first), first < end <= branch.end, branch.depth < 1 << 48
  require strings[first][branch.depth] == byte,
    strings[end - 1].size > branch.depth,
    strings[end - 1][branch.depth] == byte
  require end == branch.end
    or (strings[end].size > branch.depth and strings[end][branch.depth] != byte)
  claim is_branch_of(Branch { first, end, depth: branch.depth + 1 }, ending + [byte], strings)
}

// A string that a node's ending ends with is that whole ending, or else its fallback knows of it.
proof fn matched_is_longest(
  matcher: Matcher,
  at: State,
  branch: Branch,
  first: Size,
  matched: u32,
) {
  require at < matcher.nodes.size, matcher.is_finished_before(at)
  require is_branch_of(branch, matcher.nodes[at].ending, matcher.strings),
    matcher.strings.sorted((a, b) => a < b)
  require matched == branch.depth
    or (matched == matcher.nodes[matcher.nodes[at].fallback].matched
      and first == branch.first
      and (first == branch.end or matcher.strings[first].size != branch.depth))
  claim every string in matcher.strings {
    if is_ending(string.bytes, matcher.nodes[at].ending) { string.size <= matched }
  }

  node = matcher.nodes[at]
  branch_is_sorted(branch, node.ending, matcher.strings)
  if at != start {
    fallback_decides(
      node.ending,
      node.ending[1..],
      matcher.nodes[node.fallback].ending,
      matcher.strings,
    )
  }
}

// A node's fallback has all its shorter overlaps.
proof fn fallback_decides(ending: [u8], rest: [u8], fallback: [u8], strings: [Text]) {
  require is_ending(rest, ending), rest.size == ending.size - 1, is_longest(fallback, rest, strings)
  claim is_ending(fallback, ending)
  claim every string in strings {
    every size in 0..ending.size {
      if overlaps(ending, string.bytes, size) { overlaps(fallback, string.bytes, size) }
    }
  }
}

// The text has this node's ending, and no string goes on with this byte from a longer one.
spec fn Matcher.is_next_within(self, at: State, text: [u8], byte: u8) -> Bool {
  is_ending(@nodes[at].ending, text) and every string in @strings {
    every size in 0..string.size {
      if overlaps(text, string.bytes, size) and string[size] == byte {
        size <= @nodes[at].ending.size
      }
    }
  }
}

proof fn fallback_is_next(matcher: Matcher, at: State, text: [u8], byte: u8) {
  require 0 < at < matcher.nodes.size,
    matcher.is_finished(at),
    matcher.is_next_within(at, text, byte)
  require every child in matcher.nodes[at].first_child..matcher.nodes[at].end_of_children {
    matcher.edges[child] != byte
  }

  claim matcher.is_next_within(matcher.nodes[at].fallback, text, byte)
}

proof fn child_is_next(matcher: Matcher, at: State, text: [u8], byte: u8, child: State) {
  require at < matcher.nodes.size, matcher.is_finished(at), matcher.is_next_within(at, text, byte)
  require child < matcher.nodes.size
  require matcher.nodes[child].ending == matcher.nodes[at].ending + [byte]
    or (at == start and child == start and matcher.after_start[byte] == start)
  claim matcher.is_after(child, text + [byte])
}
