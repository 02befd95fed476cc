// Finds many strings at once in a text that arrives a byte at a time (Aho-Corasick). The library's
// searchers can't say how much of a text's ending may still become a match, and this one can.

part proofs/matcher

// Stands for the longest ending of the text so far that some string begins with.
pub type State = u32

pub const start: State = 0

type Node {
  // A node's children are next to each other.
  first_child: State = 0,
  end_of_children: State = 0,
  // The node of the next shorter ending that some string begins with.
  fallback: State = start,
  matched: u32 = 0,
  unfinished: u32 = 0,
  // For proofs: the ending that it stands for.
  ending: ProofOnly<List<u8>> = proof_only([]),
}

pub type Matcher {
  nodes: List<Node>,
  // The byte that leads from each node's parent to it.
  edges: List<u8>,
  // Most bytes are read at `start`, so its children are in a table.
  after_start: [State; 256],
  // For proofs: the strings that it looks for.
  pub readonly strings: ProofOnly<List<Text>>,
}
  // These hold while it's being built, too.
  claim @nodes.size == @edges.size >= 1 and @nodes[0].ending.size == 0
  claim @strings.size <= Size.max_items()
    and every string in @strings { string.size <= Size.max_items() }
  claim every at, node in @nodes {
    node.fallback < max(at, 1)
      and node.end_of_children <= @nodes.size
      and max(node.matched, node.unfinished) <= node.ending.size <= at
  }
  claim every at in 1..@nodes.size {
    node = @nodes[at]
    node.ending.size > 0 and is_longest(@nodes[node.fallback].ending, node.ending[1..], @strings)
  }
  claim every node in @nodes {
    every child in node.first_child..node.end_of_children {
      @nodes[child].ending == node.ending + [@edges[child]] and node.unfinished == node.ending.size
    }
  }
  claim every byte, child in @after_start {
    child == start or (child < @nodes.size and @nodes[child].ending == [u8(byte)])
  }
  claim every at, node in @nodes {
    if node.ending.size == 1 { @after_start[@edges[at]] != start }
  }

pub spec fn Matcher.is_built(self) -> Bool { @is_finished_before(@nodes.size) }

pub spec fn Matcher.has_state(self, state: State) -> Bool { state < @nodes.size }

// This is the state after reading this text.
pub spec fn Matcher.is_after(self, state: State, text: [u8]) -> Bool {
  @has_state(state) and is_longest(@nodes[state].ending, text, @strings)
}

// `next` keeps up with the text, and then `matched` misses no string that the text ends with.
pub proof fn misses_nothing(matcher: Matcher, state: State, text: [u8], byte: u8) {
  require matcher.is_built(), matcher.is_after(state, text)
  claim if matcher.next(state, byte) returns next {
    matcher.is_after(next, text + [byte]) and every string in matcher.strings {
      if appears_at(text + [byte], string.bytes, text.size + 1 - string.size) {
        string.size <= matcher.matched(next)
      }
    }
  }

  if matcher.next(state, byte) returns next {
    longest_extends(
      matcher.nodes[state].ending,
      text,
      byte,
      matcher.nodes[next].ending,
      matcher.strings,
    )
    ending_decides(matcher.nodes[next].ending, text + [byte])
    prove every string in matcher.strings {
      if appears_at(text + [byte], string.bytes, text.size + 1 - string.size) {
        is_ending(string.bytes, text + [byte])
      }
    }
  }
}

// The sorted strings first..end, which are the ones that begin with the same `depth` bytes.
data Branch { first: Size, end: Size, depth: Size }

pub fn Matcher.new(take strings: List<Text>) -> Matcher {
  claim result.is_built() and every string in old strings { result.strings.has(string) }

  strings.sort()
  var matcher = Matcher {
    nodes: [Node {}],
    edges: [0],
    after_start: [start; 256],
    strings: proof_only(strings),
  }

  // Nodes are finished in order of depth, so a node's fallback is always finished before it is.
  var branches = Deque<Branch>(), state = start
  branches.push_back(Branch { first: 0, end: strings.size, depth: 0 })
  while branches.pop_front() is some(branch) {
    // The nodes before `state` are the finished ones.
    invariant matcher.strings == strings and matcher.is_finished_before(state)

    // Each node that isn't finished has its branch waiting, in the same order.
    invariant matcher.has_waiting(branches.items(), state)

    matcher.finish(state, strings, branch, edit branches)
    state += 1
  }

  matcher
}

// Gives a node its children, and adds their branches to those that are waiting.
fn Matcher.finish(
  edit self,
  state: State,
  strings: [Text],
  branch: Branch,
  edit branches: Deque<Branch>,
) {
  proved require @strings == strings and strings.sorted((a, b) => a < b)
  proved require @is_finished_before(state) and @has_waiting(branches.items(), state + 1)
  proved require is_branch_of(branch, @nodes[state].ending, strings)
  claim @strings == strings
    and @is_finished_before(state + 1)
    and @has_waiting(branches.items(), state + 1)

  var node = @nodes[state]
  node.matched = @nodes[node.fallback].matched
  node.unfinished = @nodes[node.fallback].unfinished

  proof branch_is_sorted(branch, node.ending, strings)
  var first = branch.first
  while first < branch.end and strings[first].size == branch.depth {
    invariant branch.first <= first <= branch.end
    invariant every at in branch.first..first { strings[at].size == branch.depth }

    node.matched = u32(branch.depth)
    first += 1
  }

  proof matched_is_longest(self, state, branch, first, node.matched)
  node.first_child = u32(@nodes.size)
  while first < branch.end {
    invariant @has_grown_from(old self)
      and @is_finished_before(state)
      and @has_waiting(branches.items(), state + 1)
    invariant @has_children(node, branch, first)
    invariant node.unfinished
      == if @nodes.size > node.first_child {
        branch.depth
      } else {
        @nodes[node.fallback].unfinished
      }

    byte = strings[first][branch.depth]
    end = first + strings[first..branch.end].partition_point(text => text[branch.depth] == byte)
    proof next_branch(branch, node.ending, strings, first, end, byte)
    @add_child(state, byte)
    branches.push_back(Branch { first, end, depth: branch.depth + 1 })
    node.unfinished = u32(branch.depth)
    first = end
  }

  node.end_of_children = u32(@nodes.size)
  @nodes[state] = node
}

fn Matcher.add_child(edit self, parent: State, byte: u8) {
  proved require parent < @nodes.size and @is_finished_before(parent)
  claim @has_grown_from(old self) and @is_finished_before(parent) and @edges == old @edges + [byte]
  claim @nodes[old @nodes.size].ending == @nodes[parent].ending + [byte]

  fallback = if parent == start { start } else { @next(@nodes[parent].fallback, byte) }
  spec ending = @nodes[parent].ending
  prove if parent != start {
    is_longest(@nodes[fallback].ending, ending[1..] + [byte], @strings)
  } by {
    longest_extends(
      @nodes[@nodes[parent].fallback].ending,
      ending[1..],
      byte,
      @nodes[fallback].ending,
      @strings,
    )
  }

  if parent == start { @after_start[byte] = u32(@nodes.size) }
  @nodes.push(Node { fallback, ending: proof_only(ending + [byte]) })
  @edges.push(byte)
}

pub inline fn Matcher.next(self, state: State, byte: u8) -> State {
  proved require @has_state(state) and @is_finished_before(state + 1)
  claim @is_after(result, @nodes[state].ending + [byte])

  // A match, finished or not, never begins before the ending that was unfinished.
  claim max(@matched(result), @unfinished(result)) <= @unfinished(state) + 1

  spec text = @nodes[state].ending
  var at = state
  while at != start {
    invariant at <= state and @nodes[at].unfinished <= @nodes[state].unfinished

    // Falling back only passes over endings that can't go on with this byte.
    invariant @is_next_within(at, text, byte)

    node = @nodes[at]
    for child in node.first_child..node.end_of_children {
      if @edges[child] == byte {
        proof child_is_next(self, at, text, byte, child)
        return child
      }
    }

    proof fallback_is_next(self, at, text, byte)
    at = node.fallback
  }

  @after_start[byte]
}

pub fn Matcher.finds_any_in(self, text: [u8]) -> Bool {
  proved require @is_built()

  var state = start
  for byte in text {
    state = @next(state, byte)
    if @matched(state) > 0 { return true }
  }

  false
}

// Returns the size of the longest string that the text ends with, or 0 if there's none.
pub inline fn Matcher.matched(self, state: State) -> Size { @nodes[state].matched }

// Returns the size of the longest ending of the text that more bytes could make into a match.
pub fn Matcher.unfinished(self, state: State) -> Size { @nodes[state].unfinished }
