// Finds many strings at once in a text that arrives a byte at a time (Aho-Corasick). The library's
// searchers can't say how much of a text's ending may still become a match, and this one can.

// Stands for the longest ending of the text so far that some string begins with.
pub type State = u32

pub const start: State = 0

type Node {
  // A node's children are next to each other.
  first_child: State = 0,
  end_of_children: State = 0,
  // The node of the next shorter ending that some string begins with.
  fallback: State = start,
  matched: u32 = 0,
  unfinished: u32 = 0,
  // The size of the ending that it stands for.
  depth: ProofOnly<Int> = proof_only(0),
}

pub type Matcher {
  nodes: List<Node>,
  // The byte that leads from each node's parent to it.
  edges: List<u8>,
  // Most bytes are read at `start`, so its children are in a table.
  after_start: [State; 256],
}
  // These hold while it's being built, too.
  claim @nodes.size == @edges.size >= 1 and @nodes[0].depth == 0
  claim every at, node in @nodes {
    node.fallback < max(at, 1) and node.end_of_children <= @nodes.size
  }
  claim every at, node in @nodes { node.depth <= at }
  claim every node in @nodes { node.matched <= node.depth and node.unfinished <= node.depth }
  claim every node in @nodes { @nodes[node.fallback].depth <= node.depth }
  claim every node in @nodes {
    every child in node.first_child..node.end_of_children {
      @nodes[child].depth == node.depth + 1 and node.unfinished == node.depth
    }
  }
  claim every child in @after_start { child < @nodes.size and @nodes[child].depth <= 1 }

pub spec fn Matcher.is_built(self) -> Bool {
  every node in @nodes { @nodes[node.fallback].unfinished <= node.unfinished }
}

pub spec fn Matcher.has_state(self, state: State) -> Bool { state < @nodes.size }

// The sorted strings first..end, which are the ones that begin with the same `depth` bytes.
data Branch { first: Size, end: Size, depth: Size }

pub fn Matcher.new(take strings: List<Text>) -> Matcher {
  claim result.is_built()

  strings.sort()
  var matcher = Matcher { nodes: [Node {}], edges: [0], after_start: [start; 256] }

  // Nodes are finished in order of depth, so a node's fallback is always finished before it is.
  var branches = Deque<Branch>(), state = start
  branches.push_back(Branch { first: 0, end: strings.size, depth: 0 })
  while branches.pop_front() is some(branch) {
    invariant state + branches.size == matcher.nodes.size
    invariant every at in 0..branches.size { branches[at].depth == matcher.nodes[state + at].depth }
    invariant every at in 0..state {
      matcher.nodes[matcher.nodes[at].fallback].unfinished <= matcher.nodes[at].unfinished
    }

    var node = matcher.nodes[state]
    node.matched = matcher.nodes[node.fallback].matched
    node.unfinished = matcher.nodes[node.fallback].unfinished

    var first = branch.first
    while first < branch.end and strings[first].size == branch.depth {
      node.matched = u32(branch.depth)
      first += 1
    }

    node.first_child = u32(matcher.nodes.size)
    spec before = matcher.nodes
    while first < branch.end {
      invariant state + 1 + branches.size == matcher.nodes.size
        and before.size <= matcher.nodes.size
      invariant every at in 0..before.size { identical(matcher.nodes[at], before[at]) }
      invariant every at in before.size..matcher.nodes.size {
        matcher.nodes[at].depth == branch.depth + 1
      }

      invariant every at in 0..branches.size {
        branches[at].depth == matcher.nodes[state + 1 + at].depth
      }

      invariant node.unfinished
        == if matcher.nodes.size > before.size {
          branch.depth
        } else {
          before[node.fallback].unfinished
        }

      byte = strings[first][branch.depth]
      end = first + strings[first..branch.end].partition_point(text => text[branch.depth] == byte)
      matcher.add_child(state, byte)
      branches.push_back(Branch { first, end, depth: branch.depth + 1 })
      node.unfinished = u32(branch.depth)
      first = end
    }

    node.end_of_children = u32(matcher.nodes.size)
    matcher.nodes[state] = node
    state += 1
  }

  matcher
}

fn Matcher.add_child(edit self, parent: State, byte: u8) {
  proved require parent < @nodes.size
  claim @nodes.size == old @nodes.size + 1
    and @nodes[old @nodes.size].depth == @nodes[parent].depth + 1
  claim every at in 0..old @nodes.size { identical(@nodes[at], (old @nodes)[at]) }

  fallback = if parent == start { start } else { @next(@nodes[parent].fallback, byte) }
  if parent == start { @after_start[byte] = u32(@nodes.size) }
  @nodes.push(Node { fallback, depth: proof_only(@nodes[parent].depth + 1) })
  @edges.push(byte)
}

pub inline fn Matcher.next(self, state: State, byte: u8) -> State {
  proved require @has_state(state)
  claim @has_state(result) and @nodes[result].depth <= @nodes[state].depth + 1

  // A match, finished or not, never begins before the ending that was unfinished.
  claim if @is_built() {
    max(@matched(result), @unfinished(result)) <= @unfinished(state) + 1
  }

  var at = state
  while at != start {
    invariant at < @nodes.size and @nodes[at].depth <= @nodes[state].depth
    invariant if @is_built() { @nodes[at].unfinished <= @nodes[state].unfinished }

    node = @nodes[at]
    for child in node.first_child..node.end_of_children {
      if @edges[child] == byte { return child }
    }

    at = node.fallback
  }

  @after_start[byte]
}

// Returns the size of the longest string that the text ends with, or 0 if there's none.
pub inline fn Matcher.matched(self, state: State) -> Size { @nodes[state].matched }

// Returns the size of the longest ending of the text that more bytes could make into a match.
pub fn Matcher.unfinished(self, state: State) -> Size { @nodes[state].unfinished }
