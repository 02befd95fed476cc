// Finds many strings at once in a text that arrives a byte at a time (Aho-Corasick). The library's
// searchers can't say how much of a text's ending may still become a match, and this one can.

// Stands for the longest ending of the text so far that some string begins with.
pub type State = u32

pub const start: State = 0

type Node {
  // A node's children are next to each other.
  first_child: State = 0,
  end_of_children: State = 0,
  // The node of the next shorter ending that some string begins with.
  fallback: State = start,
  matched: u32 = 0,
  unfinished: u32 = 0,
}

pub type Matcher {
  nodes: List<Node>,
  // The byte that leads from each node's parent to it.
  edges: List<u8>,
  // Most bytes are read at `start`, so its children are in a table.
  after_start: [State; 256],
}

// The sorted strings first..end, which are the ones that begin with the same `depth` bytes.
data Branch { first: Size, end: Size, depth: Size }

pub fn Matcher.new(take strings: List<Text>) -> Matcher {
  strings.sort()
  var matcher = Matcher { nodes: [Node {}], edges: [0], after_start: [start; 256] }

  // Nodes are finished in order of depth, so a node's fallback is always finished before it is.
  var branches = Deque<Branch>(), state = start
  branches.push_back(Branch { first: 0, end: strings.size, depth: 0 })
  while branches.pop_front() is some(branch) {
    var node = matcher.nodes[state]
    node.matched = matcher.nodes[node.fallback].matched
    node.unfinished = matcher.nodes[node.fallback].unfinished

    var first = branch.first
    while first < branch.end and strings[first].size == branch.depth {
      node.matched = u32(branch.depth)
      first += 1
    }

    node.first_child = u32(matcher.nodes.size)
    while first < branch.end {
      byte = strings[first][branch.depth]
      end = first + strings[first..branch.end].partition_point(text => text[branch.depth] == byte)
      matcher.add_child(state, byte)
      branches.push_back(Branch { first, end, depth: branch.depth + 1 })
      node.unfinished = u32(branch.depth)
      first = end
    }

    node.end_of_children = u32(matcher.nodes.size)
    matcher.nodes[state] = node
    state += 1
  }

  matcher
}

fn Matcher.add_child(edit self, parent: State, byte: u8) {
  if parent == start { @after_start[byte] = u32(@nodes.size) }
  fallback = if parent == start { start } else { @next(@nodes[parent].fallback, byte) }
  @nodes.push(Node { fallback })
  @edges.push(byte)
}

pub inline fn Matcher.next(self, state: State, byte: u8) -> State {
  var at = state
  while at != start {
    node = @nodes[at]
    for child in node.first_child..node.end_of_children {
      if @edges[child] == byte { return child }
    }

    at = node.fallback
  }

  @after_start[byte]
}

// Returns the size of the longest string that the text ends with, or 0 if there's none.
pub inline fn Matcher.matched(self, state: State) -> Size { @nodes[state].matched }

// Returns the size of the longest ending of the text that more bytes could make into a match.
pub fn Matcher.unfinished(self, state: State) -> Size { @nodes[state].unfinished }
