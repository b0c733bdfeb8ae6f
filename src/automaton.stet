// Finds every match of many needles in one pass, even those that overlap, by Aho and Corasick's
// method. A needle may be a whole document, and to find overlaps, extra/multi_search takes up to a
// kilobyte for each of its bytes. This takes 13.

const root: u32 = 0

// A node stands for the start of some needles. Nodes are in order of length, and then of bytes, so
// one's children end where the next one's begin.
data Node {
  first_child: u32,
  fallback: u32,  // the longest other node that this one ends with
  ending: u32,    // the longest needle that it ends with
}

// A needle, its places in the list that was given, and the longest other one that it ends with.
data Ending { size: Size, needles: List<Size>, shorter: u32 }

const no_ending: u32 = 0

// A search spends most of its time in the shortest nodes, so their steps are worked out beforehand.
const max_tabled_nodes = 4096

pub type Automaton {
  nodes: List<Node>,
  labels: List<u8>,  // each node's last byte
  endings: List<Ending>,
  steps: List<u32> = [],  // where each of the 256 bytes leads, from each of the first nodes
}

pub type Match { pub readonly start: Int, pub readonly end: Int, ending: u32 }

// An empty needle matches nothing.
pub fn Automaton.new(needles: [[u8]]) -> Automaton {
  node_limit = u32.of(needles.sum(needle => needle.size) + 2)
    else panic("the texts that are sought come to less than 4 GB")
  var built = Automaton {
    labels: [0],
    nodes: [Node { first_child: 1, fallback: root, ending: no_ending }],
    endings: [Ending { size: 0, needles: [], shorter: no_ending }],
  }

  built.nodes.reserve(node_limit)
  order = List.filled_by(needles.size, at => Size(at)).sorted_by(at => needles[at])

  // For each node that has no children yet, its length and the needles that go on past it.
  var waiting = Deque<(Size, [Size])>(), parent = root
  waiting.push_back((0, order[order.partition_point(at => needles[at].is_empty())..]))
  while waiting.pop_front() is some((depth, group)) {
    built.nodes[parent].first_child = u32(built.nodes.size)
    var rest = group
    while rest.first() is some(first) {
      label = needles[first][depth]
      count = rest.partition_point(at => needles[at][depth] == label)
      ended = rest[..count].partition_point(at => needles[at].size == depth + 1)
      built.add_child(parent, label, depth + 1, rest[..ended])
      waiting.push_back((depth + 1, rest[ended..count]))
      rest = rest[count..]
    }

    parent += 1
  }

  built.nodes.push(Node { first_child: u32(built.nodes.size), fallback: root, ending: no_ending })
  for node in 0..min(built.labels.size, max_tabled_nodes) {
    for byte in 0..256 { built.steps.push(built.step(u32(node), u8(byte))) }
  }

  built
}

fn Automaton.add_child(edit self, parent: u32, label: u8, size: Size, ended: [Size]) {
  fallback = if parent == root { root } else { @step(@nodes[parent].fallback, label) }
  var ending = @nodes[fallback].ending
  if not ended.is_empty() {
    @endings.push(Ending { size, needles: ended, shorter: ending })
    ending = u32(@endings.size - 1)
  }

  @labels.push(label)
  @nodes.push(Node { first_child: 0, fallback, ending })
}

fn Automaton.step(self, from: u32, byte: u8) -> u32 {
  var node = from
  loop {
    if @steps.get(Int(node) * 256 + byte) is some(next) { return next }
    first = @nodes[node].first_child
    if @labels[first..@nodes[node + 1].first_child].find(byte) is some(at) {
      return first + u32(at)
    }

    if node == root { return root }
    node = @nodes[node].fallback
  }
}

// Returns the longest match that ends at each place, in order. Any other is inside one of these.
pub fn Automaton.longest_matches(self, text: [u8]) -> List<Match> {
  var found = List<Match>(), node = root
  for at, byte in text {
    node = @step(node, byte)
    if @match_at(at + 1, @nodes[node].ending) is some(longest) { found.push(longest) }
  }

  found
}

// Returns every match, in order of its end and then of its start.
pub fn Automaton.all_matches(self, text: [u8]) -> List<Match> {
  var found = List<Match>()
  for longest in @longest_matches(text) {
    var ending = longest.ending
    while @match_at(longest.end, ending) is some(next) {
      found.push(next)
      ending = @endings[ending].shorter
    }
  }

  found
}

// Returns where the needle was in the list. If it was given more than once, the first is first.
pub fn Automaton.needles_of(self, found: Match) -> [Size] { @endings[found.ending].needles }

fn Automaton.match_at(self, end: Int, ending: u32) -> Match? {
  if ending == no_ending { none } else { Match { start: end - @endings[ending].size, end, ending } }
}
