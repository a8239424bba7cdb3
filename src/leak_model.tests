// Says how a leak report should group its blocks, for both models. Unlike the tool, it searches all
// of memory whenever a pointer goes.

// A variable or a block. Objects are known by their position in a list, with the oldest first.
pub data Node { name: Text, size: Int, is_live: Bool, points_to: List<Int> }
pub data Graph { nodes: List<Node>, waiting: List<Int> = [] }

fn Node.is_block(self) -> Bool { @name.starts_with("block") }

fn Graph.live(self, blocks: Bool) -> List<Int> {
  List
    .filled_by(@nodes.size, at => at)
    .filter(at => @nodes[at].is_live and @nodes[at].is_block() == blocks)
}

fn Graph.reached_from(self, take to_visit: List<Int>) -> Set<Int> {
  var reached = Set<Int>()
  while to_visit.pop() is some(at) {
    if reached.has(at) or not @nodes[at].is_live { continue }
    reached.add(at)
    to_visit.extend(@nodes[at].points_to.filter(next => @nodes[next].is_block()))
  }

  reached
}

pub const not_kept = "lost when its pointer was a value that wasn't kept"

pub fn overwritten_in(name: Str) -> Text { "lost when its pointer was overwritten in {name}" }

pub fn ended_with(name: Str) -> Text {
  ended = if name.starts_with("block") { "was freed" } else { "went out of scope" }
  "lost when {name} {ended} with its pointer inside"
}

data Loss { block: Int, is_head: Bool, fate: Text, line: Int, calls: List<Text> }

fn Loss.place(self) -> (Int, Set<Text>) {
  (@line, Set.of(@calls.map(call => "{call.cut_last(' ').1 else ""}")))
}

pub type Ledger { losses: List<Loss> = [] }

pub fn Ledger.new() -> Ledger { Ledger {} }

// `gone` says how each object's pointer went in the step that has just been taken.
pub fn Ledger.add_step(edit self, graph: Graph, gone: Map<Int, Text>, line: Int, calls: [Text]) {
  reached = graph.reached_from(graph.live(blocks: false) + graph.waiting)
  lost_before = Set.of(@losses.map(loss => loss.block))
  expect lost_before.all(block => graph.nodes[block].is_live and not reached.has(block))

  lost =
    graph.live(blocks: true).filter(block => not reached.has(block) and not lost_before.has(block))
  for block in lost {
    head = lost.first_where(each => gone.has(each) and graph.reached_from([each]).has(block))
      else panic("a loss has a head")
    fate = (copy gone.get(block)) else "lost with {graph.nodes[head].name}"
    @losses.push(Loss { block, is_head: gone.has(block), fate, line, calls })
  }
}

data Group { heading: List<Text>, entries: List<(Int, Text)> }

fn Graph.amount(self, entries: [(Int, Text)]) -> Text {
  size = entries.sum(entry => @nodes[entry.0].size)
  "{entries.size.with_noun("block")}, {size.with_commas()} byte{if size == 1 { "" } else { "s" }}"
}

fn Ledger.groups(self, graph: Graph) -> List<Group> {
  var groups = List<Group>(), left = copy @losses
  while copy left.first() is some(first) {
    entries = left
      .filter(loss => loss.place() == first.place())
      .sorted_by(loss => (not loss.is_head, loss.block))
      .map(loss => (loss.block, copy loss.fate))
    title: List<Text> = ["lost at line {first.line}: {graph.amount(entries)}"]
    groups.push(Group { heading: title + first.calls, entries })
    left.retain(loss => loss.place() != first.place())
  }

  kept = graph.live(blocks: true).filter(block => not @losses.any(loss => loss.block == block))
  if kept.is_empty() { return groups }
  entries = kept.map(block => (block, graph.kept_by(block)))
  groups + [Group { heading: ["still reachable: {graph.amount(entries)}"], entries }]
}

fn Graph.kept_by(self, block: Int) -> Text {
  for variable in @live(blocks: false) {
    if @reached_from([variable]).has(block) { return "reachable from {@nodes[variable].name}" }
  }

  "reachable only from a waiting value"
}

// A report's outline, and each block in it with whether that's drawn.
pub data Expected { outline: List<Text> = [], blocks: List<(Int, Bool)> = [] }

pub fn Ledger.report(self, graph: Graph) -> Expected {
  groups = @groups(graph)
  by_turn = groups.map(group => group.entries[0].0)
    + groups.flat_map(group => group.entries[1..].map(entry => entry.0))

  var expected = Expected {}
  for group in groups {
    expected.outline.extend(group.heading)
    for (block, fate) in group.entries {
      expected.outline.push("{graph.nodes[block].name.trim_prefix("block ")} {fate}")
      expected.blocks.push((block, by_turn.first_items(10).has(block)))
    }
  }

  expected
}
