// Lists the blocks that a run left unfreed, a group at a time, and draws some of them.
import ./drawing { Scene, bytes_text }
import ./leaks { Fate, Leak, Leaks }
import ./trail { Step }

const max_leaks_drawn = 10

// Returns none if every block was freed.
pub fn compose(scene: Scene, leaks: Leaks) -> Text? {
  unfreed = scene.memory.unfreed()
  if unfreed.is_empty() { return none }

  groups = leaks.listed.chunks_by(leak => leak.group)
  drawn = drawings_per_group(groups.map(group => group.size))
  var text = "{scene.source.name}: memory leak: the program ended with {scene.total(unfreed)}\n"
  for at, group in groups {
    text.add("\n{group_heading(scene, group, leaks.first_losses.get(group[0].group))}")
    add_drawings(edit text, scene, group[..drawn[at]])
    add_summaries(edit text, scene, group[drawn[at]..])
  }

  text
}

// The first block of each group gets a drawing before any other block does.
fn drawings_per_group(group_sizes: [Int]) -> List<Int> {
  var counts = List<Int>(), spare = max(max_leaks_drawn - group_sizes.size, 0)
  for at, size in group_sizes {
    others = min(size - 1, spare)
    spare -= others
    counts.push(if at < max_leaks_drawn { 1 + others } else { 0 })
  }

  counts
}

// Each drawing has a blank line above it.
fn add_drawings(edit text: Text, scene: Scene, listed: [Leak]) {
  for leak in listed {
    text.add("\n{scene.draw(leak.block, [], fate_text(scene, leak.fate))}")
  }
}

// These take a line each, and share one blank line above them.
fn add_summaries(edit text: Text, scene: Scene, listed: [Leak]) {
  if not listed.is_empty() { text.push('\n') }
  for leak in listed {
    text.add(scene.summary(leak.block, fate_text(scene, leak.fate)))
  }
}

fn group_heading(scene: Scene, group: [Leak], first_loss: Step?) -> Text {
  size = group.sum(leak => scene.memory.object(leak.block).size)
  amount = "{group.size.with_noun("block")}, {bytes_text(size)}"
  step = first_loss else return "still reachable: {amount}\n"
  "lost at line {step.span.line}: {amount}\n{scene.whereabouts(step.span, step.callers.shown)}"
}

fn fate_text(scene: Scene, fate: Fate) -> Text {
  match fate {
    :head(:overwritten(holder)) =>
      "lost when its pointer was overwritten in {scene.name_of(holder.kind, holder.site)}"
    :head(:holder_ended(holder)) => {
      ended = if holder.kind is :block(_) { "was freed" } else { "went out of scope" }
      "lost when {scene.name_of(holder.kind, holder.site)} {ended} with its pointer inside"
    }
    :head(:not_kept) => "lost when its pointer was a value that wasn't kept"
    :lost_with(head) => "lost with {scene.name(head)}"
    :reachable(some(variable)) => "reachable from {scene.name(variable)}"
    :reachable(none) => "reachable only from a waiting value"
  }
}
