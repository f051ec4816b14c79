// Trouble that the rule for reserving can't prevent, since it looks at one project at a time.
import graph
import ../share/hours { Hour }
import ./demand { Contender }

// Hours that all of these projects depend on, so that none of them may take one.
pub data Standoff { targets: List<Text>, hours: List<Hour> }

// However the free hours are shared out, these projects will lack this many between them.
pub data Shortfall { targets: List<Text>, missing: Int }

pub fn standoffs(contenders: [Contender]) -> List<Standoff> {
  var dependents = Map<Hour, List<Int>>()
  for position, contender in contenders {
    if not contender.is_protected() { continue }
    for hour in contender.usable { dependents.get_or_insert(hour, []).push(position) }
  }

  var by_group = Map<List<Int>, List<Hour>>()
  for hour, group in dependents {
    if group.size > 1 { by_group.get_or_insert(group, []).push(hour) }
  }

  by_group.map((group, disputed) => Standoff {
    targets: group.map(position => contenders[position].target),
    hours: disputed.sorted(),
  })
}

// The best sharing is a maximum flow, from a source to each project, and on through each of its
// usable hours to a sink. A project's node is its position, and the other nodes follow.
pub fn shortfall(contenders: [Contender]) -> Shortfall? {
  (source, sink) = (contenders.size, contenders.size + 1)
  var nodes = Map<Hour, Int>(), pipes = List<Pipe>()
  for position, contender in contenders {
    pipes.push(Pipe { ends: (source, position), capacity: u32(contender.still_needed) })
    for hour in contender.usable {
      next_node = sink + 1 + nodes.size
      pipes.push(Pipe { ends: (position, nodes.get_or_insert(hour, next_node)) })
    }
  }

  for _, node in nodes { pipes.push(Pipe { ends: (node, sink) }) }

  network = graph.Network.from_edges(sink + 1 + nodes.size, pipes.map(pipe => pipe.ends))
    else panic("each pipe joins two of the nodes")
  flow = network.max_flow(source, sink, pipes.map(pipe => pipe.capacity))
  missing = contenders.sum(contender => contender.still_needed) - flow.total
  if missing == 0 { return none }

  var targets = List<Text>()
  for position, contender in contenders {
    if flow.is_source_side[position] { targets.push(contender.target) }
  }

  Shortfall { targets, missing }
}

data Pipe { ends: (Int, Int), capacity: u32 = 1 }
