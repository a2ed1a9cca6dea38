// Follows a change through everything that it affects, however indirectly.

// `affects[node]` lists the nodes whose meaning depends directly on that node's.
//
// Returns, for each node that's reached, the node that it was reached from by a shortest path. A
// source comes from itself.
pub fn spread(affects: [List<Int>], sources: [Int]) -> List<Int?> {
  require every node in 0..affects.size {
    every next in affects[node] { 0 <= next < affects.size }
  }

  require every source in sources { 0 <= source < affects.size }
  claim result.size == affects.size

  // Nothing is missed: the sources are reached, and so is whatever a reached node affects.
  claim every source in sources { result[source] is not none }
  claim every node in 0..affects.size {
    if result[node] is not none {
      every next in affects[node] { result[next] is not none }
    }
  }

  claim has_real_causes(affects, sources, result)

  var causes: List<Int?> = List.filled(affects.size, none), queue = copy sources
  for at, source in sources {
    invariant every node in 0..causes.size { (causes[node] is not none) == sources[..at].has(node) }

    causes[source] = source
  }

  var done = 0
  while done < queue.size {
    invariant 0 <= done <= queue.size and queue.starts_with(sources)
    invariant is_queue_of(causes, queue) and has_real_causes(affects, sources, causes)
    invariant every at in 0..done {
      every next in affects[queue[at]] { causes[next] is not none }
    }

    node = queue[done]
    for index, next in affects[node] {
      invariant done < queue.size and queue[done] == node and queue.starts_with(sources)
      invariant is_queue_of(causes, queue) and has_real_causes(affects, sources, causes)
      invariant every at in 0..done {
        every other in affects[queue[at]] { causes[other] is not none }
      }

      invariant every other in affects[node][..index] { causes[other] is not none }

      if causes[next] is none {
        causes[next] = node
        queue.push(next)
      }
    }

    done += 1
  }

  causes
}

// Each node that's reached is a source, or is affected by the reached node that's given as its
// cause.
spec fn has_real_causes(affects: [List<Int>], sources: [Int], causes: [Int?]) -> Bool {
  every node in 0..causes.size {
    if causes[node] is some(cause) {
      sources.has(node)
        or (0 <= cause < min(affects.size, causes.size)
          and causes[cause] is not none
          and affects[cause].has(node))
    }
  }
}

spec fn is_queue_of(causes: [Int?], queue: [Int]) -> Bool {
  (every node in queue { 0 <= node < causes.size and causes[node] is not none })
    and (every node in 0..causes.size {
      if causes[node] is not none { queue.has(node) }
    })
}

test "a chain, a loop and a node that's apart" {
  expect spread([[1], [2], [0], [0]], [1]) == [2, 1, 1, none]
}
