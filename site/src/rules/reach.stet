// Finds all that can be reached from one node, and how. std's graph does this too, but its searches
// don't claim enough to prove that a circle is complete, or that no cent is left to pass on.

// links[from] lists the nodes that `from` leads to in one step.
pub spec fn are_links(links: [List<Int>]) -> Bool {
  every from in 0..links.size {
    every to in links[from] { 0 <= to < links.size }
  }
}

// No link leads out of the group.
pub spec fn has_no_exit(links: [List<Int>], group: [Bool]) -> Bool {
  group.size == links.size and every from in 0..links.size {
    every to in 0..links.size {
      if group[from] and links[from].has(to) { group[to] }
    }
  }
}

pub spec fn is_within(inner: [Bool], outer: [Bool]) -> Bool {
  inner.size == outer.size and every at in 0..inner.size {
    if inner[at] { outer[at] }
  }
}

// The path follows links, and visits no node twice.
pub spec fn is_path(links: [List<Int>], path: [Int], from: Int, to: Int) -> Bool {
  path.size > 0
    and path[0] == from
    and path[path.size - 1] == to
    and (every node in path { 0 <= node < links.size })
    and (every at in 1..path.size { links[path[at - 1]].has(path[at]) })
    and every at in 0..path.size {
      every earlier in 0..at { path[earlier] != path[at] }
    }
}

pub data Search {
  is_reached: List<Bool>,
  nearest_first: List<Int>,
  // A shortest path to each node that's reached.
  path_to: List<List<Int>>,
}

// Each node that's flagged is listed too, and has a path that shows how it's reached.
pub spec fn Search.is_sound(self, links: [List<Int>], start: Int) -> Bool {
  @is_reached.size == @path_to.size == links.size
    and (every node in @nearest_first { 0 <= node < links.size and @is_reached[node] })
    and every node in 0..links.size {
      if @is_reached[node] {
        @nearest_first.has(node)
          and is_path(links, @path_to[node], start, node)
          and every earlier in @path_to[node] { @is_reached[earlier] }
      }
    }
}

pub fn search(links: [List<Int>], start: Int) -> Search {
  proved require are_links(links) and 0 <= start < links.size
  claim result.is_sound(links, start)
  claim result.is_reached[start] and has_no_exit(links, result.is_reached)
  claim never panics
  claim terminates

  var found = Search {
    is_reached: List.filled(links.size, false),
    nearest_first: [start],
    path_to: List.filled(links.size, List<Int>()),
  }

  found.is_reached[start] = true
  found.path_to[start] = [start]

  var done = 0
  while done < found.nearest_first.size {
    invariant found.nearest_first.size == found.is_reached.count(it => it)
    decreases links.size - done

    // Every link from a node that's done has been followed.
    invariant every at in 0..done {
      every to in links[found.nearest_first[at]] { found.is_reached[to] }
    }

    from = found.nearest_first[done]
    for tried, to in links[from] {
      invariant found.is_sound(links, start) and found.is_reached[start]
      invariant found.nearest_first.size == found.is_reached.count(it => it)
      invariant done < found.nearest_first.size and found.nearest_first[done] == from
      invariant every at in 0..done {
        every next in links[found.nearest_first[at]] { found.is_reached[next] }
      }

      invariant every at in 0..tried { found.is_reached[links[from][at]] }

      if not found.is_reached[to] { found.step(from, to) }
    }

    done += 1
  }

  found
}

fn Search.step(edit self, from: Int, to: Int) {
  @is_reached[to] = true
  @nearest_first.push(to)
  @path_to[to] = @path_to[from] + [to]
}
