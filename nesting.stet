// Says which states are inside which. A state is known by its position in the table of states.

// A state's path has the states that it's inside, outermost first, and then itself.
internal type Nesting { internal readonly paths: List<List<Size>> }
  claim every state, path in @paths { path.size > 0 and path[path.size - 1] == state }
  claim every path in @paths {
    every level, outer in path { outer < @paths.size and @paths[outer] == path[..=level] }
  }

// The parents of this state go round in a circle.
internal data Circle { state: Size }

internal fn Nesting.new(parents: [Size?]) -> Nesting fails Circle {
  claim if succeeds { result.paths.size == parents.size }
  claim if succeeds {
    every state, path in result.paths { leads_to(parents, path, state) }
  }

  var paths = List<List<Size>>()
  for state in 0..parents.size { paths.push(path_to(parents, state)) }

  prove every path in paths {
    every level, outer in path { paths[outer] == path[..=level] }
  } by {
    only_one_path(parents, paths[outer], path[..=level], outer)
  }

  Nesting { paths }
}

fn path_to(parents: [Size?], state: Size) -> List<Size> fails Circle {
  claim if succeeds { leads_to(parents, result, state) }

  var path: List<Size> = [state]
  while parents[path[path.size - 1]] is some(outer) {
    invariant every i in 1..path.size {
      path[i - 1] < parents.size and parents[path[i - 1]] == path[i]
    }

    if path.size == parents.size { fail Circle { state } }
    path.push(outer)
  }

  path.reverse()
  path
}

// The state is `outer`, or is inside it.
internal spec fn Nesting.is_within(self, state: Int, outer: Int) -> Bool {
  @paths.get(state) is some(path) and @paths.get(outer) is some(start) and start.is_prefix_of(path)
}

// The path goes from parent to child, from a state that has no parent to this one.
internal spec fn leads_to(parents: [Size?], path: [Size], state: Int) -> Bool {
  path.size > 0
    and path[path.size - 1] == state
    and (every at in path { at < parents.size })
    and parents[path[0]] is none
    and every i in 1..path.size { parents[path[i]] == path[i - 1] }
}

proof fn only_one_path(parents: [Size?], a: [Size], b: [Size], state: Int) {
  require leads_to(parents, a, state), leads_to(parents, b, state)
  decreases a.size
  claim a == b

  if a.size > 1 and b.size > 1 {
    only_one_path(parents, a[..a.size - 1], b[..b.size - 1], a[a.size - 2])
  }
}
