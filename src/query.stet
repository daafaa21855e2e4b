// Finds the elements at the end of a path of types, such as dialog, form, button.
//
// The summary alone answers a path that's within the depth. For a longer one it gives candidates,
// which are then checked against the graph.
part proofs/query

import ./graph { Element }
import ./groups
import ./pattern { Step }
import ./rows { Rows }
import ./rules { is_exact, is_reached, is_ready }
import ./signature { Group, Level }
import ./store { Store }
import ./summary_walk
import ./tables { Tables }

// Returns the names of the matching elements, sorted.
pub fn run(edit store: Store, path: [Text]) -> List<Text> {
  require path.size > 0

  // It lists each element that a walk of the full graph would reach, once, and no others.
  claim if succeeds and is_ready(store.tables, store.depth) {
    graph.are_in_order(result) and every name: Text {
      result.has(name) == any element: Element {
        store.tables.rows.name(element) == name.bytes
          and is_reached(store.tables.rows, path, element)
      }
    }
  }

  // A path that's within the depth reads none of the graph's links.
  claim if path.size <= old store.depth + 1 { graph.parents never called }
  claim graph.children never called

  found = matches(edit store.tables, store.depth, path)
  graph.sorted_names(edit store.tables, found)
}

fn matches(edit tables: Tables, depth: Level, path: [Text]) -> List<Element> {
  require path.size > 0
  claim if succeeds and is_ready(tables, depth) {
    every element: Element {
      result.has(element) == is_reached(tables.rows, path, element)
    }
  }

  var types = List<Group>()
  for at, name in path {
    invariant types.size == at
      and if is_ready(tables, depth) { are_types(tables.rows, types, path[..at]) }

    group = groups.find(edit tables, :of_type(name))
    proof if group is none and is_ready(tables, depth) {
      unknown_type_leads_nowhere(tables.rows, path, at)
    }

    types.push(group else return [])
  }

  reach = Int(depth) + 1
  last_steps = steps_for(types.last_items(reach))
  var found = summary_walk.end_elements(edit tables, depth, last_steps)
  proof if is_ready(tables, depth) {
    steps_stand_for_types(tables.rows, types.last_items(reach), last_steps)
    types_stand_for_names(tables.rows, depth, types, path)
    end_is_implied(tables.rows, types, max(types.size - reach, 0))
  }

  if path.size > reach { found = confirm(edit tables, depth, types, found) }
  found
}

// Returns a step for each type, which takes just that type.
fn steps_for(types: [Group]) -> List<Step<Group>> {
  claim are_steps_for(types, result)

  types.map(kind => Step.one_of(Set.of([kind])))
}

// Keeps the candidates that the whole path reaches. It climbs from them until what's left of the
// path is within the depth, asks the summary about that part, and comes back down.
fn confirm(
  edit tables: Tables,
  depth: Level,
  types: [Group],
  take candidates: List<Element>,
) -> List<Element> {
  require types.size > Int(depth) + 1
  claim if succeeds and tables.reads_agree { old tables.reads_agree }
  claim if succeeds
      and is_ready(tables, depth)
      and are_level_0(tables.rows, types)
      and have_type(tables.rows, old candidates, types[types.size - 1]) {
    are_reached(tables.rows, types, old candidates, result)
  }

  first_steps = steps_for(types[..Int(depth) + 1])
  starts = Set.of(summary_walk.end_groups(edit tables, depth, first_steps))
  proof steps_stand_for_types(tables.rows, types[..Int(depth) + 1], first_steps)
  spec is_covered = is_ready(tables, depth)
    and are_level_0(tables.rows, types)
    and have_type(tables.rows, candidates, types[types.size - 1])
  spec did_agree = tables.reads_agree
  proof if is_covered and starts.is_empty() { start_is_implied(tables.rows, types, Int(depth) + 1) }
  if starts.is_empty() { return [] }

  // Each layer is one step nearer to the start of the path than the one before it.
  climbs = types.size - 1 - depth
  var layers: List<List<Element>> = [candidates]
  for climb in 0..climbs {
    invariant layers.size == climb + 1
      and layers[0] == old candidates
      and if tables.reads_agree { did_agree }
    invariant if tables.reads_agree and is_covered { are_layers(tables.rows, types, layers) }

    layers.push(parents_of_type(edit tables, layers[climb], types[types.size - 2 - climb]))
  }

  spec climb_did_agree = tables.reads_agree
  var reached = in_groups(edit tables, layers[climbs], depth, starts)
  for descent in 0..climbs {
    invariant if tables.reads_agree { climb_did_agree }
    invariant if tables.reads_agree and is_covered {
      are_reached(tables.rows, types[..depth + 1 + descent], layers[climbs - descent], reached)
    }

    spec above = reached
    reached = with_parent_in(edit tables, layers[climbs - 1 - descent], Set.of(reached))
    proof if tables.reads_agree and is_covered {
      prove types[..depth + 2 + descent][..depth + 1 + descent] == types[..depth + 1 + descent]
      one_more_layer(
        tables.rows,
        types[..depth + 2 + descent],
        layers[climbs - descent],
        above,
        layers[climbs - 1 - descent],
        reached,
      )
    }
  }

  reached
}

fn parents_of_type(edit tables: Tables, children: [Element], wanted: Group) -> List<Element> {
  claim if succeeds and tables.reads_agree { old tables.reads_agree }
  claim if succeeds and tables.reads_agree and groups.is_sound(tables.rows) {
    is_layer_above(tables.rows, children, wanted, result)
  }

  var parents = List<Element>()
  for at, child in children {
    invariant if tables.reads_agree {
      old tables.reads_agree and every below in children[..at] {
        every parent: Element {
          if tables.rows.has_link(parent, below) { parents.has(parent) }
        }
      }
    }

    parents.append(graph.parents(edit tables, child))
  }

  in_groups(edit tables, graph.in_order(parents), 0, Set.of([wanted]))
}

// Keeps the elements whose group at this level is one of these.
fn in_groups(
  edit tables: Tables,
  elements: [Element],
  level: Level,
  wanted: Set<Group>,
) -> List<Element> {
  claim if succeeds and tables.reads_agree { old tables.reads_agree }
  claim if succeeds and tables.reads_agree and groups.is_sound(tables.rows) {
    every element: Element {
      result.has(element)
        == (elements.has(element)
          and tables.rows.summary.group_of(level, element) is some(group)
          and wanted.has(group))
    }
  }

  var kept = List<Element>()
  for next in elements {
    if wanted.has(groups.group_of(edit tables, level, next)) { kept.push(next) }
  }

  kept
}

// Keeps the elements that have one of these parents.
fn with_parent_in(edit tables: Tables, elements: [Element], wanted: Set<Element>) -> List<Element> {
  claim if succeeds and tables.reads_agree {
    old tables.reads_agree and every element: Element {
      result.has(element)
        == (elements.has(element) and tables.rows.has_parent_in(wanted.keys(), element))
    }
  }

  var kept = List<Element>()
  for at, next in elements {
    invariant if tables.reads_agree {
      old tables.reads_agree and every element: Element {
        kept.has(element)
          == (elements[..at].has(element) and tables.rows.has_parent_in(wanted.keys(), element))
      }
    }

    if graph.parents(edit tables, next).any(parent => wanted.has(parent)) { kept.push(next) }
  }

  kept
}
