// What each stage of a query has found, and the proofs that one step leads to the next.
part of query

// This is `is_reached` for a path whose types are given by their groups at level 0.
spec fn leads_to(rows: Rows, types: [Group], element: Element) -> Bool {
  decreases types.size

  last = types.last() else return false
  rows.summary.group_of(0, element) == last
    and (types.size == 1 or any parent: Element {
      rows.has_link(parent, element) and leads_to(rows, types[..types.size - 1], parent)
    })
}

spec fn are_types(rows: Rows, types: [Group], path: [Text]) -> Bool {
  types.size == path.size and every i in 0..types.size {
    rows.summary.signatures.get(types[i]) is some(:of_type(name)) and name == path[i]
  }
}

spec fn are_level_0(rows: Rows, types: [Group]) -> Bool {
  every group in types { rows.summary.level_of(group) == 0 }
}

proof fn types_stand_for_names(rows: Rows, depth: Level, types: [Group], path: [Text]) {
  require is_exact(rows, depth), are_types(rows, types, path)
  claim every element: Element {
    leads_to(rows, types, element) == is_reached(rows, path, element)
  }

  decreases types.size

  if types.size > 0 {
    types_stand_for_names(rows, depth, types[..types.size - 1], path[..path.size - 1])
  }
}

spec fn are_steps_for(types: [Group], steps: [Step<Group>]) -> Bool {
  steps.size == types.size and every i in 0..types.size {
    steps[i] is :one_of(taken) and every group: Group { taken.has(group) == (group == types[i]) }
  }
}

proof fn steps_stand_for_types(rows: Rows, types: [Group], steps: [Step<Group>]) {
  require are_steps_for(types, steps)
  claim every element: Element {
    summary_walk.leads_to(rows, steps, element) == leads_to(rows, types, element)
  }

  decreases types.size

  if types.size > 0 {
    steps_stand_for_types(rows, types[..types.size - 1], steps[..steps.size - 1])
  }
}

proof fn unknown_type_leads_nowhere(rows: Rows, path: [Text], at: Int) {
  require 0 <= at < path.size, every element: Element { rules.type_of(rows, element) != path[at] }
  claim every element: Element { not is_reached(rows, path, element) }
  decreases path.size

  if at < path.size - 1 { unknown_type_leads_nowhere(rows, path[..path.size - 1], at) }
}

// What a path leads to, so does any end of it. So the summary's candidates leave nothing out.
proof fn end_is_implied(rows: Rows, types: [Group], from: Int) {
  require 0 <= from < types.size
  claim every element: Element {
    if leads_to(rows, types, element) { leads_to(rows, types[from..], element) }
  }

  decreases types.size

  if from < types.size - 1 { end_is_implied(rows, types[..types.size - 1], from) }
}

// A path leads nowhere if its start doesn't.
proof fn start_is_implied(rows: Rows, types: [Group], size: Int) {
  require 0 < size <= types.size,
    every element: Element { not leads_to(rows, types[..size], element) }
  claim every element: Element { not leads_to(rows, types, element) }
  decreases types.size

  if size < types.size { start_is_implied(rows, types[..types.size - 1], size) }
}

spec fn have_type(rows: Rows, elements: [Element], wanted: Group) -> Bool {
  every element in elements { rows.summary.group_of(0, element) == wanted }
}

// This layer is of one type, and has all the parents of that type of the layer below.
spec fn is_layer_above(rows: Rows, below: [Element], wanted: Group, layer: [Element]) -> Bool {
  have_type(rows, layer, wanted) and every child in below {
    every parent: Element {
      if rows.has_link(parent, child) and rows.summary.group_of(0, parent) == wanted {
        layer.has(parent)
      }
    }
  }
}

spec fn are_layers(rows: Rows, types: [Group], layers: [List<Element>]) -> Bool {
  0 < layers.size <= types.size
    and have_type(rows, layers[0], types[types.size - 1])
    and every i in 1..layers.size {
      is_layer_above(rows, layers[i - 1], types[types.size - 1 - i], layers[i])
    }
}

// These are the elements of a layer that the path leads to.
spec fn are_reached(rows: Rows, types: [Group], layer: [Element], reached: [Element]) -> Bool {
  every element: Element {
    reached.has(element) == (layer.has(element) and leads_to(rows, types, element))
  }
}

proof fn one_more_layer(
  rows: Rows,
  types: [Group],
  upper: [Element],
  above: [Element],
  lower: [Element],
  below: [Element],
) {
  require types.size >= 2, are_reached(rows, types[..types.size - 1], upper, above)
  require have_type(rows, lower, types[types.size - 1]),
    is_layer_above(rows, lower, types[types.size - 2], upper)
  require every element: Element {
    below.has(element) == (lower.has(element) and rows.has_parent_in(above, element))
  }

  claim are_reached(rows, types, lower, below)
}
