// SPEC.md's rules, stated for the proofs. None of this is compiled.
part proofs/rules

import ./graph { Element }
import ./groups
import ./pattern { Search, Step }
import ./rows { Row, Rows }
import ./signature { Group, Level, Signature }
import ./tables { Tables }

// An element's type is the signature of its group at level 0.
pub spec fn type_of(rows: Rows, element: Element) -> Text? {
  if rows.summary.signature_at(0, element) is some(:of_type(name)) { name } else { none }
}

// The elements that had the type `from` have the type `to`. Every other type, and every name and
// link, is as it was.
pub spec fn is_retyped(rows: Rows, before: Rows, from: Text, to: Text) -> Bool {
  every element: Element {
    had = type_of(before, element)
    type_of(rows, element) == (if had == from { some(to) } else { had })
      and rows.name(element) == before.name(element)
      and every child: Element {
        rows.has_link(element, child) == before.has_link(element, child)
      }
  }
}

// A walk of the full graph along a path of types can end at this element.
pub spec fn is_reached(rows: Rows, path: [Text], element: Element) -> Bool {
  decreases path.size

  last = path.last() else return false
  type_of(rows, element) == last
    and (path.size == 1 or any parent: Element {
      rows.has_link(parent, element) and is_reached(rows, path[..path.size - 1], parent)
    })
}

// A route's elements from first to last, each with the position of the step that takes it.
pub spec data Route { parts: List<Part> }
pub spec data Part { element: Element, step: Int }

// The route is in the graph, has no avoided type, and is accounted for by the steps in order.
pub spec fn matches(rows: Rows, search: Search, route: Route) -> Bool {
  (steps, parts) = (search.pattern.steps, route.parts)
  parts.size > 0
    and parts[0].step == 0
    and parts[parts.size - 1].step == steps.size - 1
    and (every i in 0..parts.size { is_allowed(rows, search, parts[i]) })
    and every i in 1..parts.size {
      rows.has_link(parts[i - 1].element, parts[i].element)
        and are_in_turn(steps, parts[i - 1].step, parts[i].step)
    }
}

pub spec fn is_allowed(rows: Rows, search: Search, part: Part) -> Bool {
  search.pattern.steps.get(part.step) is some(step)
    and type_of(rows, part.element) is some(kind)
    and not search.avoided.has(kind)
    and if step is :one_of(types) { types.has(kind) }
}

// Only a gap may take a second element, or take none.
pub spec fn are_in_turn(steps: [Step<Text>], step: Int, next: Int) -> Bool {
  (step < next or (step == next and steps.get(step) is some(:gap)))
    and every skipped in step + 1..next { steps.get(skipped) is some(:gap) }
}

// The search lists this element on account of this route.
pub spec fn is_listed_by(rows: Rows, search: Search, element: Element, route: Route) -> Bool {
  matches(rows, search, route) and match search.listed {
    :first => route.parts[0].element == element
    :last => route.parts[route.parts.size - 1].element == element
  }
}

pub spec fn is_listed(rows: Rows, search: Search, element: Element) -> Bool {
  any route: Route { is_listed_by(rows, search, element, route) }
}

// These are the names along a route that lists the element, and no such route has fewer elements.
pub spec fn is_shortest_route(rows: Rows, search: Search, element: Element, names: [Text]) -> Bool {
  (any route: Route {
    is_listed_by(rows, search, element, route) and route.has_names(rows, names)
  })
    and every route: Route {
      if is_listed_by(rows, search, element, route) { route.parts.size >= names.size }
    }
}

pub spec fn Route.has_names(self, rows: Rows, names: [Text]) -> Bool {
  @parts.size == names.size
    and every i in 0..names.size { rows.name(@parts[i].element) == names[i].bytes }
}

// Two elements have the same type, and above level 0, each parent of either one is alike at the
// level before with a parent of the other.
pub spec fn are_alike(rows: Rows, level: Level, a: Element, b: Element) -> Bool {
  decreases level

  if type_of(rows, a) != type_of(rows, b) { return false }
  level == 0
    or ((every p: Element {
      if rows.has_link(p, a) {
        any q: Element { rows.has_link(q, b) and are_alike(rows, level - 1, p, q) }
      }
    })
      and (every q: Element {
        if rows.has_link(q, b) {
          any p: Element { rows.has_link(p, a) and are_alike(rows, level - 1, p, q) }
        }
      }))
}

// This is the signature that an element should have, given the groups of the level before.
pub spec fn describes(rows: Rows, level: Level, element: Element, its: Signature) -> Bool {
  summary = rows.summary
  match its {
    :of_type(_) => level == 0
    :surrounded(around) => around.level == level
      and summary.group_of(0, element) == around.own_type
      and (every parent: Element {
        if rows.has_link(parent, element) {
          summary.group_of(level - 1, parent) is some(group) and around.parents.has(group)
        }
      })
      and every group in around.parents {
        any parent: Element {
          rows.has_link(parent, element) and summary.group_of(level - 1, parent) == group
        }
      }
  }
}

pub spec fn is_settled(rows: Rows, level: Level, element: Element) -> Bool {
  rows.summary.signature_at(level, element) is some(its) and describes(rows, level, element, its)
}

// The tables agree with each other, though the groups may lag behind the graph.
pub spec fn is_orderly(rows: Rows, depth: Level) -> Bool {
  graph.is_sound(rows) and groups.is_sound(rows) and every level: Level {
    every element: Element {
      if rows.summary.group_of(level, element) is not none {
        level <= depth and rows.has_element(element)
      }
    }
  }
}

// What a store has between batches. The lemmas below say what follows from it.
pub spec fn is_exact(rows: Rows, depth: Level) -> Bool {
  is_orderly(rows, depth) and every level: Level {
    every element: Element {
      if level <= depth and rows.has_element(element) { is_settled(rows, level, element) }
    }
  }
}

// The store is as a commit left it, and its reads have agreed with that.
pub spec fn is_ready(tables: Tables, depth: Level) -> Bool {
  tables.reads_agree and is_exact(tables.rows, depth)
}

// Two elements share a group when their surroundings match, and only then.
pub proof fn grouped_exactly_when_alike(
  rows: Rows,
  depth: Level,
  level: Level,
  a: Element,
  b: Element,
) {
  require is_exact(rows, depth), level <= depth, rows.has_element(a), rows.has_element(b)
  claim (rows.summary.group_of(level, a) == rows.summary.group_of(level, b))
    == are_alike(rows, level, a, b)

  all_grouped_when_alike(rows, depth, level)
}

// Every element is listed as a member of exactly one group at each level.
pub proof fn in_one_group(rows: Rows, depth: Level, level: Level, element: Element) {
  require is_exact(rows, depth), level <= depth, rows.has_element(element)
  claim rows.summary.group_of(level, element) is some(own) and every group: Group {
    (rows.summary.level_of(group) == level
        and rows.has(Row { table: :members, first: group.id, second: element.id }))
      == (group == own)
  }
}
