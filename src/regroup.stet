// Brings the groups up to date after edits to the graph, one level at a time.
//
// An element's signature at a level depends only on its type, its parents, and their groups one
// level lower. So the only elements to look at are those that were edited, and the children of
// those that moved at the level before. Each goes to the group that has its signature, which
// splits and rejoins groups in the same step.
import ./graph { Element }
import ./groups
import ./signature { Group, Level, Signature }
import ./tables { Tables }

// What has changed in the graph since the groups were last right.
pub data Changes {
  types: Map<Element, Text> = Map(),  // the elements that were added or given a type
  relinked: Set<Element> = Set(),     // the elements that gained or lost a parent
}

pub fn regroup(edit tables: Tables, depth: Level, changes: Changes) {
  edited = changes.types.keys() + changes.relinked.keys()
  var moved = settle(
    edit tables,
    0,
    changes.types.keys(),
    (edit _, element) => :of_type(changes.types[element]),
  )

  for level in 1..=depth {
    var suspects = copy edited
    for parent in moved { suspects.append(graph.children(edit tables, parent)) }
    suspects = graph.in_order(suspects)

    moved = settle(
      edit tables,
      level,
      suspects,
      (edit now, element) => signature_at(edit now, level, element),
    )
  }
}

// Works out the signature that an element should have, from the groups of the level before.
pub fn signature_at(edit tables: Tables, level: Level, element: Element) -> Signature {
  require level > 0

  parents = graph.parents(edit tables, element)
    .map(parent => groups.group_of(edit tables, level - 1, parent))
  :surrounded(signature.surroundings(level, groups.group_of(edit tables, 0, element), parents))
}

// Elements that are in the same group now, and should have the same signature.
data Cohort { current: Group?, wanted: Signature }

// Puts each element in the group that has its signature, and returns those that moved.
fn settle<E>(
  edit tables: Tables,
  level: Level,
  elements: [Element],
  signature_of: fn(edit Tables, Element) -> Signature fails E,
) -> List<Element> {
  var cohorts = Map<Cohort, List<Element>>()
  for element in elements {
    current = groups.placement(edit tables, level, element)
    cohorts.get_or_insert(Cohort { current, wanted: signature_of(edit tables, element) }, [])
      .push(element)
  }

  var moved = List<Element>()
  for cohort, members in cohorts {
    target = groups.find(edit tables, cohort.wanted)
    if cohort.current is some(current) {
      if target == current { continue }

      // A whole group that changes alike stays where it is. Then its children's signatures still
      // name the right group, and the change goes no further.
      if target is none and groups.size(edit tables, current) == members.size {
        groups.redefine(edit tables, current, cohort.wanted)
        continue
      }

      groups.leave(edit tables, level, current, members)
    }

    group = target else groups.create(edit tables, cohort.wanted)
    groups.join(edit tables, level, group, members)
    moved.extend(members)
  }

  moved
}
