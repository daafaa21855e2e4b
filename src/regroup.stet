// Brings the groups up to date after edits to the graph, one level at a time.
//
// An element's signature at a level depends only on its type, its parents, and their groups one
// level lower. So the only elements to look at are those that were edited, and the children of
// those that moved at the level before. Each goes to the group that has its signature, which
// splits and rejoins groups in the same step.
part proofs/regroup

import ./graph { Element }
import ./groups
import ./rows { Rows, Summary, size_is_zero_when_empty }
import ./rules { describes, is_exact, is_orderly, is_retyped, is_settled, type_of }
import ./signature { Group, Level, Signature }
import ./tables { Tables }

// The elements whose groups may be wrong, after what has changed since they were last right.
pub data Changes {
  types: Map<Element, Text> = Map(),  // those that were added or given a type
  // Those whose surroundings may have changed. They gained or lost a parent, or a `retype` moved
  // them or a parent of theirs to another group of level 0.
  unsettled: Set<Element> = Set(),
}

// The groups are right, apart from what these changes name.
pub spec fn Changes.are_all(self, rows: Rows, depth: Level) -> Bool {
  is_orderly(rows, depth)
    and (every element: Element {
      if @has(element) { rows.has_element(element) }
    })
    and every level: Level {
      every element: Element {
        if level <= depth and rows.has_element(element) {
          is_settled(rows, level, element)
            or @types.has(element)
            or (level > 0 and @unsettled.has(element))
        }
      }
    }
}

spec fn Changes.has(self, element: Element) -> Bool {
  @types.has(element) or @unsettled.has(element)
}

// The type that an element will have once the groups are up to date.
pub spec fn Changes.type_of(self, rows: Rows, element: Element) -> Text? {
  if @types.get(element) is some(name) { name } else { type_of(rows, element) }
}

pub fn regroup(edit tables: Tables, depth: Level, changes: Changes) {
  proved require if tables.reads_agree { changes.are_all(tables.rows, depth) }
  claim if succeeds and tables.reads_agree {
    old tables.reads_agree
      and is_exact(tables.rows, depth)
      and has_new_types(tables.rows, old tables.rows, changes)
  }

  edited = changes.types.keys() + changes.unsettled.keys()
  var moved = settle(edit tables, changes, 0, changes.types.keys())
  proof if tables.reads_agree {
    types_are_done(tables.rows, old tables.rows, depth, changes, changes.types.keys(), moved)
  }

  for done in 0..depth {
    invariant if tables.reads_agree {
      old tables.reads_agree
        and has_new_types(tables.rows, old tables.rows, changes)
        and is_done_up_to(tables.rows, depth, changes, done, moved)
    }

    suspects = with_children(edit tables, copy edited, moved)
    spec before = tables.rows
    spec moved_before = moved
    moved = settle(edit tables, changes, done + 1, suspects)
    proof if tables.reads_agree {
      level_is_done(tables.rows, before, depth, changes, done, moved_before, suspects, moved)
    }
  }
}

// The graph is as it was, and each element has the type that it was last given.
pub spec fn has_new_types(rows: Rows, before: Rows, changes: Changes) -> Bool {
  rows.only_summary_changed(before)
    and every element: Element { type_of(rows, element) == changes.type_of(before, element) }
}

// Gives all the members of a group of level 0 another type, and returns what that leaves for
// `regroup`. Only this group's signature spells the type, so a fresh one leaves nothing.
pub fn retype(edit tables: Tables, group: Group, kind: Text, depth: ProofOnly<Level>) -> Changes {
  proved require if tables.reads_agree {
    is_exact(tables.rows, depth)
      and tables.rows.summary.signatures.get(group) is some(:of_type(name))
      and name != kind
  }

  claim if succeeds and tables.reads_agree {
    old tables.reads_agree
      and tables.rows.only_summary_changed(old tables.rows)
      and result.types.is_empty()
      and result.are_all(tables.rows, depth)
      and (old tables.rows.summary).signatures.get(group) is some(:of_type(name))
      and is_retyped(tables.rows, old tables.rows, name, kind)
  }

  wanted = Signature.of_type(kind)
  other = groups.find(edit tables, wanted) else {
    groups.redefine(edit tables, group, wanted)
    proof if tables.reads_agree {
      retype_is_noted(tables.rows, old tables.rows, depth, Changes {})
    }

    return Changes {}
  }

  // The smaller group's members move. If that's the other group, it frees the type for this one.
  is_larger = groups.size(edit tables, group) > groups.size(edit tables, other)
  (dropped, kept) = if is_larger { (other, group) } else { (group, other) }
  changes = merge_types(edit tables, dropped, kept)
  if is_larger { groups.redefine(edit tables, group, wanted) }
  proof if tables.reads_agree {
    retype_is_noted(tables.rows, old tables.rows, depth, changes)
  }

  changes
}

// Moves all the members of one group of level 0 to another. Above that level, their signatures and
// their children's still name the group that's gone.
fn merge_types(edit tables: Tables, dropped: Group, kept: Group) -> Changes {
  proved require if tables.reads_agree {
    graph.is_sound(tables.rows)
      and groups.is_sound(tables.rows)
      and dropped != kept
      and tables.rows.summary.level_of(dropped) == 0
      and tables.rows.summary.level_of(kept) == 0
  }

  claim if succeeds and tables.reads_agree {
    old tables.reads_agree and has_merged(tables.rows, old tables.rows, dropped, kept, result)
  }

  moved = graph.in_order(groups.members(edit tables, dropped))
  groups.leave(edit tables, 0, dropped, moved)
  proof size_is_zero_when_empty(tables.rows.summary, dropped)
  groups.join(edit tables, 0, kept, moved)
  proof if tables.reads_agree { graph.is_unaffected(tables.rows, old tables.rows) }
  Changes { unsettled: Set.of(with_children(edit tables, copy moved, moved)) }
}

// Adds the children of these parents, and drops repeats.
fn with_children(
  edit tables: Tables,
  take elements: List<Element>,
  parents: [Element],
) -> List<Element> {
  proved require if tables.reads_agree { graph.is_sound(tables.rows) }
  claim if succeeds { result.all_distinct(element => element) }
  claim if succeeds and tables.reads_agree {
    old tables.reads_agree and every element: Element {
      result.has(element)
        == ((old elements).has(element) or tables.rows.has_parent_in(parents, element))
    }
  }

  for at, parent in parents {
    invariant if tables.reads_agree {
      old tables.reads_agree and every element: Element {
        elements.has(element)
          == ((old elements).has(element) or tables.rows.has_parent_in(parents[..at], element))
      }
    }

    elements.append(graph.children(edit tables, parent))
  }

  graph.in_order(elements)
}

// Works out the signature that an element should have, from the groups of the level before.
pub fn signature_at(edit tables: Tables, level: Level, element: Element) -> Signature {
  require level > 0
  claim if succeeds and tables.reads_agree { old tables.reads_agree }
  claim if succeeds and tables.reads_agree and groups.is_sound(tables.rows) {
    describes(tables.rows, level, element, result)
  }

  parents = graph.parents(edit tables, element)
  spec did_agree = tables.reads_agree
  var above = List<Group>()
  for at, parent in parents {
    invariant above.size == at and if tables.reads_agree { did_agree }
    invariant if tables.reads_agree and groups.is_sound(tables.rows) {
      every i in 0..at {
        tables.rows.summary.group_of(level - 1, parents[i]) == above[i]
      }
    }

    above.push(groups.group_of(edit tables, level - 1, parent))
  }

  :surrounded(signature.surroundings(level, groups.group_of(edit tables, 0, element), above))
}

// Elements that are in the same group now, and should have the same signature.
data Cohort { current: Group?, wanted: Signature }

// Puts each element in the group that has its signature, and returns those that moved.
fn settle(
  edit tables: Tables,
  changes: Changes,
  level: Level,
  elements: [Element],
) -> List<Element> {
  proved require elements.all_distinct(element => element)
  proved require if tables.reads_agree { groups.is_sound(tables.rows) }
  claim if succeeds and tables.reads_agree {
    old tables.reads_agree
      and has_settled(tables.rows, old tables.rows, changes, level, elements, result)
  }

  cohorts = find_cohorts(edit tables, changes, level, elements)
  spec did_agree = tables.reads_agree
  var moved = List<Element>()
  for cohort, members in cohorts {
    invariant if tables.reads_agree {
      did_agree
        and groups.is_sound(tables.rows)
        and tables.rows.only_summary_changed(old tables.rows)
    }

    invariant if tables.reads_agree {
      every each, its_members in cohorts {
        every member in its_members {
          if _rest.has(each) {
            tables.rows.summary.group_of(level, member) == each.current
          } else {
            tables.rows.summary.signature_at(level, member) == each.wanted
              and (moved.has(member) or tables.rows.summary.group_of(level, member) == each.current)
          }
        }
      }
    }

    invariant if tables.reads_agree {
      every any_level: Level {
        every element: Element {
          (any_level == level and elements.has(element))
            or tables.rows.summary.is_untouched(old tables.rows.summary, any_level, element)
        }
      }
    }

    if move_cohort(edit tables, level, cohort, members) { moved.extend(members) }
  }

  moved
}

fn find_cohorts(
  edit tables: Tables,
  changes: Changes,
  level: Level,
  elements: [Element],
) -> Map<Cohort, List<Element>> {
  proved require elements.all_distinct(element => element)
  proved require if tables.reads_agree { groups.is_sound(tables.rows) }
  claim if succeeds and tables.reads_agree {
    old tables.reads_agree and are_cohorts(tables.rows, changes, level, elements, result)
  }

  var cohorts = Map<Cohort, List<Element>>()
  for at, element in elements {
    invariant if tables.reads_agree {
      old tables.reads_agree and are_cohorts(tables.rows, changes, level, elements[..at], cohorts)
    }

    current = groups.placement(edit tables, level, element)
    wanted: Signature = if level == 0 {
      :of_type(changes.types[element])
    } else {
      signature_at(edit tables, level, element)
    }

    cohorts.get_or_insert(Cohort { current, wanted }, []).push(element)
  }

  cohorts
}

// Gives a cohort the signature that it wants. Returns true if that took it to another group.
fn move_cohort(edit tables: Tables, level: Level, cohort: Cohort, members: [Element]) -> Bool {
  proved require if tables.reads_agree {
    groups.is_sound(tables.rows)
      and cohort.wanted.level() == level
      and members.size > 0
      and members.all_distinct(element => element)
      and every member in members {
        tables.rows.summary.group_of(level, member) == cohort.current
      }
  }

  claim if succeeds and tables.reads_agree {
    old tables.reads_agree
      and groups.is_sound(tables.rows)
      and tables.rows.only_summary_changed(old tables.rows)
      and has_moved(
        tables.rows.summary,
        old tables.rows.summary,
        level,
        cohort.wanted,
        members,
        result,
      )
  }

  target = groups.find(edit tables, cohort.wanted)
  if cohort.current is some(current) {
    prove if tables.reads_agree {
      tables.rows.summary.group_of(level, members[0]) == current
        and tables.rows.summary.level_of(current) == level
    }

    if target == current { return false }

    // A whole group that changes alike stays where it is. Then its children's signatures still
    // name the right group, and the change goes no further.
    if target is none and groups.size(edit tables, current) == members.size {
      proof if tables.reads_agree {
        rows.are_all_members(tables.rows.summary, level, current, members)
      }

      groups.redefine(edit tables, current, cohort.wanted)
      return false
    }

    groups.leave(edit tables, level, current, members)
  }

  group = target else groups.create(edit tables, cohort.wanted)
  groups.join(edit tables, level, group, members)
  true
}
