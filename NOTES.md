# Notes

## Open questions
- **Should the journal take the owner and group of `pages` after all?** The ticket says to leave
  them, so it doesn't. But now that a journal may be private, one that's left by a killed edit of
  root's, or of a colleague's in a folder that isn't set-group-ID, can be unreadable to the store's
  other users. Their commands then exit with 3, until someone who can read it runs an edit.

## Settled questions
SPEC.md is a brief, so these were decided here. The owner has accepted each answer.
- **What is a path?** A list of types, in which each step is a direct link from a parent to a child.
  It may start at any element, and may go around a cycle. Its answer is the elements at its end.
  A query has no wildcards, and no step that skips containers. Those belong to `find`'s patterns.
- **What does the depth count?** Links. At depth 2, the groups alone answer dialog, form, button.
- **Do two parents in one group count twice?** No. Only the set of the parents' groups matters.
- **Can the depth change?** No. It's chosen when the store is created.
- **Is an older copy of the whole store damage?** No. If the header is put back along with every
  changed page that a command reads, it gives the older store's answer, as a restored backup does.
  Noticing that would take a record outside the store.
- **What about stores from before the ledger?** They're still read, and their next edit, even an
  empty one, records their pages as they are. Rule 6 only covers older copies from then on, and
  only `check` can notice one that was put back earlier, so run it first. Earlier builds can't read
  a store that has a ledger, and call it damaged. That edit doesn't run `check` itself, since it
  would then take as long as `check`.
- **Should names that were made to collide stay fast?** They don't. Names and types are found by an
  unkeyed 32-bit hash, so someone who chooses them can make loading quadratic: 10,000 took 8 s. The
  answers stay right. A keyed hash would end that, but would change the format.
- **May the files be replaced one by one?** No, only the whole folder. If `pages` alone is restored,
  during an edit or beside a journal, the store is reported as damaged or the journal undoes the
  restore, and that edit may still exit with 0. Refusing it would take a journal that names the
  pages it follows, which changes the format.
- **Should a batch have to mark its end?** It doesn't. If the program that writes to the pipe dies,
  what it sent is saved, and a last line cut to `put b unlabeled` gives that type. Requiring a final
  LF would catch only some of those, and refuse files that lack one.
- **Should a `retype` to a type that's in use warn?** No. It merges the two types without a warning.
- **What if a type is spelled `-h` or `--help`?** Before any `--`, either prints the help and exits
  with 0, even in a type's place.
- **May a very long `query` be far slower than the same `find`?** Yes, and README.md says so.

## Rules that must always hold
1. A query lists exactly the elements that a walk of the whole graph would find, however long the
   path is.
2. Two elements share a group when their surroundings match, and only then, whatever edits led
   there.
3. Every element is in exactly one group at each level, even after a crash.
4. A batch of edits or a `retype` is saved whole or not at all, and once it's reported as done it's
   never lost.
5. Commands that run at the same time act as if one ran after the other.
6. A damaged page is reported, and never turned into a wrong answer. That includes a page, or a
   journal, that was replaced by an older copy of itself.
7. `find` lists exactly what a walk of the whole graph would, whatever the depth and whatever edits
   led there. With plain types alone, that's what `query` lists.
8. Every route that `find` shows is in the graph, matches the pattern, has no avoided type, and is a
   shortest one.
9. A command uses only pages that it opened after its turn came.
10. A `retype` changes only the elements that had the type OLD, and only in their type. Every name
    and link stays as it was.
11. No command passes an earlier edit, and no edit passes any command, unless they joined the line
    within half a second of each other.
12. An edit never gives the store's contents wider permissions than `pages` has, or than it had when
    the edit's turn came, even for a moment.

## Other rules
- Names and types are UTF-8 of any length, without control characters or marks that change the
  direction of text. They're compared and sorted by their bytes, so case and the spaces inside a
  type matter.
- Edits skip blank lines, and lines that begin with `#`. They're applied in order, so an element has
  to be put before it's linked.
- Lines end in LF or CR LF. A CR inside a line, even a comment, refuses the batch.
- An edit other than `put` that names an unknown element refuses the whole batch.
- A query with no matches, or with a type that no element has, prints nothing and exits with 0.
- `find` warns of unknown types in the order that they're written, the pattern's before `--avoid`'s.
  A type that some element has gets no warning, even if it's both in the pattern and avoided.
- A step that begins with a dash goes after `--` or a backslash, and such a type is avoided by
  `--avoid=TYPE`.
- `retype` may give a type that other elements already have. The two types then become one, and
  their groups rejoin wherever the surroundings now match.
- `retype`'s NEW is refused exactly when no `put` line could give it. So it has to be UTF-8 with no
  direction marks, and only an ASCII space counts as a space at its ends. OLD can be anything. If
  either begins with a dash, it goes after `--`.
- A `retype` counts as an edit wherever these notes speak of one. But if OLD and NEW are the same it
  writes nothing, so it doesn't finish a journal or give an older store its ledger.
- The depth is from 0 to 65,535. It only affects speed and size, and never an answer of `query` or
  `find`.
- `create` waits in line as an edit does. A command that may not open `pages` exits with 3 without
  joining the line.
- A command of an earlier build has no place in line, so it may go before or after those that wait.
  It still never runs beside an edit.
- A command stays with the store that it opened. If the folder is moved, it finishes there, and if
  it's removed, an edit exits with 3. The files in the folder can't be symbolic links.
- If a `create` was cut short before it made `pages`, the journal's permissions stand in for theirs.
  The edit that finishes the store gives those to `pages`, less the umask.
- Anyone who may write `pages` and the folder, and read a journal that was left, may replace it.
- If `pages` has an access list (an ACL), the journal gets that list. If the list or the mode changes
  during the edit, the journal may be its owner's alone. If only the folder has a list for new files,
  the journal gives its group, and the users on that list, no more than everyone else.
- If a change is journaled but can't be copied into the pages, as on a full disk, the command warns
  and exits with 0. The change is saved, and the next edit, even an empty one, finishes it.
- An empty `pages` with no journal is a damaged store, and `create` won't replace it. An earlier
  build could leave one if its `create` was cut short. Remove the folder to start again.
- Freed pages are used again, but the file doesn't shrink. It holds at most 2^32 pages, or 16 TiB.
