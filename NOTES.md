# Notes

## Rules that must always hold
1. `query` and `find` list exactly the elements that a walk of the whole graph would, whatever the
   depth, however long the path is, and whatever edits led there. So with plain types alone, they
   list the same ones.
2. Every route that `find` shows is in the graph, matches the pattern, has no avoided type, and is a
   shortest one.
3. At each level, every element is in exactly one group, and two share a group when their
   surroundings match, and only then, whatever edits or crashes led there.
4. A `retype` changes only the elements that had the type OLD, and only in their type. Every name
   and link stays as it was.
5. A batch of edits or a `retype` is saved whole or not at all, and once it's reported as done it's
   never lost.
6. A damaged page is reported, and never turned into a wrong answer. That includes a page, or a
   journal, that was replaced by an older copy of itself, within the limits under "Damage and older
   stores".
7. Commands that run at the same time act as if one ran after the other, and each uses only pages
   that it opened after its turn came.
8. No command passes an earlier edit, and no edit passes any command, unless they joined the line
   within half a second of each other.
9. An edit never gives the store's contents wider permissions than `pages` has, or than it had when
   the edit's turn came, even for a moment.

## Other rules
These are the ones that neither SPEC.md nor README.md gives.

### Names, types and edits
- Names and types are UTF-8 of any length, without control characters or marks that change the
  direction of text. They're compared and sorted by their bytes, so case and the spaces inside a
  type matter.
- Edits skip blank lines, and lines that begin with `#`. They're applied in order, and one other
  than `put` that names an unknown element refuses the whole batch.
- Lines end in LF or CR LF, and the last needs neither. A CR inside a line, even a comment, refuses
  the batch.
- `retype`'s OLD can be anything. Only an ASCII space counts as a space at the ends of its NEW.
- A `retype` counts as an edit wherever these notes speak of one. But if OLD and NEW are the same it
  writes nothing, so it doesn't finish a journal or give an older store its ledger.
- A type that begins with a dash goes after `--`. In a step of `find` it may follow a backslash
  instead, and it's avoided by `--avoid=TYPE`. Before any `--`, `-h` or `--help` prints the help and
  exits with 0, even in a type's place.
- Names and types that were made to collide can make loading quadratic, since they're found by an
  unkeyed 32-bit hash: 10,000 took 8 s. The answers stay right.

### Groups and answers
- The depth counts links, is from 0 to 65,535, and can't change once the store is created.
- Only the set of an element's parents' groups matters, so two parents in one group count once.
- A query's path may start at any element and go around a cycle, and its types are taken as written.
  With no matches, or a type that no element has, it prints nothing and exits with 0.
- `find` warns of unknown types in the order that they're written, the pattern's before `--avoid`'s.
  A type that some element has gets no warning, even if it's both in the pattern and avoided.

### Turns and permissions
- `create` waits in line as an edit does. A command that may not open `pages` exits with 3 without
  joining the line.
- A command of a build from before there was a line may go before or after those that wait, but
  never runs beside an edit.
- Anyone who may write `pages` and the folder, and read a journal that was left, may replace it.
- If a `create` was cut short before it made `pages`, the journal's permissions stand in for theirs.
  The edit that finishes the store gives those to `pages`, less the umask.
- If `pages` has an access list (an ACL), the journal gets that list. If the list or the mode
  changes during the edit, the journal may be its owner's alone. If only the folder has a list for
  new files, the journal gives its group, and the users on that list, no more than everyone else.

### Files
- A command stays with the store that it opened. If the folder is moved, it finishes there, and if
  it's removed, an edit exits with 3. The files in the folder can't be symbolic links.
- If a change is journaled but can't be copied into the pages, as on a full disk, the command warns
  and exits with 0. The change is saved, and the next edit, even an empty one, finishes it.
- Freed pages are used again, but the file doesn't shrink. It holds at most 2^32 pages, or 16 TiB.

### Damage and older stores
- If an older header is put back along with every changed page that a command reads, the store
  passes for an older copy of itself, and the command gives that copy's answer.
- If `pages` alone is restored, during an edit or beside a journal, the store is reported as damaged
  or the journal undoes the restore, and that edit may still exit with 0.
- A store from before the ledger gets one at its next edit, even an empty one, which records the
  pages as they are and doesn't run `check`. Rule 6 only covers older copies that are put back after
  that. Builds from before the ledger then call the store damaged.
- An empty `pages` with no journal is a damaged store, and `create` won't replace it. An earlier
  build could leave one if its `create` was cut short. Remove the folder to start again.
