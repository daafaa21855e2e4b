# Reviews

## 2027-01-09, at 15f6604 (after `retype`)

**No bug was found.**

### What was tried, on the built program
- About 2,800 random stores at depths 0 to 9, each with 25 batches or retypes (26,000 retypes in
  all). After each one, `check` passed, and `groups`, `query` and `find` with any of its options
  agreed with a separate model. Types included `*`, `...`, `a|b`, `--help` and ones that span pages.
- A `retype` that makes two types one, ended by KILL, TERM, INT or HUP at 240 random moments, and
  retypes under six limits on file size. Each was saved whole or not at all, and left no stray file.
- 700 damaged stores: flipped bits, zeroed, misplaced and older pages, a file cut short, and a
  journal that was old or cut short. `check` reported every one, and no answer was wrong.
- Eight commands racing to make the same 60 retypes, each of which succeeded once. Queries among 24
  busy writers waited 3 s at most.
- A store reached through links, a store inside another, pipes and links in place of its files,
  closed standard streams, a byte-order mark, odd arguments, and a query piped into an edit.
- A million elements, 400,000 links to and from one element, depth 65,535, a name of 50 MB, and a
  store of 4 GB with a journal of 900 MB left over. A fresh label for 400,000 elements or more took
  under 10 ms.

Power cuts and file permissions that deny access weren't tried.

### For the owner to decide
- **A `retype` to a type that's in use can't be undone, and gives no warning.** With `a` a `form`
  and `b` an `unlabeled`, `retype db form unlabeled` and then `retype db unlabeled form` leave both
  as `form`. The ticket allows it and README.md says so, but it isn't among the settled questions.
  Should a mistaken NEW be this easy to make permanent?
- **`retype db form --help`, or `-h`, prints the help, changes nothing and exits with 0.** NOTES.md
  says to put such a type after `--`. A script that leaves that out would take it for success.
- **A very long `query` is far slower than the same `find`.** On a nest of 100,000 `div`s, a path of
  50 took 3.4 s against 0.2 s, and one of 500 took 40 s against 1.2 s. On an ordinary site of a
  million elements, a path of 20 took 1.3 s, so this isn't counted as a bug.

These can still hurt, and behave as NOTES.md's settled questions say:
- A pipe whose writer was killed after `put b unlabeled` saved that type, and exited with 0.
- An older `pages` that was put back alone gave the older answers. Beside a journal, the journal
  undid the restore without a word.
- In a store from before the ledger, with one page put back to an older copy, `retype` exited with
  0, and a query then listed 4,000 of 4,001 elements. Only `check` noticed.
- With `pages` at mode 600, the journal had mode 644.

Names that were made to collide weren't tried again.

## 2027-01-09, at b2512e3 (a second look, where the first didn't)

**One small bug was found.** It loses no data, and rule 5 of NOTES.md still holds. It has since
been fixed, and so have both of the matters for the owner.

### Bug: a later query goes ahead of a waiting edit, if another query was waiting before that edit

    surroundings create db
    seq 1000000 | sed 's/.*/put e& div/' > big
    surroundings edit db big & sleep 1                    # has the store for several seconds
    surroundings query db form > /dev/null & sleep 1      # waits
    echo 'put late form' | surroundings edit db & sleep 1 # waits
    surroundings query db form

- **The right answer:** the last query prints `late`. It began a second after the small edit, and
  NOTES.md says "An edit waits for the commands that have the store, and later ones wait for the
  edit." Its only exception is the order among edits.
- **What it did:** it printed nothing, in 10 tries of 10, and `late` was saved afterwards. Without
  the first query, it printed `late` in 8 of 8.
- With `retype db div form` in place of the small edit, the last query listed none of the million.
  With `check` in place of the last query, the edit waited 6 s more, for a command that came after
  it. Eight loops of queries delayed it by only 1 s, so they still don't keep it out.

### What was tried, on the built program
- About 2,600 runs of `create`, `edit`, `retype`, `query` and `find`, with and without a journal left
  over, with an error or a kill injected at each file system call in turn. Each left the store as it
  was before or after, and an empty edit then cleared any journal or stray file. The only panics, 27,
  were at startup, when the check that the standard streams are open was made to keep failing, which
  a disk can't cause.
- Denied permissions on `pages`, the journal, the folder and its parent. A read-only store answered
  queries, and each denied command exited with 3 and left a store that passed `check`.
- Every Unicode character from `!` up, in a name and a type, through `edit`, `groups` and `find`.
  UTF-16, Latin-1, NULs, non-blocking pipes, and a terminal that hung up in mid-batch, which saved
  nothing. Paths with `..`, `/./` and links, and types such as `x,y`, `-1`, `--` and `help`.
- 300,000 distinct types made into one, then all removed, refilled and crawled again; 1,000 elements
  all linked to each other; 12,000 alternatives in a step; 50,000 `--avoid`s; and a chain at depth
  1,000. No command took over 11 s, `check` passed, and freed pages were used again.

Real power cuts weren't tried, though the calls that sync the files are in the right order. The
settled gaps weren't tried again.

### For the owner to decide
- **A stream of edits can keep a query waiting for over a minute.** Four loops each linked and
  unlinked a footer with a million parents, at about 0.9 s an edit. A query that takes a few
  milliseconds usually waited 2 s, but once 83 s, while 94 edits finished. With eight loops, one
  edit waited 244 s. NOTES.md promises no order here, so it isn't counted as a bug. Should commands
  be served in the order that they came?
- **After 10 s of waiting, a command advises ending the one that has the store.** A query during a
  healthy load of two million elements printed "waiting for the lock on db: end the run that has
  it", and then advice about WASI. It went on to succeed, but a user who obeyed would throw away a
  colleague's load. README.md doesn't mention the message.
