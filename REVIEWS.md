# Reviews

## 2027-01-09, at 15f6604 (after `retype`)

**No bug was found.**

### What was tried, on the built program
- About 2,800 random stores at depths 0 to 9, each with 25 batches or retypes (26,000 retypes in
  all). After each one, `check` passed, and `groups`, `query` and `find` with any of its options
  agreed with a separate model. Types included `*`, `...`, `a|b`, `--help` and ones that span pages.
- A `retype` that makes two types one, ended by KILL, TERM, INT or HUP at 240 random moments, and
  retypes under six limits on file size. Each was saved whole or not at all, and left no stray file.
- 700 damaged stores: flipped bits, zeroed, misplaced and older pages, a file cut short, and a
  journal that was old or cut short. `check` reported every one, and no answer was wrong.
- Eight commands racing to make the same 60 retypes, each of which succeeded once. Queries among 24
  busy writers waited 3 s at most.
- A store reached through links, a store inside another, pipes and links in place of its files,
  closed standard streams, a byte-order mark, odd arguments, and a query piped into an edit.
- A million elements, 400,000 links to and from one element, depth 65,535, a name of 50 MB, and a
  store of 4 GB with a journal of 900 MB left over. A fresh label for 400,000 elements or more took
  under 10 ms.

Power cuts and file permissions that deny access weren't tried.

### For the owner to decide
- **A `retype` to a type that's in use can't be undone, and gives no warning.** With `a` a `form`
  and `b` an `unlabeled`, `retype db form unlabeled` and then `retype db unlabeled form` leave both
  as `form`. The ticket allows it and README.md says so, but it isn't among the settled questions.
  Should a mistaken NEW be this easy to make permanent?
- **`retype db form --help`, or `-h`, prints the help, changes nothing and exits with 0.** NOTES.md
  says to put such a type after `--`. A script that leaves that out would take it for success.
- **A very long `query` is far slower than the same `find`.** On a nest of 100,000 `div`s, a path of
  50 took 3.4 s against 0.2 s, and one of 500 took 40 s against 1.2 s. On an ordinary site of a
  million elements, a path of 20 took 1.3 s, so this isn't counted as a bug.

These can still hurt, and behave as NOTES.md's settled questions say:
- A pipe whose writer was killed after `put b unlabeled` saved that type, and exited with 0.
- An older `pages` that was put back alone gave the older answers. Beside a journal, the journal
  undid the restore without a word.
- In a store from before the ledger, with one page put back to an older copy, `retype` exited with
  0, and a query then listed 4,000 of 4,001 elements. Only `check` noticed.
- With `pages` at mode 600, the journal had mode 644.

Names that were made to collide weren't tried again.
