#!/bin/sh
# Runs the built program, $PROGRAM, on real files and pipes. It starts in an empty folder.
set -eu

# Runs the program with the remaining arguments, and compares what it prints with the first.
expect_output() {
  expected=$1
  shift
  actual=$("$PROGRAM" "$@")
  [ "$actual" = "$expected" ] || { echo "$*: expected '$expected', but got '$actual'"; exit 1; }
}

"$PROGRAM" create db --depth 1
cat > site.txt <<END
put login dialog
put login-form form
put close unlabeled button
link login login-form
link login-form close
END
"$PROGRAM" edit db site.txt
expect_output close query db dialog form 'unlabeled button'

# A query can feed an edit of the same store, even when its output overflows the pipe.
seq 30000 | sed 's/.*/put button-& unlabeled button/' | "$PROGRAM" edit db
"$PROGRAM" query db 'unlabeled button' | sed 's/.*/put & button/' | "$PROGRAM" edit db
expect_output '' query db 'unlabeled button'
expect_output close query db dialog form button

# Edits that run at once lose none of each other's changes, and a reader sees only whole batches.
"$PROGRAM" create busy
writers=
for writer in 1 2 3 4 5 6; do
  for batch in 1 2 3 4 5; do
    seq 100 | sed "s/.*/put $writer-$batch-& link/" | "$PROGRAM" edit busy
    "$PROGRAM" query busy link > "seen-$writer"
    seen=$(wc -l < "seen-$writer")
    [ $((seen % 100)) = 0 ] && [ "$seen" -ge $((batch * 100)) ] || { echo "saw $seen"; exit 1; }
  done &
  writers="$writers $!"
done
for writer in $writers; do wait "$writer"; done
"$PROGRAM" check busy > census
grep -qx 'elements: 3000' census

# Lost output is a failure of input or output.
if [ -w /dev/full ]; then
  code=0
  "$PROGRAM" query db button > /dev/full 2> err || code=$?
  [ "$code" = 3 ] || { echo "expected exit code 3, but got $code: $(cat err)"; exit 1; }
fi
