#!/bin/sh
# Runs the built program, $PROGRAM, on real files and pipes. It starts in an empty folder.
set -eu

# Runs the program with the remaining arguments, and compares what it prints with the first.
expect_output() {
  expected=$1
  shift
  actual=$("$PROGRAM" "$@")
  [ "$actual" = "$expected" ] || { echo "$*: expected '$expected', but got '$actual'"; exit 1; }
}

"$PROGRAM" create db --depth 1
cat > site.txt <<END
put login dialog
put login-form form
put close unlabeled button
link login login-form
link login-form close
END
"$PROGRAM" edit db site.txt
expect_output close query db dialog form 'unlabeled button'

# A query can feed an edit of the same store, even when its output overflows the pipe.
seq 30000 | sed 's/.*/put button-& unlabeled button/' | "$PROGRAM" edit db
"$PROGRAM" query db 'unlabeled button' | sed 's/.*/put & button/' | "$PROGRAM" edit db
expect_output '' query db 'unlabeled button'
expect_output close query db dialog form button

# Lost output is a failure of input or output.
if [ -w /dev/full ]; then
  code=0
  "$PROGRAM" query db button > /dev/full 2> err || code=$?
  [ "$code" = 3 ] || { echo "expected exit code 3, but got $code: $(cat err)"; exit 1; }
fi
