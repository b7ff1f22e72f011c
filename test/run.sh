#!/bin/sh
# Tests the output and exit codes of the built program, $PROGRAM. It runs in an empty folder.
set -eu

# Runs a command, saves what it prints in the files out and err, and checks its exit code.
expect_exit() {
  expected_code=$1
  shift
  code=0
  "$@" > out 2> err || code=$?
  if [ "$code" != "$expected_code" ]; then
    echo "$*: expected exit code $expected_code, but got $code: $(cat err)"
    exit 1
  fi
}

cat > extremes <<END
host=a,rack="row 4, left" -9223372036854775808 9223372036854775807
host=a,rack="row 4, left" 0 -9223372036854775808
host=a,rack="row 4, left" 9223372036854775807 9223372036854775807
END

expect_exit 2 "$PROGRAM" query db
expect_exit 0 "$PROGRAM" write db < extremes
echo 'host=a 1 1.5' | expect_exit 1 "$PROGRAM" write db
printf 'host=a,rack="row 4, left" 0 -92' | expect_exit 1 "$PROGRAM" write db
expect_exit 0 "$PROGRAM" query db 'rack=row 4, left'
diff extremes out
expect_exit 0 "$PROGRAM" seal db
expect_exit 0 "$PROGRAM" query db
diff extremes out
expect_exit 0 "$PROGRAM" summarize db increase --from 0 --by rack
echo 'rack="row 4, left" 0 18446744073709551615' | diff - out

# The same extremes in nanoseconds, which take more than 64 bits.
sed 's/ [^ ]*$/000000&/' extremes | expect_exit 0 "$PROGRAM" write fine --unit ns
expect_exit 0 "$PROGRAM" query fine
diff extremes out
expect_exit 1 "$PROGRAM" write unmade --unit s < extremes
expect_exit 2 "$PROGRAM" write unmade --unit m < extremes
test ! -e unmade

# Output that can't be written is a failing disk.
if [ -w /dev/full ]; then
  for command in query status; do
    expect_exit 3 sh -c '"$0" "$1" db > /dev/full' "$PROGRAM" "$command"
  done
  expect_exit 3 sh -c '"$0" summarize db sum > /dev/full' "$PROGRAM"
fi

expect_exit 2 "$PROGRAM" discard db 2.block
echo junk > db/2.block
expect_exit 3 "$PROGRAM" query db
expect_exit 0 "$PROGRAM" discard db 2.block
echo 'discarded 2.block from=-9223372036854775808 to=9223372036854775807' | diff - out
expect_exit 0 "$PROGRAM" query db
diff /dev/null out

# A folder in a file's place can't be read, so it's kept. On a real disk it has a size, which here
# is less than the log's.
seq 1000 | sed 's/.*/id=& 0 0/' | expect_exit 0 "$PROGRAM" write other
"$PROGRAM" status other > listed
rm other/1.log
mkdir -p other/1.log/inside
expect_exit 3 "$PROGRAM" discard other 1.log
expect_exit 0 "$PROGRAM" status other
diff listed out
