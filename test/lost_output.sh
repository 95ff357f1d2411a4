#!/bin/sh
# Output that gets lost gives exit code 3.
. "$(dirname "$0")/common.sh"

# An answer that couldn't be written isn't passed off as one.
if [ -w /dev/full ]; then
  expect_exit 3 sh -c '"$0" "$1" --rounds 40 > /dev/full' "$PROGRAM" "$market"
  expect_exit 3 sh -c '"$0" --help > /dev/full' "$PROGRAM"
fi

# Nor is one whose reader has gone. Descriptor 4 is a pipe that nobody has open for reading.
mkfifo pipe
exec 3<> pipe 4> pipe 3<&-
expect_exit 3 sh -c '"$0" "$1" --rounds 40 >&4' "$PROGRAM" "$market"
grep -q '^defrost: the output is incomplete' err
expect_exit 3 sh -c '"$0" "$1" --rounds 0 >&4' "$PROGRAM" "$market"
expect_exit 3 sh -c '"$0" --help >&4' "$PROGRAM"
exec 4>&-
