#!/bin/sh
# Checks that README.md's example runs as it's shown there, with the built program, $PROGRAM.
set -eu
. "$(dirname "$0")/common.sh"

project=$(dirname "$0")/..
ln -s "$project/demo" demo

# The example is the page's only fenced block: a command, and then its output.
sed -n '/^```console$/,/^```$/p' "$project/README.md" | grep -v '^```' > example
arguments=$(sed -n '1s|^\$ out/pairs \(.*\) 2> /dev/null$|\1|p' example)
expect_exit 1 $arguments
tail -n +2 example | diff - out
