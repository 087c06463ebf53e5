#!/bin/sh
# Runs the built program, $PROGRAM, in an empty folder.
set -e

echo '{"discussion":"d","id":"a","state":"visible","author":"Ann","text":"Hello"}' > in
"$PROGRAM" in out
grep -q '"body": "Hello"' out/discussions.json
"$PROGRAM" --help | grep -q usage
