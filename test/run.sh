#!/bin/sh
# Runs the built program, $PROGRAM, in an empty folder.
set -e

echo '{"discussion":"d","id":"a","state":"visible","author":"Ann","text":"Hello"}' > in
"$PROGRAM" in | grep -qx 'discussions: 1'
"$PROGRAM" --help | grep -q usage
