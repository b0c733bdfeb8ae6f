#!/bin/sh
# Runs the built program, $PROGRAM, in an empty folder.
set -e

"$PROGRAM" init matter --prefix ACME
"$PROGRAM" status matter | grep -q 'Nothing has been packed'
