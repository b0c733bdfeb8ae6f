#!/bin/sh
# Runs the built program, $PROGRAM, on the demo batch, with no portal to reach.
set -e

"$PROGRAM" init matter --prefix ACME
"$PROGRAM" status matter | grep -q 'Nothing has been packed'

"$PROGRAM" pack matter "$(dirname "$0")/../demo/batch" --limit 800
code=0
PORTAL_URL=$URL PORTAL_TOKEN=demo "$PROGRAM" deliver matter || code=$?
test "$code" = 1
test "$("$PROGRAM" status matter | grep -c ' packed$')" = 2
