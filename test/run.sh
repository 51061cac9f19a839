#!/bin/sh
# Runs the built program, $PROGRAM, on a real disk. It starts in an empty folder.
set -eu

"$PROGRAM" db init --days 30
"$PROGRAM" db put ann 'Elm Street'
test "$("$PROGRAM" db get ann)" = 'Elm Street'
