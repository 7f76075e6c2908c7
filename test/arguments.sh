#!/bin/sh
# Gives the built program, PROGRAM, arguments that don't start the game.
set -ex

# Checks that an argument is refused with exit code 2 and this message, and that nothing is drawn.
refuses() {
  code=0
  "$PROGRAM" "$1" >stdout 2>stderr || code=$?
  test "$code" = 2
  test "$(cat stderr)" = "$2"
  test ! -s stdout
}

refuses abc "two-summers: GLOBE has to be an integer (see --help)"
refuses 4294967296 "two-summers: GLOBE must be from 0 to 4294967295 (see --help)"

# There's no terminal here, so a game that tried to start would say so and exit with 1.
"$PROGRAM" --help >stdout 2>stderr
test "$(head -n 1 stdout)" = "usage: two-summers [GLOBE]"
test ! -s stderr
