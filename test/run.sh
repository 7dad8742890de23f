#!/bin/sh
# Tests the command line of the built program, $PROGRAM. It runs in an empty folder.
set -eu

printf 'Subject: Hello\n\nHi there.\n' > letter
id=$("$PROGRAM" --spool spool submit --from shop@home.test --to ann@a.test --kind receipt letter)
tail -n +3 "spool/inbox/$id" | cmp - letter

code=0
"$PROGRAM" --spool spool submit --from shop@home.test --to ann --kind receipt letter 2> err || code=$?
test $code = 2
grep -q 'must be an address' err
