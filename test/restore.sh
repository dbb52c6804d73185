#!/bin/sh
# Moves a backup into a store's place while apply is held up by its own output.
set -eu

"$PROGRAM" put backup precious 1
awk 'BEGIN { for (i = 0; i < 30000; i++) print "k\tv\ndelete k"; print "checkpoint" }' > changes
"$PROGRAM" apply db changes --fault remove | { read -r _; mv db old; mv backup db; tail -n 1; } > last

[ "$("$PROGRAM" get db precious)" = 1 ]
[ "$(cat last)" = "committed through line 60000" ]
[ "$("$PROGRAM" check old)" = "sound: 0 keys, 1 level, 2 pages (0 free)" ]
