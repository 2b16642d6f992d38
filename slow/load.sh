#!/bin/sh
# Plays the whole load in an optimized build. The checksums cover every answer. They are those from
# before the package was tuned, with the groups joined by tests/models/join_model.tests. Run it from
# the top of the project.
set -e
work=$(mktemp -d)
trap 'rm -rf "$work"' EXIT
stet build load/main.stet -o "$work/load"
"$work/load" > "$work/printed"
diff - "$work/printed" <<END
gin: 11236 hands, checksum 2cbcd8fbccd3138e
two decks: 12593 hands, checksum fc466363b6fe32f3
five suits: 27292 hands, checksum 30653b56cd3e43db
tiles: 10633 hands, checksum e1b356f129bccec8
END
