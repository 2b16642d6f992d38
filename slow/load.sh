#!/bin/sh
# Plays the whole load in an optimized build. The checksums cover every answer, and were recorded
# before the package was tuned. Run it from the top of the project.
set -e
work=$(mktemp -d)
trap 'rm -rf "$work"' EXIT
stet build load/main.stet -o "$work/load"
"$work/load" > "$work/printed"
diff - "$work/printed" <<END
gin: 11236 hands, checksum 6b98b9e17fc357ce
two decks: 12593 hands, checksum 08715b62f86bc8a3
five suits: 27292 hands, checksum ec746bcb22d8747e
tiles: 10633 hands, checksum e1b356f129bccec8
END
