#!/bin/sh
# Fills the largest plans' records. It then fills 32 MB, where the store runs out before src/room.stet
# would refuse a seat, and stops tests that have no long hold. It takes a few minutes. Run it in an
# empty folder, with the built server's path in PROGRAM and a free port in PORT.
set -e
exec "$(dirname "$0")/../test/run.py" --full
