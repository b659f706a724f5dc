#!/bin/sh
# Fills the largest plan's record, which takes about a minute. Run it in an empty folder, with the
# built server's path in PROGRAM and a free port in PORT.
set -e
exec "$(dirname "$0")/../test/run.py" --full
