#!/bin/sh
# Fills the largest plan's record, and then the server's memory, which takes a few minutes. Run it in
# an empty folder, with the built server's path in PROGRAM and a free port in PORT.
set -e
exec "$(dirname "$0")/../test/run.py" --full
