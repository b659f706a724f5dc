#!/bin/sh
# Checks README.md's promise: with 128 MB full, the largest tests allowed can be stopped and finished
# in their longest holds. It takes about five minutes. Run it in an empty folder, with the built
# server's path in PROGRAM and a free port in PORT.
set -e
exec "$(dirname "$0")/../test/full_memory.py" --full
