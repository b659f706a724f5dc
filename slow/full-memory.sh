#!/bin/sh
# Stops the largest tests allowed when memory is full, which takes about five minutes. Run it as
# full-record.sh says.
set -e
exec "$(dirname "$0")/../test/full_memory.py" --full
