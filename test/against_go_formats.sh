#!/bin/sh
# Runs against_go.py with format checks too, side by side with its own run.
exec "$(dirname "$0")/against_go.py" --formats 1
