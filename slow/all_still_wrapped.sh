#!/bin/sh
# The full studio, with 39,000 trimmed pieces left wrapped tight. It takes about two minutes.
# Run it in an empty folder, with the built program's path in PROGRAM and a free port in PORT.
FORGETFUL=39 exec python3 "$(dirname "$0")/../test/full_studio.py"
