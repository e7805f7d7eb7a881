#!/bin/sh
# Releases each example in README.md and EXAMPLES.md, which takes about a minute each.
# Run it at the project's top.
exec test/readme.sh release
