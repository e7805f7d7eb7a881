#!/bin/sh
# Releases each of README.md's examples, which takes about a minute each. Run it at the project's top.
exec test/readme.sh release
