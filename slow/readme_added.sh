#!/bin/sh
# Runs README.md's examples in a new program that adds the package. Run it from the project's top.
# It takes about two minutes the first time.
exec test/readme.sh --add
