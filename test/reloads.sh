#!/bin/sh
# Compiles large lists that are easy to judge, in the built program, which checks its own time.
set -e
stet build bench/reloads/main.stet -o tmp/reloads-test
timeout 300 tmp/reloads-test
