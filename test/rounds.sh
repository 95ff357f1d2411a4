#!/bin/sh
# Compares whole searches with ones that take no shortcuts. The check is built here, since Stet's
# tests and scripts aren't optimized, and would take 25 times as long.
set -eu

stet build "$(dirname "$0")/../checks/rounds.stet" -o "$PWD/rounds"
./rounds
