#!/bin/sh
# Checks that nothing allocates after startup, on real threads. See probes/heap.stet.
set -eu

folder=$(mktemp -d)
trap 'rm -rf "$folder"' EXIT
stet build probes/heap.stet --debug heap -o "$folder/probe"
cd "$folder"
./probe
