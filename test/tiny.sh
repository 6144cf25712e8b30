#!/bin/sh
# Columns of almost zero must add at most three times as slowly as zeros. A .stet script here would
# run without optimization, so the timing needs a real build.
set -eu

folder=$(mktemp -d)
trap 'rm -rf "$folder"' EXIT

stet build bench/tiny.stet -o "$folder/tiny"
"$folder/tiny"
