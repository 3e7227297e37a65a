#!/bin/sh
# A few huge integer entries mustn't change an answer, or slow the other rows.
set -e
folder=$(mktemp -d)
trap 'rm -rf "$folder"' EXIT
stet build checks/supports.stet -o "$folder/answers"
"$folder/answers"
stet build bench/supports.stet -o "$folder/supports"

# More cores would speed up a single product, and not its check for overflow.
STET_CORES=4 "$folder/supports"
