#!/bin/sh
# Holds the large election with 40,000 voting, and then with enough to test closing's memory limit
# from both sides. The first and the last are also counted with 2,000 paper sheets.
# It takes about twenty minutes, most of it for people to join.
set -e
cd "$(dirname "$0")/.."
stet build
project=$PWD
folder=$(mktemp -d)
trap 'rm -rf "$folder"' EXIT
cd "$folder"
export PROGRAM="$project/tmp/main" PORT="${PORT:-18080}"
if ! "$project/test/large_election.py" --full 2>log; then
  tail -n 40 log
  exit 1
fi

echo "Every ballot was counted as it was cast, and an early close kept to its memory limit."
