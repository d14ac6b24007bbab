#!/bin/sh
# Runs test/large_factory.py on a year's audit, which has over 2,000 different questions. It takes
# a few minutes, so the gate doesn't run it.
set -e
cd "$(dirname "$0")/.."
project=$PWD
stet build
folder=$(mktemp -d)
trap 'rm -rf "$folder"' EXIT
cd "$folder"
export PROGRAM="$project/tmp/main" PORT="${PORT:-8090}"
URL="http://127.0.0.1:$PORT" "$project/test/large_factory.py" --questions 2700 --months 12
