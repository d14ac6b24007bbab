#!/bin/sh
# Runs slow/ordinary_audit.py on a small factory and a large one. It takes about half an hour, so the
# gate doesn't run it.
set -e
cd "$(dirname "$0")/.."
project=$PWD
stet build
folder=$(mktemp -d)
trap 'rm -rf "$folder"' EXIT
export PROGRAM="$project/tmp/main" PORT="${PORT:-8090}"
export URL="http://127.0.0.1:$PORT"
mkdir "$folder/small" "$folder/large"
cd "$folder/small" && "$project/slow/ordinary_audit.py" 1200 20
cd "$folder/large" && "$project/slow/ordinary_audit.py" 5000 40
