#!/bin/sh
# Measures the limits in README.md: three years of monthly reports in two factories, two ordinary
# audits of three years, and then three tangled ones. It takes about an hour, so the gate doesn't
# run it.
set -e
cd "$(dirname "$0")/.."
project=$PWD
stet build
folder=$(mktemp -d)
trap 'rm -rf "$folder"' EXIT
export PROGRAM="$project/tmp/main" PORT="${PORT:-8090}"
export URL="http://127.0.0.1:$PORT"

# Each gets a new data folder.
run() { cd "$(mktemp -d "$folder/XXXXXX")" && "$@"; }

run "$project/slow/monthly_reports.py" 5000 40
run "$project/slow/monthly_reports.py" 5000 40 busy
run "$project/slow/ordinary_audit.py" 1200 20
run "$project/slow/ordinary_audit.py" 5000 40
run "$project/slow/tangled_audit.py" 5000 40 12
run "$project/slow/tangled_audit.py" 1200 20 36
run "$project/slow/tangled_audit.py" 5000 120 3
