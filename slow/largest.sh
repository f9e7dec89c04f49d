#!/bin/sh
# Runs each call on the largest square that it can measure, or for a route on one of half that side.
# That needs 20 GB of memory. Run it in the package's folder.
set -eu
. test/support/workspace.sh

enter_workspace
cargo test --offline --quiet --release --manifest-path rust/Cargo.toml --test large -- \
  --ignored --test-threads 1
