#!/bin/sh
# Runs each call on the largest square that it can measure, or for a route on one of half that side.
# That needs 20 GB of memory. Run it in the package's folder, once the crate is built.
set -eu

cargo test --offline --quiet --release --manifest-path hosts/rust/Cargo.toml --test large -- \
  --ignored --test-threads 1
