#!/bin/sh
# Runs each Rust program of README.md just as it's shown there, and then tries its functions on
# other maps.
set -eu
. test/support/workspace.sh

enter_workspace

# README.md says to run its programs here, where their maps are.
cd rust
for program in ../readme/src/bin/*.rs; do
  cargo run --offline --quiet --release --manifest-path ../readme/Cargo.toml \
    --bin "$(basename "$program" .rs)"
done

cargo test --offline --quiet --release --manifest-path ../readme/Cargo.toml --test '*'
