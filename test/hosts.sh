#!/bin/sh
# Runs the Rust caller's tests.
set -eu
. test/support/workspace.sh

enter_workspace
cargo test --offline --quiet --release --manifest-path rust/Cargo.toml
