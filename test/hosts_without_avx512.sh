#!/bin/sh
# Runs the same tests as hosts.sh, on the code that a processor with AVX-512 would never run.
set -eu
. test/support/workspace.sh

enter_workspace --no-avx512
cargo test --offline --quiet --release --manifest-path rust/Cargo.toml
