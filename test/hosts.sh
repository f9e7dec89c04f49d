#!/bin/sh
# Builds the crate, and runs the Rust caller's tests. It runs in the package's folder.
set -eu

test_build() {
  stet build --lib rust distances.stet -o dist/rust "$@"
  cargo test --offline --quiet --release --manifest-path hosts/rust/Cargo.toml
}

# A processor that has AVX-512 would never run the code that the others get. The full build comes
# last, so that it's the one that's left in dist/.
test_build --no-avx512
test_build
