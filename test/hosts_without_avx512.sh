#!/bin/sh
# Runs the same tests as hosts.sh, on the code that a processor with AVX-512 would never run. The
# two scripts may run side by side, so this one has its own copy of the crate and the caller.
set -eu

copy=$(mktemp -d)
trap 'rm -rf "$copy"' EXIT
mkdir -p "$copy/hosts/rust"
for part in Cargo.lock Cargo.toml maps src tests; do
  cp -R "hosts/rust/$part" "$copy/hosts/rust/"
done

stet build --lib rust distances.stet -o "$copy/dist/rust" --no-avx512
cargo test --offline --quiet --release --manifest-path "$copy/hosts/rust/Cargo.toml"
