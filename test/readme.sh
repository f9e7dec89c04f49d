#!/bin/sh
# Runs each Rust program of README.md just as it's shown there, and then tries its functions on
# other maps. It runs in the package's folder.
set -eu

copy=$(mktemp -d)
trap 'rm -rf "$copy"' EXIT
mkdir -p "$copy/hosts/rust/tests"
cp -R hosts/rust/tests/common "$copy/hosts/rust/tests/"
cp -R hosts/readme "$copy/hosts/"
cp README.md "$copy/"
package=$copy/hosts/readme
mkdir -p "$package/src/bin"
cp -R hosts/rust/maps "$package/"
awk -v folder="$package/src/bin" -f test/programs.awk README.md
stet build --lib rust distances.stet -o "$copy/dist/rust"

cd "$package"
for program in src/bin/*.rs; do
  cargo run --offline --quiet --release --bin "$(basename "$program" .rs)"
done

cargo test --offline --quiet --release --test '*'
