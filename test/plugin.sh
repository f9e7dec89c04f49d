#!/bin/sh
# Builds a plugin as README.md says, and has an editor unload it. It runs in the package's folder.
set -eu

if [ "$(uname)" != Linux ]; then
  echo "README.md's build setting for a plugin is for Linux" > "$SKIP_FILE"
  exit 0
fi

copy=$(mktemp -d)
trap 'rm -rf "$copy"' EXIT
mkdir "$copy/hosts" "$copy/programs"
cp -R hosts/plugin "$copy/hosts/"
awk -v folder="$copy/programs" -f test/programs.awk README.md
stet build --lib rust distances.stet -o "$copy/dist/rust"

cd "$copy/hosts/plugin"
ulimit -c 0
rustc --edition 2021 editor.rs
if [ -f ../../programs/in_a_plugin.rs ]; then cp ../../programs/in_a_plugin.rs build.rs; fi
cargo build --offline --quiet --target-dir target
cargo build --offline --quiet --target-dir target --release

for build in debug release; do
  for case in all-threads one-thread reloads; do
    ./editor target/$build/libplugin.so $case
  done
done
