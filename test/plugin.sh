#!/bin/sh
# Builds a plugin as README.md says, and has an editor unload it. It runs in the package's folder.
set -eu

if [ "$(uname)" != Linux ]; then
  echo "README.md's build setting for a plugin is for Linux" > "$SKIP_FILE"
  exit 0
fi

copy=$(mktemp -d)
trap 'rm -rf "$copy"' EXIT
mkdir "$copy/hosts" "$copy/programs"
cp -R hosts/plugin "$copy/hosts/"
awk -v folder="$copy/programs" -f test/programs.awk README.md
stet build --lib rust distances.stet -o "$copy/dist/rust"

cd "$copy/hosts/plugin"
ulimit -c 0
rustc --edition 2021 editor.rs

# The danger is real, so the cases below don't pass by luck. 139 is a segmentation fault.
cargo build --offline --quiet --target-dir target
status=0
./editor target/debug/libplugin.so one-thread || status=$?
if [ $status != 139 ]; then
  echo "without README.md's setting the editor should crash, but it exited with $status" >&2
  exit 1
fi

cp "$copy/programs/in_a_plugin.rs" build.rs
cargo build --offline --quiet --target-dir target
cargo build --offline --quiet --target-dir target --release

for build in debug release; do
  for case in all-threads one-thread reloads; do
    ./editor target/$build/libplugin.so $case
  done
done
