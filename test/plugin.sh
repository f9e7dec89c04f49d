#!/bin/sh
# Builds a plugin as README.md says, and has an editor unload it.
set -eu
. test/support/workspace.sh

if [ "$(uname)" != Linux ]; then
  echo "README.md's build setting for a plugin is for Linux" > "$SKIP_FILE"
  exit 0
fi

enter_workspace
cd plugin
ulimit -c 0
rustc --edition 2021 editor.rs

# The danger is real, so the cases below don't pass by luck. 139 is a segmentation fault.
cargo build --offline --quiet --target-dir target
status=0
./editor target/debug/libplugin.so one-thread || status=$?
if [ $status != 139 ]; then
  echo "without README.md's setting the editor should crash, but it exited with $status" >&2
  exit 1
fi

cp ../readme/src/bin/plugin_build.rs build.rs
cargo build --offline --quiet --target-dir target
cargo build --offline --quiet --target-dir target --release

for build in debug release; do
  for case in all-threads one-thread reloads; do
    ./editor target/$build/libplugin.so $case
  done
done
