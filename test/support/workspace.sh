# The setup that every script shares. They source this from the package's folder.

# Copies hosts/ and README.md to a temporary folder, builds the crate there with any flags that are
# given, saves README.md's programs in hosts/readme/src/bin, and moves to the copy of hosts/.
#
# So the scripts can run side by side, and none touches a release in the package's own dist/rust.
enter_workspace() {
  workspace=$(mktemp -d)
  trap 'rm -rf "$workspace"' EXIT
  tar -cf - --exclude target hosts README.md | tar -xf - -C "$workspace"
  stet build --lib rust distances.stet -o "$workspace/dist/rust" "$@"

  programs=$workspace/hosts/readme/src/bin
  mkdir -p "$programs"
  awk -v folder="$programs" -f test/support/programs.awk README.md
  cd "$workspace/hosts"
}
