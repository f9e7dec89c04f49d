# Saves each Rust program of README.md in the given folder. A section has at most one, and gives it
# its name, so the one under "Use it" is use_it.rs.

/^```$/ { file = "" }
file { print > file }
!file && /^#+ / { name = tolower($0); sub(/^#+ /, "", name); gsub(/[^a-z]+/, "_", name) }
/^```rust$/ { file = folder "/" name ".rs" }
