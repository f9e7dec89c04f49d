# Saves each Rust program of README.md in the given folder. The line above a program names its file,
# as in <!-- use_it.rs -->. A program with no name is an error, so that none goes untested.

/^```$/ { file = "" }
file { print > file }

/^```rust$/ {
  if (above !~ /^<!-- [a-z_]+\.rs -->$/) {
    print FILENAME ":" NR ": the line above this program should name its file" > "/dev/stderr"
    exit 1
  }

  split(above, words, " ")
  file = folder "/" words[2]
}

{ above = $0 }
