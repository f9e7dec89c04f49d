# test/readme.sh builds a copy of this package, with README.md's programs in src/bin.

[package]
name = "readme"
version = "0.1.0"
edition = "2021"

[dependencies]
stet_distances = { path = "../../dist/rust" }
