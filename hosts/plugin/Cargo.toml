# test/plugin.sh builds a copy of this package, with the build.rs that README.md gives.

[package]
name = "plugin"
version = "0.1.0"
edition = "2021"

[lib]
crate-type = ["cdylib"]

[dependencies]
stet_distances = { path = "../../dist/rust" }
