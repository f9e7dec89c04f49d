[package]
name = "levels"
version = "0.1.0"
edition = "2021"

[dependencies]
stet_distances = { path = "../../dist/rust" }
