[package]
name = "threshold"
version = "0.1.0"
edition = "2021"

[dependencies]
stet_kolam = { path = "../../dist/rust" }
