[package]
name = "mapper"
version = "0.1.0"
edition = "2021"

[dependencies]
stet_drainage = { path = "../../dist/rust" }

[profile.test]
opt-level = 2
