[package]
name = "inspector"
version = "0.1.0"
edition = "2021"

[dependencies]
stet_odometer = { path = "../../dist/rust" }
