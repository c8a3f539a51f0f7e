[package]
name = "gene_switch"
version = "0.1.0"
edition = "2021"

[dependencies]
stet_kinetics = { path = "../../dist/rust" }
