[package]
name = "rhyme_report"
version = "0.1.0"
edition = "2021"

[dependencies]
stet_sound_chains = { path = "../../dist/rust" }
