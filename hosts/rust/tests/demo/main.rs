//! The demo's tests. Those of the library as Rust sees it are in ../callbacks.rs and ../size.rs.

mod helpers;

mod accept;
mod command_line;
mod holds;
mod padding;
mod proposals;
mod reports;
mod table;
