//! A small caller: a database in memory, and reports that a person can read.

mod database;
mod padding;
pub mod report;

pub use database::Database;
