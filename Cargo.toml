# stet's build can read only src/ledger.rs and what the next line lists.
# files: src/ledger
[package]
name = "glue"
edition = "2024"
rust-version = "1.89"  # for File::lock

# This lets cargo and your editor find the glue. stet builds each module's file, whichever is named here.
[lib]
path = "src/ledger.rs"

[workspace]

[dependencies]
