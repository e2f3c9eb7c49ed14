#!/bin/sh
# Runs README.md's examples in a new project. saving.sh and releasing.sh have the other two.
. test/support/user_project.sh

enter_new_project

readme_block dividing > src/main.stet
expect_output "polish: 2
Polish: 1"

readme_block importing > src/main.stet
expect_output "Tea: 7"

readme_block correcting > src/main.stet
expect_output "\"RUST\" isn't a recorded spelling
JavaScript: 2
Rust: 1"

readme_block merging > src/main.stet
expect_output "Sci-Fi: 4"
ban_opt_outs
expect_output "Sci-Fi: 4"
