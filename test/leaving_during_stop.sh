#!/bin/sh
# A job that isn't pausable can be left by its shell while one of its pipelines is being stopped.
set -eu
. "$(dirname "$0")/stop_helpers"

for state in present absent; do
  begin_case $state
  open_shell
  enter 'slots start beside stuck > log 2>&1 & disown'
  leave_during_stop exit_shell $state
  finish_other
  expect_no_result
done

# Here the anchor starts amid the loader's warnings, and below the victim.
begin_case warned
open_shell
enter 'LD_PRELOAD=libmissing.so slots start stuck > log 2>&1 & disown'
leave_during_stop exit_shell present
expect_no_result
