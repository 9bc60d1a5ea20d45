#!/bin/sh
# What a client makes of its name, its folder, its command, its limits and a resized terminal.
set -eu
. "$(dirname "$0")/helpers"

repeat() { for _ in $(seq "$1"); do printf %s "$2"; done; }

# A name is cut to 60 bytes, and never inside a character.
begin_case names 2
start_job --name "$(repeat 70 x)" work plain
start_job --name "x$(repeat 40 é)" work accented
eventually has_started plain
eventually has_started accented
expect tree_has "^#[12] $(repeat 60 x) (pid "
expect tree_has "^#[12] x$(repeat 29 é) (pid "
end_case plain accented

begin_case no_first_line
echo 'touch ran' > plain
chmod +x plain
exits_with 126 slots start ./plain 2> err
expect test "$(cat err)" = "slots: ./plain isn't a program"
expect test ! -e ran
expect has_headline '4 slots: 0 held, 4 free. 0 requests waiting.'
end_case

# --dir comes before SLOTS_DIR, and a command can find the broker from any folder.
begin_case folders
exits_with 125 env -u SLOTS_DIR slots tree 2> err
expect test "$(cat err)" = "slots: name the broker's folder with --dir or SLOTS_DIR"
exits_with 0 env SLOTS_DIR=nowhere slots --dir broker start sh -c 'cd /; slots run printenv SLOTS_DIR' > out
expect test "$(cat out)" = "$(realpath broker)"
end_case

# A real limit on file size isn't replaced by a mark.
begin_case file_size 1
(ulimit -f 100; exits_with 0 slots start sh -c 'ulimit -f; slots run sh -c "ulimit -f"') > out
expect test "$(echo $(cat out))" = '100 100'
end_case

# SIGWINCH isn't passed on, and doesn't disturb a client that's waiting.
begin_case resized 1
start_job sh -c 'trap "touch resized" WINCH; work first'
eventually has_started first
start_job touch ran
eventually is_waiting 1
kill -WINCH $jobs
sleep 1
expect is_waiting 1
expect test ! -e ran
end_case first
expect test -e ran
expect test ! -e resized
