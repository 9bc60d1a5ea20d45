#!/bin/sh
# A shell and its terminal control a pausable job just as they do any other.
set -eu
. "$(dirname "$0")/shell_helpers"

cat > bin/batch <<'END_OF_BATCH'
#!/bin/sh
for name in s1 s2 s3 s4 s5; do
  echo $name
  until [ ! -e running ] || [ -e $name.pid ] || [ $name = s5 ]; do sleep 0.05; done
done | xargs -P5 -n1 slots run "$@" work
END_OF_BATCH
chmod +x bin/batch

# If a signal to the group catches a script in vfork, it waits there for a child that has stopped.
is_stopped() { is_suspended $1 || ps -o stat= --ppid "$(cat $1.pid)" | grep -q '^T'; }

leave() {
  note_shell
  exit_shell
  expect_nothing_left
  end_case new
}

expect_ended() {
  for name in s1 s2 s3 s4; do eventually is_gone "$(cat $name.pid)"; done
  eventually has_headline '4 slots: 1 held, 3 free. 0 requests waiting.'
}

begin_paused_job interrupted 'slots start --pausable batch'
ctrl_c
expect_ended
leave

for signal in TERM KILL; do
  begin_paused_job $signal 'slots start --pausable batch &'
  enter "kill -$signal %1"
  expect_ended
  leave
done

begin_paused_job stopped 'slots start --pausable batch'
ctrl_z
for name in s1 s2 s3 s4; do eventually is_stopped $name; done
enter bg
for name in s1 s2 s3; do eventually is_going $name; done
sleep 1
expect_suspended s4
release new
eventually is_going s4
release s1 s2 s3 s4 s5
enter 'wait %1; echo $? > batch.code'
expect_success batch
leave

begin_paused_job hung_up 'slots start --pausable batch &'
close_terminal
expect_ended
expect_nothing_left
end_case new

# Nobody could continue a job that's stopped when its shell goes, so the kernel ends it.
for stop in 'kill -TSTP %1' 'kill -STOP %1' 'kill -TTIN %1'; do
  begin_paused_job "left after $stop" 'slots start --pausable batch &'
  enter "$stop"
  eventually is_stopped s1
  enter disown
  exit_shell
  expect_ended
  expect_nothing_left
  end_case new
done

reader='slots start --pausable sh -c "echo \$\$ > reader.pid; read x; echo \$x > got"'

begin_case reading
open_shell
enter "$reader"'; echo $? > reader.code'
eventually has_started reader
enter hello
expect_success reader
test "$(cat got)" = hello

# In the background, it's stopped until `fg`.
rm got reader.*
enter "$reader &"
eventually test -s reader.pid
eventually is_suspended reader
enter 'fg; echo $? > reader.code'
eventually is_going reader
enter again
expect_success reader
test "$(cat got)" = again

# Once its shell has gone, a read fails, and the job goes on.
enter 'bash --norc'
note_shell
enter 'slots start --pausable sh -c "work late; read x; echo 0 > late.code" & disown'
eventually has_started late
exit_shell
sleep 1
release late
expect_success late
leave
