#!/bin/sh
# Tests the built program's messages and exit codes.
set -eu

# Runs the program, and checks its exit code and that it prints some text.
expect() {
  expected_code=$1 text=$2
  shift 2
  code=0
  "$PROGRAM" "$@" > out 2>&1 || code=$?
  if [ "$code" != "$expected_code" ] || ! grep -qF -- "$text" out; then
    echo "$*: expected exit code $expected_code and '$text', but got $code: $(cat out)"
    exit 1
  fi
}

printf 'protect render name=Render*\nrule rest -> nice 5\n' > good
printf '\nrule rest -> nice 25\n' > bad
expect 0 '2 rules, 1 protected' check good
expect 2 'threadprio: bad:2: expected idle, nice' check bad
expect 2 'no such file or folder' check missing
expect 0 usage --help

# Some editors begin a file with a byte-order mark, and end its lines with CR LF.
printf '\357\273\277' > marked
printf 'rule %s\r\n' 'background name=bg-* -> nice 10' 'loading name=load* -> batch 5' 'mixing name=mix* -> fifo 2' >> marked
expect 0 '3 rules, 0 protected' check marked

printf 'rule all -> idle\n' > idle
expect 1 change plan idle $$ --interval 10ms --window 100ms
expect 0 keep plan /dev/null $$ --interval 10ms --window 100ms
expect 2 'no such process' plan good 2147483647
expect 2 'unknown option --restore' plan good $$ --restore
expect 2 'unknown option --restore' check good --restore
expect 2 'at least 3' plan good $$ --settle-irreversible 2
expect 2 'at least 2' plan good $$ --settle 1
expect 2 'at least 2' watch /dev/null $$ --samples 2 --reversals 1

sleep 60 &
sleeper=$!
trap 'kill $sleeper' EXIT
printf 'rule resting cpu<50 -> batch 19\n' > resting
expect 2 '2 samples are needed' watch idle $sleeper --samples 1
expect 2 '2 samples are needed' watch idle $sleeper --samples 0
expect 2 '7 samples are needed' watch idle $sleeper --interval 1ms --settle 7 --samples 6
expect 2 '5 samples are needed' watch resting $sleeper --samples 4
expect 2 '5 samples are needed' watch resting $sleeper --samples 1
expect 2 '7 samples are needed' watch resting $sleeper --samples 1 --settle 7

# There's still a change to make, so none of those made it.
expect 0 'changed: nice' watch resting $sleeper --samples 5
expect 0 verified watch idle $sleeper --interval 1ms --settle 7 --samples 7

code=0
"$PROGRAM" plan /dev/null $$ --interval 10ms --window 100ms > /dev/full 2> out || code=$?
test $code = 3

code=0
"$PROGRAM" check good > /dev/full 2> out || code=$?
test $code = 3

# Checks that every command refuses a file of one line, for a reason that starts with some text.
refuses() {
  echo "$1" > line
  expect 2 "line:1: $2" check line
  expect 2 "line:1: $2" plan line $sleeper
  expect 2 "line:1: $2" watch line $sleeper --samples 5
}

accepts() {
  echo "$1" > line
  expect 0 '1 rule, 1 protected' check line
}

refuses 'protect a cpu<0' 'no thread can match, since no percentage'
refuses 'protect a cpu>=50 cpu<50' 'no thread can match, since no percentage'
refuses 'protect a role=main role=child' 'no thread can match, since no process'
refuses 'protect a name=Render* name=audio*' \
  'only one name= is allowed: all conditions have to match, and alternatives take a rule each'
accepts 'protect a cpu>=49 cpu<50'

refuses "protect a name='Render*'" "single quotes don't quote"
refuses "role r command='*--gpu*'" "single quotes don't quote"
refuses 'protect a name=Render*->idle' '`->` needs a space'
accepts 'protect a name="Render *"'
accepts 'protect a name="rx->tx"'
accepts "protect a name=\"'x'\""

for line in 'protect a name=Render*#keep' 'protect a name=Worker #1 -> nice -5' 'role r command=*hmd*#note'; do
  refuses "$line" 'that `#` could be text or a comment, so quote the pattern or put spaces around the `#`'
done
accepts 'protect a name="Worker #1" -> nice -5'
accepts 'protect a name=Render* #keep'
accepts 'protect a name=Render* # 1 of 2'
accepts '#1 comes first
protect a name=Render*'

# The reason is the mistake itself, and not the extra word or the long pattern that it leads to.
refuses "role r command='* --gpu*'" "single quotes don't quote"
refuses 'rule a name=Compositor*->nice 5' '`->` needs a space'

# A mistake starts nothing.
echo 'protect a cpu<0' > impossible
expect 2 'no thread can match' run impossible -- touch started
expect 2 'unknown option --samples' run --samples 8 good -- touch started
expect 2 'unknown option --restore' run --restore good -- touch started
expect 2 'at least 2' run --reversals 1 good -- touch started
expect 2 'RULES -- COMMAND' run good touch started
expect 2 'RULES -- COMMAND' run good touch -- started
test ! -e started
expect 2 "can't start no-such-program: no such file" run good -- no-such-program
expect 2 "can't start ./good" run good -- ./good
expect 2 'a command is needed' run good --
expect 2 'a command is needed' run good
