# What the scripts share. It has no #! line, so it isn't run as a test itself.

demo=$(dirname "$0")/../demo

# set_policy [FIELD=NUMBER]...
# Writes household.json, which is the demo's household with these fields set in its policy.
set_policy() {
  cp "$demo/household.json" household.json
  for setting in "$@"; do
    name=${setting%%=*}
    number=${setting#*=}
    if grep -q "\"$name\":" household.json; then
      sed "s/\"$name\": [0-9]*/\"$name\": $number/" household.json > edited.json
    else
      sed "s/\"policy\": {/& \"$name\": $number,/" household.json > edited.json
    fi
    mv edited.json household.json
  done
}

# expect_exit CODE COMMAND...
# Runs the command, and leaves what it printed in the files out and err.
expect_exit() {
  expected_code=$1
  shift
  code=0
  "$@" > out 2> err || code=$?
  if [ "$code" != "$expected_code" ]; then
    echo "$*: expected exit code $expected_code, but got $code: $(cat err)"
    exit 1
  fi
}

# Runs household.json through the events on standard input. Each is followed by the outcome that's
# expected of it, indented.
check() {
  cat > exchanges
  grep -v '^ ' exchanges | expect_exit 0 "$PROGRAM" household.json
  sed -n 's/^  //p' exchanges | diff - out
}
