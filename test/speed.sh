#!/bin/bash
# Expects the built program, $PROGRAM, to take about as long whatever the pattern of traffic. It
# compares processor times, so that the machine's speed and load don't count.
set -eu

# Prints an approach with $1 protected left turns an hour.
approach() {
  echo "{\"left\": $1, \"through\": 700, \"lanes\": 2, \"left_lanes\": $(($1 > 60 ? 2 : 1)),
    \"left_turn\": \"protected\"}"
}

# Prints an intersection named $1, with $2 eastbound and $3 westbound left turns, and the fields $4.
site() {
  echo "{\"name\": \"$1\", ${4-} \"cross_speed\": 25, \"avenue_width\": 48, \"cross_width\": 30,
    \"eastbound\": $(approach "$2"), \"westbound\": $(approach "$3"),
    \"northbound\": {\"through\": 100, \"lanes\": 1}}"
}

avenue() {
  echo '{"name": "Pine Avenue", "units": "us", "heading": "eastbound", "speed": 35,'
  echo "\"intersections\": [$1]}"
}

# Prints Pine Avenue, with $1 left turns each way at its ramps.
pine() {
  avenue "$(site 'Mill Street' 60 60), $(site 'West Ramps' "$1" 60 '"distance": 800,'),
    $(site 'East Ramps' 60 "$1" '"distance": 1500,'), $(site 'Orchard Road' 60 60 '"distance": 700,')"
}

# Prints the milliseconds that the file $1 takes, with cycles from $2 to 600 s.
cost() {
  local TIMEFORMAT=%3U
  { time "$PROGRAM" "$1" --min-cycle "$2" --max-cycle 600 > out; } 2> seconds
  grep -q '^CONTROLLER' out || return 1
  echo $((10#$(tr -cd 0-9 < seconds)))
}

code=0

# Expects the file $1 to take at most twice $2 milliseconds, with cycles from $3 to 600 s.
expect_quick() {
  taken=$(cost "$1" "$3")
  if test "$taken" -gt $((2 * $2)); then
    echo "$1 took $taken ms, against $2 ms with light counts"
    code=1
  fi
}

pine 60 > light.json
pine 1000 > pine.json
light=$(cost light.json 1)
expect_quick pine.json "$light" 1

exit $code
