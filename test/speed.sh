#!/bin/bash
# Expects the built program, $PROGRAM, to take about as long whatever the pattern of traffic. It
# compares processor times, so that the machine's speed doesn't count.
set -eu

# Prints an approach with $1 protected left turns an hour.
approach() {
  echo "{\"left\": $1, \"through\": 700, \"lanes\": 2, \"left_lanes\": $(($1 > 60 ? 2 : 1)),
    \"left_turn\": \"protected\"}"
}

# Prints an intersection named $1, with $2 eastbound and $3 westbound left turns, and the fields $4.
site() {
  echo "{\"name\": \"$1\", ${4-} \"cross_speed\": 25, \"avenue_width\": 48, \"cross_width\": 30,
    \"eastbound\": $(approach "$2"), \"westbound\": $(approach "$3"),
    \"northbound\": {\"through\": 100, \"lanes\": 1}}"
}

avenue() {
  echo '{"name": "Pine Avenue", "units": "us", "heading": "eastbound", "speed": 35,'
  echo "\"intersections\": [$1]}"
}

# Prints Pine Avenue, with $1 left turns each way at its ramps.
pine() {
  avenue "$(site 'Mill Street' 60 60), $(site 'West Ramps' "$1" 60 '"distance": 800,'),
    $(site 'East Ramps' 60 "$1" '"distance": 1500,'), $(site 'Orchard Road' 60 60 '"distance": 700,')"
}

# A controller that's kept with a cycle of 600 s, nearly all of it the avenue's green.
kept='"keep": true, "present": {"offset": 0, "phases": [
  {"phase": 1, "green": 5, "yellow": 4, "red": 3}, {"phase": 5, "green": 5, "yellow": 4, "red": 3},
  {"phase": 2, "green": 540, "yellow": 4, "red": 2, "flashing": 17},
  {"phase": 6, "green": 540, "yellow": 4, "red": 2, "flashing": 17},
  {"phase": 4, "green": 36, "yellow": 4, "red": 2, "flashing": 17},
  {"phase": 8, "green": 36, "yellow": 4, "red": 2, "flashing": 17}]},'

# Prints an avenue with a signal for each letter of $1. At e, w and b, $2 left turns are made
# eastbound, westbound or both ways. At k the controller is kept, and at any other letter it's free.
# Blocks are $3 ft long.
pattern() {
  local sites= fields= i
  for ((i = 0; i < ${#1}; i++)); do
    case ${1:i:1} in
      e) sites+=$(site "S$i" "$2" 60 "$fields") ;;
      w) sites+=$(site "S$i" 60 "$2" "$fields") ;;
      b) sites+=$(site "S$i" "$2" "$2" "$fields") ;;
      k) sites+=$(site "S$i" 60 60 "$fields $kept") ;;
      *) sites+=$(site "S$i" 60 60 "$fields") ;;
    esac
    sites+=,
    fields="\"distance\": $3,"
  done
  avenue "${sites%,}"
}

# Prints the milliseconds that the file $1 takes, with cycles from $2 to 600 s.
cost() {
  local TIMEFORMAT=%3U
  { time "$PROGRAM" "$1" --min-cycle "$2" --max-cycle 600 > "$1.out"; } 2> "$1.time"
  grep -q '^CONTROLLER' "$1.out"
  echo $((10#$(tr -cd 0-9 < "$1.time")))
}

code=0

# Expects the file $1 to take at most twice as long as light.json, with cycles from $2 to 600 s.
# A busy machine can double either time, so they run together, and get up to five tries.
expect_quick() {
  for _ in 1 2 3 4 5; do
    cost light.json "$2" > light.ms &
    cost "$1" "$2" > heavy.ms
    wait $!
    if test "$(cat heavy.ms)" -le $((2 * $(cat light.ms))); then return; fi
  done
  echo "$1 took $(cat heavy.ms) ms, against $(cat light.ms) ms with light counts"
  code=1
}

pine 60 > light.json
pine 1000 > pine.json
expect_quick pine.json 1

# The longest cycles cost the most, so a few of them are enough.
pattern oooooooooo 60 1000 > light.json
for signals in oewooooooo woooooooeo ewewewewew ooeooooooo oobooewooo; do
  for count in 500 1000 2500; do
    pattern $signals $count 1000 > $signals-$count.json
    expect_quick $signals-$count.json 580
  done
done

# These blocks take a whole cycle to drive, so that the kept signals leave the bands plenty of room.
signals=kew$(printf 'k%.0s' $(seq 497))
pattern "$signals" 60 30800 > light.json
pattern "$signals" 1000 30800 > kept.json
expect_quick kept.json 600

exit $code
