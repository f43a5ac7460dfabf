#!/bin/sh
# Runs the built program, $PROGRAM, on a very long avenue, and on numbers at the ends of their ranges.
set -eu

# Prints an avenue of $1 intersections. Each approach has $2 vehicles in each movement, and $3 lanes
# with a capacity of $4. Blocks are up to $5 long.
avenue() {
  approach="{\"left\": $2, \"through\": $2, \"right\": $2, \"lanes\": $3, \"left_lanes\": $3,
    \"lane_capacity\": $4, \"left_turn\": \"protected\"}"
  rest="\"cross_speed\": 50, \"avenue_width\": 18, \"cross_width\": 12, \"northbound\": $approach,
    \"eastbound\": $approach, \"southbound\": $approach, \"westbound\": $approach"
  echo '{"name": "Long", "units": "metric", "heading": "westbound", "speed": 50, "intersections": ['
  echo "{\"name\": \"Street 1\", $rest}"
  for i in $(seq 2 "$1"); do
    echo ", {\"name\": \"Street $i\", \"distance\": $(($5 - i * 37 % 200)), $rest}"
  done
  echo ']}'
}

# Expects $1 timing sheets in the file out, whose rings each add up to the cycle.
expect_sheets() {
  cycle=$(awk '/^Cycle / { print $2; exit }' out)
  test "$(grep -c '^CONTROLLER' out)" = "$1"
  test "$(grep -cE "^[12] +total +$cycle\$" out)" = $((2 * $1))
}

avenue 500 150 2 1800 400 | "$PROGRAM" - > out
expect_sheets 500
grep -q '^No approach is overloaded' out

# The slowest wave along the longest blocks has the longest driving times.
avenue 500 150 2 1800 100000 | sed 's/"intersections"/"wave_speed": 1, &/' | "$PROGRAM" - > out
expect_sheets 500

# Every eastbound arrow is fixed to lag, and the westbound ones are free.
avenue 500 150 2 1800 400 | sed 's/"eastbound": {/&"arrow": "lagging", /' | "$PROGRAM" - > out
expect_sheets 500
test "$(grep -c 'EB left arrow, lagging' out)" = 500

avenue 5 100000 1 1 100000 | "$PROGRAM" - --max-cycle 600 > out
expect_sheets 5
test "$(grep -cE '^Street . .* lanes +[12]00000 +0 +[12]00000$' out)" = 40

avenue 5 100000 20 100000 100000 | "$PROGRAM" - --min-cycle 600 --max-cycle 600 > out
expect_sheets 5

avenue 5 0 1 1800 201 | "$PROGRAM" - > out
expect_sheets 5
grep -q '^Estimated delay  0.0 ' out

# Prints the field `present`, with a cycle of 600 s and an offset of 0. The avenue's through greens
# are $1 s, and the cross street's take the rest.
present() {
  phases=
  for phase in 1 3 5 7; do
    phases="$phases{\"phase\": $phase, \"green\": 5, \"yellow\": 4, \"red\": 3}, "
  done
  rest='"yellow": 4, "red": 2, "flashing": 17'
  for phase in 2 6; do phases="$phases{\"phase\": $phase, \"green\": $1, $rest}, "; done
  for phase in 4 8; do phases="$phases{\"phase\": $phase, \"green\": $((564 - $1)), $rest}, "; done
  echo "\"present\": {\"offset\": 0, \"phases\": [${phases%, }]},"
}

# The longest cycle and the longest greens give the search around a kept signal the most to try.
avenue 500 150 2 1800 400 | sed "s/\"cross_speed\"/$(present 540) &/" > present.json
sed 's/"Street 250",/& "keep": true,/' present.json | "$PROGRAM" - --max-cycle 600 > out
expect_sheets 500
test "$(grep -c ' (kept)$' out)" = 1
grep -qE '^present +600 ' out

sed 's/"cross_speed"/"keep": true, &/' present.json | "$PROGRAM" - --max-cycle 600 > out
expect_sheets 500
test "$(grep -c ' (kept)$' out)" = 500
