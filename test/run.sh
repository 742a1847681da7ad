#!/bin/sh
# Tests the output and exit codes of the built command. It starts in the project's folder.
set -eu

work=$(mktemp -d)
trap 'rm -rf "$work"' EXIT

PROGRAM=$work/care-fee
stet build src/care-fee/main.stet -o "$PROGRAM"
cd "$work"

# Runs a command, saves what it prints in the files out and err, and checks its exit code.
expect_exit() {
  expected_code=$1
  shift
  code=0
  "$@" > out 2> err || code=$?
  if [ "$code" != "$expected_code" ]; then
    echo "$*: expected exit code $expected_code, but got $code: $(cat err)"
    exit 1
  fi
}

expect_text() {
  grep -q -- "$2" "$1" || { echo "expected '$2' in $1, but got: $(cat "$1")"; exit 1; }
}

# Every price is the largest amount that can be entered.
most=999999999999999
cat > largest.json <<END
{
  "period": {"month": "9999-12"},
  "resident": {"income": $most, "rent": $most},
  "rates": {
    "meals_price": $most, "care_price": $most, "care_ceiling": $most,
    "personal_allowance": 1, "partner_allowance": $most
  }
}
END
expect_exit 0 "$PROGRAM" largest.json
expect_text out '^Amount due  *999 999 999 999 998 kr$'

# The largest food allowance, for all but a day of the month. 30/31 of it is protected.
sed -e 's/"9999-12"/&, "days_away": 30/' \
  -e "s/\"personal_allowance\": 1/&, \"food_allowance\": $most/" largest.json > away.json
expect_exit 0 "$PROGRAM" away.json
expect_text out '^A further 967 741 935 483 870 kr is protected'
expect_text out '^Amount due  *32 258 064 516 128 kr$'

# The largest invoice fee. It's waived beside the largest rent, and due in full by itself.
sed "s/\"personal_allowance\": 1/\"personal_allowance\": 0, \"invoice_fee\": $most/" largest.json \
  > paper.json
expect_exit 0 "$PROGRAM" paper.json
expect_text out '^  Invoice fee, beyond your means  *-999 999 999 999 999 kr$'
sed -e 's/"9999-12"/&, "days_away": 31/' -e "s/\"rent\": $most/\"rent\": 0/" paper.json > fee.json
expect_exit 0 "$PROGRAM" fee.json
expect_text out '^Amount due  *999 999 999 999 999 kr$'

# The most that can be lacking: no income, and all seven protected amounts at their largest.
cat > short.json <<END
{
  "period": {"month": "9999-12", "moved_out": "0000-01-01", "room_cleared": "9999-12-31"},
  "resident": {"income": 0, "rent": $most, "former_home_cost": $most, "extra_costs": $most},
  "partner": {
    "relation": "married", "income": 0,
    "lives": {"at_home": {"housing_cost": $most, "extra_costs": $most}}
  },
  "rates": {
    "meals_price": $most, "care_price": $most, "care_ceiling": $most,
    "personal_allowance": $most, "partner_allowance": $most, "food_allowance": $most
  }
}
END
expect_exit 0 "$PROGRAM" short.json
expect_text out '^Days of rent after moving out: 31\. '
expect_text out ' is 6 999 999 999 999 993 kr too little '

# An absence for nearly every day of 300 years, latest first, with the longest wait. The months are
# cut at 28 days, so every run is short, and all of its days are waiting days.
{
  echo '{"period": {"month": "9999-12", "moved_in": "0000-01-01", "absences": ['
  awk 'BEGIN {
    for (year = 9999; year >= 9700; year--) for (month = 12; month >= 1; month--)
      for (day = 28; day >= 1; day--) {
        date = sprintf("%04d-%02d-%02d", year, month, day)
        printf "{\"from\": \"%s\", \"to\": \"%s\", \"reason\": \"other\"},\n", date, date
      }
  }'
  echo '{"from": "9999-12-31", "reason": "hospital"}]},'
  sed -e 1,2d -e 's/"personal_allowance": 1/&, "waiting_days": 365/' largest.json
} > absences.json
expect_exit 0 "$PROGRAM" absences.json
expect_text out ', with 29 of 31 days away$'
expect_text out '^Days charged: 31 for rent, 30 for meals and care\.$'
expect_text out '^Waiting days among them: 28\.$'

echo '{}' > empty.json
expect_exit 1 "$PROGRAM" empty.json
expect_text err 'is needed'

expect_exit 2 "$PROGRAM" missing
expect_text err 'no such file or folder'

expect_exit 0 "$PROGRAM" --help
expect_text out usage

# Descriptor 3 becomes a pipe whose reader has gone, as after `| head`.
mkfifo pipe
true < pipe &
exec 3> pipe
wait

to_closed_pipe() { "$@" >&3; }
to_full_disk() { "$@" > /dev/full; }

for arguments in 'largest.json' '--json largest.json' '--help'; do
  expect_exit 3 to_closed_pipe "$PROGRAM" $arguments
  expect_text err '^care-fee: output was lost'

  # Not every system has this device.
  if [ -c /dev/full ]; then
    expect_exit 3 to_full_disk "$PROGRAM" $arguments
    expect_text err '^care-fee: output was lost: .* the disk is full$'
  fi
done
