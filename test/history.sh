#!/bin/sh
# Work on one day mustn't get slower as the history grows. Each run takes a few seconds at most, and
# would take minutes if every line copied or replayed the history, as restart, rerun, explain,
# restate and audit do.
set -eu
. "$(dirname "$0")/helpers.sh"

cat > history <<END
offices hq north
$(ten_years_of_readings 'meter reading')
hq: factor s1 2026-01-05 4 national average
north: factor s1 2026-01-05 5 supplier
hq: issue first 2026-01-06
settle
hq: restate hq/first second
END

# Plays the history and then a line 30,000 times, which has to print the wanted text each time. An &
# in the line stands for its number.
expect_quick() {
  { cat history; seq 30000 | sed "s|.*|$1|"; } > in
  timeout 60 "$PROGRAM" run in > out || { echo "'$1' failed or was too slow"; exit 1; }
  [ "$(grep -c "$2" out)" = 30000 ] || { echo "'$1' didn't print '$2' each time"; exit 1; }
}

expect_quick 'hq: show 2026-01-05' '^    north#1 says 5: supplier$'
expect_quick 'hq: issue r& 2026-01-05' '^    north#1 says 5: supplier$'
expect_quick 'hq: reports 5' '^  hq/first .*  replaced by hq/second$'
expect_quick 'hq: reports 0' '^  hq/second: incomplete: s20 has use but no factor on 1 day$'
expect_quick 'hq: use s1 2016-01-05 &' 'sets s1 use to .* on 2016-01-05'
expect_quick 'north: factor s1 2017-01-05 &' 'sets s1 factor to .* on 2017-01-05'
dispute='hq: use s1 2016-01-05 1\nnorth: use s1 2016-01-05 2\nwait 1'
expect_quick "$dispute\nhq: use s1 2016-01-05 3\nwait 1" '^  settles: s1 use on 2016-01-05 (1 day)$'
expect_quick 'hq: reword hq#& main meter' ' rewords hq#[0-9]*: main meter$'
expect_quick 'north: reword north#1 page &\nnorth: show 2026-01-05' '^    north#1 says 5: page '
expect_quick 'wait 1' '^waited'

# Nor may the list compare every report with every other.
{ echo 'offices hq'; seq 200000 | sed 's|.*|hq: issue r& 2026-01-05|'; echo 'hq: reports 5'; } > in
timeout 60 "$PROGRAM" run in > out || { echo "a long list failed or was too slow"; exit 1; }
[ "$(grep -c ' unchanged$' out)" = 200000 ] || { echo "a long list left reports out"; exit 1; }
