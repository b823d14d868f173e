#!/bin/sh
# Runs large scenarios through the built program. A failed audit or rerun exits with 1.
set -eu
. "$(dirname "$0")/helpers.sh"

"$PROGRAM" generate --offices 8 --steps 10000 --seed 3 > random
"$PROGRAM" run random --seed 3 > out
[ "$(grep -c '^audit passed' out)" = 2 ]

# Ten years of daily readings for 20 sources, priced differently by two offices that are cut off.
cat > decade <<END
offices hq north south
network loss 50 repeat 20 delay 20
split north / south
$(ten_years_of_readings '')
$(seq 20 | sed 's|.*|hq: factor s& 2017-01-01..2026-12-31 4|')
hq: issue decade 2017-01-01..2026-12-31
heal
settle
split north / south
$(seq 20 | sed 's|.*|north: factor s& 2017-01-01..2022-12-31 3|')
$(seq 20 | sed 's|.*|south: factor s& 2021-01-01..2026-12-31 5|')
heal
settle
north: rerun hq/decade
south: explain hq/decade
audit
north: reports 5
north: restate hq/decade again
settle
south: rerun north/again
END
"$PROGRAM" run decade > out

# A year uses 20 * 12 * (1 + ... + 28) = 97,440. The ten factors add up to 40 when it's issued, and
# then to between 38 and 42, since two of the years are disputed.
grep -q '^  same totals as issued$' out
grep -Eq '^  issued +3,897,600 +3,897,600$' out
grep -Eq '^  today +3,702,720 +4,092,480$' out

# The low total has fallen by exactly 5%. The restatement and its rerun each print the note.
grep -Eq '^  hq/decade .* -194,880 +\+194,880  material$' out
[ "$(grep -Ec '^  s[0-9]+ +factor +-9,744 +\+9,744$' out)" = 40 ]
[ "$(grep -Ec '^  north/again +3,702,720 +4,092,480$' out)" = 2 ]

# Every reading is then reworded, which moves no total, and so is one side of a dispute. Only
# explain has the new wording, and the rerun is the same as before.
{
  cat decade
  seq 67220 | sed 's|.*|hq: reword hq#& meter &|'
  echo 'north: reword north#20 new tariff'
} > reworded_decade
{
  cat reworded_decade
  printf 'crash hq\nrestart hq\nsettle\n'
  printf 'south: explain hq/decade\naudit\nsouth: rerun north/again\n'
} | "$PROGRAM" run > reworded
[ "$(grep -c ' rewords ' reworded)" = 67221 ]
[ "$(grep -Ec '^  today +3,702,720 +4,092,480$' reworded)" = 2 ]
[ "$(grep -c '^    north#20 says 3: new tariff$' reworded)" = 1 ]
sed -n '/^south reruns north\/again/,$p' out > rerun
grep -q '^    north#20 says 3$' rerun
tail -n "$(wc -l < rerun)" reworded | cmp - rerun

# The restatement printed that dispute, so its explanation lists the one side, and no reading.
{
  cat reworded_decade
  printf 'settle\nsouth: explain north/again\n'
} | "$PROGRAM" run | sed -n '/^  reworded since:$/,$p' | grep -v '^  missing: ' > block
printf '  reworded since:\n    north#20 says 3: new tariff\n' | cmp - block
