#!/bin/sh
# Runs large scenarios through the built program. A failed audit or rerun exits with 1.
set -eu

"$PROGRAM" generate --offices 8 --steps 10000 --seed 3 > random
"$PROGRAM" run random --seed 3 > out
[ "$(grep -c '^audit passed' out)" = 2 ]

# Ten years of daily readings for 20 sources, priced differently by two offices that are cut off.
awk 'BEGIN {
  print "offices hq north south"
  print "network loss 50 repeat 20 delay 20"
  print "split north / south"
  for (source = 1; source <= 20; source++) {
    for (year = 2017; year <= 2026; year++)
      for (month = 1; month <= 12; month++)
        for (day = 1; day <= 28; day++)
          printf "hq: use s%d %d-%02d-%02d %d\n", source, year, month, day, day
    printf "hq: factor s%d 2017-01-01..2026-12-31 4\n", source
  }
  print "hq: issue decade 2017-01-01..2026-12-31"
  print "heal\nsettle\nsplit north / south"
  for (source = 1; source <= 20; source++) {
    printf "north: factor s%d 2017-01-01..2022-12-31 3\n", source
    printf "south: factor s%d 2021-01-01..2026-12-31 5\n", source
  }
  print "heal\nsettle\nnorth: rerun hq/decade\nsouth: explain hq/decade\naudit"
  print "north: reports 5\nnorth: restate hq/decade again\nsettle\nsouth: rerun north/again"
}' > decade
"$PROGRAM" run decade > out

# A year uses 20 * 12 * (1 + ... + 28) = 97,440. The ten factors add up to 40 when it's issued, and
# then to between 38 and 42, since two of the years are disputed.
grep -q '^  same totals as issued$' out
grep -Eq '^  issued +3,897,600 +3,897,600$' out
grep -Eq '^  today +3,702,720 +4,092,480$' out

# The low total has fallen by exactly 5%. The restatement and its rerun each print the note.
grep -Eq '^  hq/decade .* -194,880 +\+194,880  material$' out
[ "$(grep -Ec '^  s[0-9]+ +factor +-9,744 +\+9,744$' out)" = 40 ]
[ "$(grep -Ec '^  north/again +3,702,720 +4,092,480$' out)" = 2 ]

# Every reading is then reworded, which moves no total, and so is one side of a dispute. Only
# explain has the new wording, and the rerun is the same as before.
{
  cat decade
  seq 67220 | sed 's|.*|hq: reword hq#& meter &|'
  printf 'north: reword north#20 new tariff\ncrash hq\nrestart hq\nsettle\n'
  printf 'south: explain hq/decade\naudit\nsouth: rerun north/again\n'
} | "$PROGRAM" run > reworded
[ "$(grep -c ' rewords ' reworded)" = 67221 ]
[ "$(grep -Ec '^  today +3,702,720 +4,092,480$' reworded)" = 2 ]
[ "$(grep -c '^    north#20 says 3: new tariff$' reworded)" = 1 ]
sed -n '/^south reruns north\/again/,$p' out > rerun
grep -q '^    north#20 says 3$' rerun
tail -n "$(wc -l < rerun)" reworded | cmp - rerun

# The restatement printed that dispute, so its explanation lists the one side, and no reading.
{
  cat decade
  seq 67220 | sed 's|.*|hq: reword hq#& meter &|'
  printf 'north: reword north#20 new tariff\nsettle\nsouth: explain north/again\n'
} | "$PROGRAM" run | sed -n '/^  reworded since:$/,$p' | grep -v '^  missing: ' > block
printf '  reworded since:\n    north#20 says 3: new tariff\n' | cmp - block
