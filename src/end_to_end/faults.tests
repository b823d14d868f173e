// Splits, crashes and the other actions of the simulation.
import server/scenarios
import /src/main { expect_output }

test "each action says what it did, and a refusal doesn't end the run" with scenarios {
  script = """
    offices hq north south
    split south
    hq: use gas 2026-01-01..2026-01-31 1000
    settle
    wait 20
    crash north
    north: factor gas 2026-01-05 200
    restart north
    restart north
    north: factor gas 2026-01-05 200
    heal
    network loss 20 delay 3
    audit
    """
  expect_output(script, """
    split: hq north / south
    hq#1 sets gas use to 1,000 on 2026-01-01..2026-01-31
    settled in 1 tick: 3 sent, 0 lost, 0 repeated, 1 blocked
    waited 20 ticks
    north crashes, and loses 0 unsynced entries
    refused: north is down
    north restarts with 1 entry
    refused: north is already up
    north#1 sets gas factor to 200 on 2026-01-05
    healed
    network: 20% lost, 0% repeated, delays of up to 3 ticks
    audit passed, over 2 entries
    """)
}

test "each fault can be given again, and a refused revision takes no number" with scenarios {
  script = """
    offices hq north south west
    network loss 99 repeat 100 delay 1000
    network repeat 5
    split north south / west
    split west
    heal
    restart north
    crash north
    crash north
    north: use gas 2026-01-01..2026-01-31 150
    restart north
    north: use gas 2026-01-01..2026-01-31 140
    wait 1
    west: show 2026-01-01..2026-01-31
    audit
    """
  expect_output(script, """
    network: 99% lost, 100% repeated, delays of up to 1,000 ticks
    network: 0% lost, 5% repeated, delays of up to 1 tick
    split: hq / north south / west
    split: hq north south / west
    healed
    refused: north is already up
    north crashes, and loses 0 unsynced entries
    refused: north is down
    refused: north is down
    north restarts with 0 entries
    north#1 sets gas use to 140 on 2026-01-01..2026-01-31
    waited 1 tick
    west shows 2026-01-01..2026-01-31
      source  days                    daily use  factor  low  high
      gas     2026-01-01..2026-01-31        140    none    0     0  left out
      total                                                0     0
      incomplete: gas has use but no factor on 31 days
    audit passed, over 1 entry
    """)
}

test "a crash doesn't take back what an office has shown" with scenarios {
  script = """
    offices hq north
    hq: use gas 2026-01-01..2026-01-31 100
    hq: factor gas 2026-01-01..2026-01-31 400
    wait 3
    north: factor gas 2026-01-01..2026-01-31 420
    wait 3
    hq: show 2026-01-01..2026-01-31
    crash hq
    restart hq
    hq: issue Jan 2026-01-01..2026-01-31
    audit
    """
  expect_output(script, """
    hq#1 sets gas use to 100 on 2026-01-01..2026-01-31
    hq#2 sets gas factor to 400 on 2026-01-01..2026-01-31
    waited 3 ticks
    north#1 sets gas factor to 420 on 2026-01-01..2026-01-31
    waited 3 ticks
    hq shows 2026-01-01..2026-01-31
      source  days                    daily use  factor        low       high
      gas     2026-01-01..2026-01-31        100     420  1,302,000  1,302,000
      total                                              1,302,000  1,302,000
    hq crashes, and loses 0 unsynced entries
    hq restarts with 3 entries
    hq#3 issues hq/Jan for 2026-01-01..2026-01-31, knowing up to hq#2, north#1
      source  days                    daily use  factor        low       high
      gas     2026-01-01..2026-01-31        100     420  1,302,000  1,302,000
      total                                              1,302,000  1,302,000
    audit passed, over 4 entries
    """)
}

test "an office syncs even for a request that it refuses" with scenarios {
  script = """
    offices hq north
    north: use gas 2026-01-01 1
    north: use gas 2026-01-02 2
    north: use gas 2026-01-03 3
    north: use gas 2026-01-04 4
    north: use gas 2026-01-05 5
    north: use gas 2026-01-06 6
    wait 5
    hq: rerun north/Jan
    crash hq
    restart hq
    audit
    """
  expect_output(script, """
    north#1 sets gas use to 1 on 2026-01-01
    north#2 sets gas use to 2 on 2026-01-02
    north#3 sets gas use to 3 on 2026-01-03
    north#4 sets gas use to 4 on 2026-01-04
    north#5 sets gas use to 5 on 2026-01-05
    north#6 sets gas use to 6 on 2026-01-06
    waited 5 ticks
    refused: hq has no report north/Jan
    hq crashes, and loses 0 unsynced entries
    hq restarts with 6 entries
    audit passed, over 6 entries
    """)
}
