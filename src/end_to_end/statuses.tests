// The statuses in the list of reports.
import server/scenarios
import /src/main { expect_output }

test "reports says which totals have moved, and which by at least the percentage" with scenarios {
  script = """
    offices hq north
    hq: reports 5
    hq: use gas 2026-01-01..2026-01-06 1
    hq: factor gas 2026-01-01..2026-01-06 1000
    wait 5
    north: issue Down 2026-01-03
    hq: issue Up 2026-01-01
    hq: issue Near 2026-01-02
    hq: issue High 2026-01-04
    hq: issue Even 2026-01-05..2026-01-06
    hq: issue Empty 2026-01-07
    hq: factor gas 2026-01-01 1050
    hq: factor gas 2026-01-02 1049
    hq: factor gas 2026-01-03 950
    hq: factor gas 2026-01-04 1000
    north: factor gas 2026-01-04 1100
    hq: factor gas 2026-01-05 1200
    hq: factor gas 2026-01-06 800
    hq: use oil 2026-01-07 1
    hq: factor oil 2026-01-07 1
    wait 5
    north: reports 5
    hq: reports 0
    hq: reports 100
    """
  expect_output(script, """
    hq checks reports at 5%
      no reports
    hq#1 sets gas use to 1 on 2026-01-01..2026-01-06
    hq#2 sets gas factor to 1,000 on 2026-01-01..2026-01-06
    waited 5 ticks
    north#1 issues north/Down for 2026-01-03, knowing up to hq#2
      source  days        daily use  factor    low   high
      gas     2026-01-03          1   1,000  1,000  1,000
      total                                  1,000  1,000
    hq#3 issues hq/Up for 2026-01-01, knowing up to hq#2
      source  days        daily use  factor    low   high
      gas     2026-01-01          1   1,000  1,000  1,000
      total                                  1,000  1,000
    hq#4 issues hq/Near for 2026-01-02, knowing up to hq#3
      source  days        daily use  factor    low   high
      gas     2026-01-02          1   1,000  1,000  1,000
      total                                  1,000  1,000
    hq#5 issues hq/High for 2026-01-04, knowing up to hq#4
      source  days        daily use  factor    low   high
      gas     2026-01-04          1   1,000  1,000  1,000
      total                                  1,000  1,000
    hq#6 issues hq/Even for 2026-01-05..2026-01-06, knowing up to hq#5
      source  days                    daily use  factor    low   high
      gas     2026-01-05..2026-01-06          1   1,000  2,000  2,000
      total                                              2,000  2,000
    hq#7 issues hq/Empty for 2026-01-07, knowing up to hq#6
      source  days  daily use  factor  low  high
      total                              0     0
    hq#8 sets gas factor to 1,050 on 2026-01-01
    hq#9 sets gas factor to 1,049 on 2026-01-02
    hq#10 sets gas factor to 950 on 2026-01-03
    hq#11 sets gas factor to 1,000 on 2026-01-04
    north#2 sets gas factor to 1,100 on 2026-01-04
    hq#12 sets gas factor to 1,200 on 2026-01-05
    hq#13 sets gas factor to 800 on 2026-01-06
    hq#14 sets oil use to 1 on 2026-01-07
    hq#15 sets oil factor to 1 on 2026-01-07
    waited 5 ticks
    north checks reports at 5%
      report      days                      low   high  low change  high change  status
      hq/Up       2026-01-01              1,000  1,000         +50          +50  material
      hq/Near     2026-01-02              1,000  1,000         +49          +49  changed
      hq/High     2026-01-04              1,000  1,000           0         +100  material
      hq/Even     2026-01-05..2026-01-06  2,000  2,000           0            0  unchanged
      hq/Empty    2026-01-07                  0      0          +1           +1  material
      north/Down  2026-01-03              1,000  1,000         -50          -50  material
    hq checks reports at 0%
      report      days                      low   high  low change  high change  status
      hq/Up       2026-01-01              1,000  1,000         +50          +50  material
      hq/Near     2026-01-02              1,000  1,000         +49          +49  material
      hq/High     2026-01-04              1,000  1,000           0         +100  material
      hq/Even     2026-01-05..2026-01-06  2,000  2,000           0            0  unchanged
      hq/Empty    2026-01-07                  0      0          +1           +1  material
      north/Down  2026-01-03              1,000  1,000         -50          -50  material
    hq checks reports at 100%
      report      days                      low   high  low change  high change  status
      hq/Up       2026-01-01              1,000  1,000         +50          +50  changed
      hq/Near     2026-01-02              1,000  1,000         +49          +49  changed
      hq/High     2026-01-04              1,000  1,000           0         +100  changed
      hq/Even     2026-01-05..2026-01-06  2,000  2,000           0            0  unchanged
      hq/Empty    2026-01-07                  0      0          +1           +1  material
      north/Down  2026-01-03              1,000  1,000         -50          -50  changed
    """)
}

test "huge totals are compared exactly, and a restatement survives a crash" with scenarios {
  script = """
    offices hq north
    hq: use gas 2026-01-01 9223372036854775807
    hq: factor gas 2026-01-01 20
    hq: issue Big 2026-01-01
    north: restate hq/Big Early
    hq: restate hq/Nothing Big
    hq: restate hq/Big Big
    hq: factor gas 2026-01-01 21
    hq: reports 5
    hq: use gas 2026-01-01 9223372036854775806
    hq: reports 5
    hq: restate hq/Big Big2
    crash hq
    hq: restate hq/Nothing X
    hq: reports 5
    restart hq
    hq: restate hq/Big Big2
    hq: rerun hq/Big2
    hq: reports 5
    """
  expect_output(script, """
    hq#1 sets gas use to 9,223,372,036,854,775,807 on 2026-01-01
    hq#2 sets gas factor to 20 on 2026-01-01
    hq#3 issues hq/Big for 2026-01-01, knowing up to hq#2
      source  days                        daily use  factor                          low                         high
      gas     2026-01-01  9,223,372,036,854,775,807      20  184,467,440,737,095,516,140  184,467,440,737,095,516,140
      total                                                  184,467,440,737,095,516,140  184,467,440,737,095,516,140
    refused: north has no report hq/Big
    refused: hq has no report hq/Nothing
    refused: hq has already issued a report named Big
    hq#4 sets gas factor to 21 on 2026-01-01
    hq checks reports at 5%
      report  days                                low                         high                  low change                 high change  status
      hq/Big  2026-01-01  184,467,440,737,095,516,140  184,467,440,737,095,516,140  +9,223,372,036,854,775,807  +9,223,372,036,854,775,807  material
    hq#5 sets gas use to 9,223,372,036,854,775,806 on 2026-01-01
    hq checks reports at 5%
      report  days                                low                         high                  low change                 high change  status
      hq/Big  2026-01-01  184,467,440,737,095,516,140  184,467,440,737,095,516,140  +9,223,372,036,854,775,786  +9,223,372,036,854,775,786  changed
    hq#6 issues hq/Big2 for 2026-01-01, knowing up to hq#5
      source  days                        daily use  factor                          low                         high
      gas     2026-01-01  9,223,372,036,854,775,806      21  193,690,812,773,950,291,926  193,690,812,773,950,291,926
      total                                                  193,690,812,773,950,291,926  193,690,812,773,950,291,926
      replaces hq/Big
      source   cause                           low                         high
      hq/Big           184,467,440,737,095,516,140  184,467,440,737,095,516,140
      gas      use                             -20                          -20
      gas      factor   +9,223,372,036,854,775,806   +9,223,372,036,854,775,806
      hq/Big2          193,690,812,773,950,291,926  193,690,812,773,950,291,926
    hq crashes, and loses 0 unsynced entries
    refused: hq is down
    refused: hq is down
    hq restarts with 6 entries
    refused: hq/Big has been replaced by hq/Big2
    hq reruns hq/Big2 for 2026-01-01, knowing up to hq#5
      source  days                        daily use  factor                          low                         high
      gas     2026-01-01  9,223,372,036,854,775,806      21  193,690,812,773,950,291,926  193,690,812,773,950,291,926
      total                                                  193,690,812,773,950,291,926  193,690,812,773,950,291,926
      replaces hq/Big
      source   cause                           low                         high
      hq/Big           184,467,440,737,095,516,140  184,467,440,737,095,516,140
      gas      use                             -20                          -20
      gas      factor   +9,223,372,036,854,775,806   +9,223,372,036,854,775,806
      hq/Big2          193,690,812,773,950,291,926  193,690,812,773,950,291,926
      same totals as issued
    hq checks reports at 5%
      report   days                                low                         high                  low change                 high change  status
      hq/Big   2026-01-01  184,467,440,737,095,516,140  184,467,440,737,095,516,140  +9,223,372,036,854,775,786  +9,223,372,036,854,775,786  replaced by hq/Big2
      hq/Big2  2026-01-01  193,690,812,773,950,291,926  193,690,812,773,950,291,926                           0                           0  unchanged
    """)
}
