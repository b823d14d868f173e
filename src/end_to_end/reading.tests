// Reading a scenario: its names and reasons, and the mistakes that stop it from running.
import server/scenarios
import /src/main { expect_mistake, expect_output }

const three_digits =
  "a reason can't begin with three digits: write the value without spaces, or reword the reason"

test "a correction reaches its source, however the name was typed" with scenarios {
  name = each("e\u{301}lec", "\u{e9}lec\u{200b}")
  script = """
    offices hq
    hq: use \u{e9}lec 2026-01-01 10
    hq: factor \u{e9}lec 2026-01-01 400
    hq: factor {name} 2026-01-01 420
    hq: show 2026-01-01
    """
  expect_output(script, """
    hq#1 sets élec use to 10 on 2026-01-01
    hq#2 sets élec factor to 400 on 2026-01-01
    hq#3 sets élec factor to 420 on 2026-01-01
    hq shows 2026-01-01
      source  days        daily use  factor    low   high
      élec    2026-01-01         10     420  4,200  4,200
      total                                  4,200  4,200
    """)
}

test "a name may be typed in several ways, and an id with leading zeros" with scenarios {
  script = """
    offices hq
    hq: use élec 2026-01-01 10
    hq: factor e\u{301}lec 2026-01-01 400
    hq: factor él\u{200b}ec 2026-01-01 420
    hq: reword hq#003 audited
    hq: reword hq#0018446744073709551617 x
    hq: show 2026-01-01
    crash hq
    hq: reword hq#18446744073709551617 x
    """
  expect_output(script, """
    hq#1 sets élec use to 10 on 2026-01-01
    hq#2 sets élec factor to 400 on 2026-01-01
    hq#3 sets élec factor to 420 on 2026-01-01
    hq#4 rewords hq#3: audited
    refused: hq has written no revision hq#18446744073709551617
    hq shows 2026-01-01
      source  days        daily use  factor    low   high
      élec    2026-01-01         10     420  4,200  4,200
      total                                  4,200  4,200
    hq crashes, and loses 0 unsynced entries
    refused: hq is down
    """)
}

test "the largest values can cover the whole calendar" with scenarios {
  script = """
    offices hq
    hq: use gas 0000-01-01..9999-12-31 9223372036854775807
    hq: factor gas 0000-01-01..9999-12-31 9223372036854775807
    hq: use oil 9999-12-31 1
    hq: show 0000-01-01..9999-12-31
    """
  expect_output(script, """
    hq#1 sets gas use to 9,223,372,036,854,775,807 on 0000-01-01..9999-12-31
    hq#2 sets gas factor to 9,223,372,036,854,775,807 on 0000-01-01..9999-12-31
    hq#3 sets oil use to 1 on 9999-12-31
    hq shows 0000-01-01..9999-12-31
      source  days                                    daily use                     factor                                                          low                                                         high
      gas     0000-01-01..9999-12-31  9,223,372,036,854,775,807  9,223,372,036,854,775,807  310,713,956,000,302,166,786,428,650,913,825,393,374,378,825  310,713,956,000,302,166,786,428,650,913,825,393,374,378,825
      oil     9999-12-31                                      1                       none                                                            0                                                            0  left out
      total                                                                                 310,713,956,000,302,166,786,428,650,913,825,393,374,378,825  310,713,956,000,302,166,786,428,650,913,825,393,374,378,825
      incomplete: oil has use but no factor on 1 day
      missing: oil has no use on 3,652,424 days
    """)
}

test "a reason may have a number in it, or begin with one that isn't three digits" with scenarios {
  script = """
    offices hq north south
    hq: use gas 2026-01-01 10 7 meters
    hq: factor gas 2026-01-01 420 2025 audit
    north: factor gas 2026-01-01 410 30 day average
    south: factor gas 2026-01-01 400 average of 365 days
    wait 5
    hq: show 2026-01-01
    """
  expect_output(script, """
    hq#1 sets gas use to 10 on 2026-01-01
    hq#2 sets gas factor to 420 on 2026-01-01
    north#1 sets gas factor to 410 on 2026-01-01
    south#1 sets gas factor to 400 on 2026-01-01
    waited 5 ticks
    hq shows 2026-01-01
      source  days        daily use      factor    low   high
      gas     2026-01-01         10  400 to 420  4,000  4,200  disputed
      total                                      4,000  4,200
      disputed: gas factor on 2026-01-01 (1 day)
        hq#2 says 420: 2025 audit
        north#1 says 410: 30 day average
        south#1 says 400: average of 365 days
    """)
}

test "a value with a space in it is a mistake, and nothing runs" with scenarios {
  (lines, line_number) = each(
    ("hq: factor gas 2026-01-01 2\nhq: use gas 2026-01-01 12 500\nhq: show 2026-01-01", 3),
    ("hq: use coal 2026-01-01 3\nhq: factor coal 2026-01-01 1 250kg for each tonne", 3),
    ("hq: factor gas 2026-01-01 4200 365 day average", 2),
  )
  expect_mistake("offices hq\n{lines}\n", line_number, three_digits)
}

test "nothing runs if a rewording has a bad id or a bad reason" with scenarios {
  (script, message) = each(
    (
      "offices hq\nhq: use gas 2026-01-01 10\nhq: reword hq#0 main meter\n",
      "an id is an office, a # and a whole number from 1, as in hq#1",
    ),
    ("offices hq\nhq: factor gas 2026-01-01 20\nhq: reword hq#1 365 day average\n", three_digits),
  )
  expect_mistake(script, 3, message)
}

test "a percentage above 100 is a mistake, and nothing runs" with scenarios {
  script = "offices hq\nhq: issue Q1 2026-01-01\nhq: reports 101\n"
  expect_mistake(script, 3, "101 isn't a whole number from 0 to 100")
}

test "a range that runs backward is a mistake, and its line is named" with scenarios {
  script = "# January\noffices hq\n\nhq: use gas 2026-01-01 5\nhq: show 2026-01-31..2026-01-01\n"
  message = "2026-01-31..2026-01-01 isn't a date, or a rising range such as 2026-01-01..2026-03-31"
  expect_mistake(script, 5, message)
}
