fn action(line: Str) -> Action { parse("offices hq north south\n{line}").actions[0] }

// Returns the message for a line that's refused.
fn complaint(line: Str) -> Text {
  _ = action(line) catch mistake { return mistake.message }
  panic("the line was accepted")
}

test "each action is read" {
  expect action("network delay 9 loss 20") == :network(Faults { loss: 20, delay: 9 })
  expect action(each("split hq south / north", "split hq south/north")) == :split([[0, 2], [1]])
  expect action("heal") == :heal and action("\tsettle ") == :settle and action("wait 3") == :wait(3)
  expect action("crash north") == :crash(1) and action("restart south") == :restart(2)
}

test "a revision keeps the rest of its line as its reason" {
  expect action("north: factor gas 1970-01-02..1970-01-04 200 see  invoice #7")
    == :ask(1, :revise(Revision {
      series: Series { source: "gas", quantity: :factor },
      span: Span { first: 1, last: 3 },
      value: 200,
      reason: "see invoice #7",
    }))
}

test "comments, blank lines and a byte-order mark are skipped, and lines are still counted" {
  expect parse("\u{feff}# one\r\n\r\noffices a\r\n  # two\r\n")
    == Scenario { offices: ["a"], actions: [] }
  expect parse("# one\n\noffices a\ncrash b") fails Mistake {
    line_number: 4,
    message: "no office is named b",
  }
}

test "the offices come first, once each" {
  expect parse(each("", "heal", "offices")) fails Mistake {
    line_number: 1,
    message: missing_offices,
  }

  expect parse("offices a b a") fails Mistake { line_number: 1, message: "a is named twice" }
  expect parse("offices a/b") fails Mistake { line_number: 1, .. }
}

test "a pasted no-break space doesn't make a new source" {
  expect complaint("hq: factor gas\u{a0} 2026-01-01 420")
    == "a name can't be empty, or have a space, a slash, a colon or a #"
}

test "a number has to be in its range" {
  value = each("-1", "1.5", "1,000", "9223372036854775808")
  expect complaint("hq: use gas 2026-01-01 {value}")
    == "{value} isn't a whole number from 0 to 9223372036854775807"
  expect complaint("network loss 100") == "loss is a percentage from 0 to 99"
  expect complaint("network repeat 101") == "repeat is a percentage from 0 to 100"
  expect complaint("network delay 0") == "delay is from 1 to 1000 ticks"
}

test "other mistakes are named" {
  expect complaint("hq: use gas 2026-02-01..2026-01-01 5")
    .starts_with("2026-02-01..2026-01-01 isn't a date")
  expect complaint("hq: use gas 2026-01-01 5 \u{1b}[2J") == "the line has a control character"
  expect complaint("hq: rerun Q1") == "a report is named with its office, as in hq/Q1"
  expect complaint("split hq / hq") == "hq is named twice"
  expect complaint("split hq /") == "a side of the split has no offices"
  expect complaint(each("network loss", "heal now", "hq:", "hq: use gas", "dance"))
    .starts_with("expected")
}

test "any text is read or refused" (text: Text) {
  _ = parse("offices a\n{text}") catch _ {}
}
