fn action(line: Str) -> Action { parse("offices hq north south\n{line}").actions[0] }

// Returns the message for a line that's refused.
fn complaint(line: Str) -> Text {
  _ = action(line) catch mistake { return mistake.message }
  panic("the line was accepted")
}

test "each action is read" {
  expect action("network delay 9 loss 20") == :network(Faults { loss: 20, delay: 9 })
  expect action(each("split hq south / north", "split hq south/north")) == :split([[0, 2], [1]])
  expect action("heal") == :heal and action("\tsettle ") == :settle and action("wait 3") == :wait(3)
  expect action("crash north") == :crash(1) and action("restart south") == :restart(2)
}

test "a revision keeps the rest of its line as its reason" {
  expect action("north: factor gas 1970-01-02..1970-01-04 200 see  invoice #7")
    == :ask(1, :revise(Revision {
      series: Series { source: "gas", quantity: :factor },
      span: Span { first: 1, last: 3 },
      value: 200,
      reason: "see invoice #7",
    }))
}

test "comments, blank lines and a byte-order mark are skipped, and lines are still counted" {
  expect parse("\u{feff}# one\r\n\r\noffices a\r\n  # two\r\n")
    == Scenario { offices: ["a"], actions: [] }
  expect parse("# one\n\noffices a\ncrash b") fails Mistake {
    line_number: 4,
    message: "no office is named b",
  }
}

test "a comment that ends in a lone CR doesn't hide the next revision" {
  expect parse("offices hq\n# corrected\rhq: use gas 2026-01-01 5\n") fails Mistake {
    line_number: 2,
    message: "a line has to end with LF or CR LF",
  }
}

// These are all the line endings that Unicode has.
table Ending          | text: Str  | is_allowed: Bool {
  lf                  | "\n"       | true
  cr_lf               | "\r\n"     | true
  cr                  | "\r"       | false
  vertical_tab        | "\u{b}"    | false
  form_feed           | "\u{c}"    | false
  next_line           | "\u{85}"   | false
  line_separator      | "\u{2028}" | false
  paragraph_separator | "\u{2029}" | false
}

table Line      | text: Str                          | action_count: Size {
  blank         | ""                                 | 0
  comment       | "# note"                           | 0
  other_comment | "\t# \u{5d0}\u{200f} \u{1b}[0m"    | 0
  command       | "heal"                             | 1
  with_reason   | "hq: use gas 2026-01-01 5 invoice" | 1
}

test "every action is read or the scenario is refused, however lines end" (
  lines: List<(Line, Ending)>,
) {
  text = "offices hq\n" + lines.map(((line, ending)) => "{line.text}{ending.text}").join("")
  script = parse(text) catch _ {
    expect lines.any(((_, ending)) => not ending.is_allowed)
    return
  }

  expect script.actions.size == lines.sum(((line, _)) => line.action_count)
}

test "the offices come first, once each" {
  expect parse(each("", "heal", "offices")) fails Mistake {
    line_number: 1,
    message: missing_offices,
  }

  expect parse("offices a b a") fails Mistake { line_number: 1, message: "a is named twice" }
  expect parse("offices a/b") fails Mistake { line_number: 1, .. }
}

test "a pasted no-break space doesn't make a new source" {
  expect complaint("hq: factor gas\u{a0} 2026-01-01 420")
    == "a name can't be empty, or have a space, a slash, a colon or a #"
}

test "a number has to be in its range" {
  value = each("-1", "1.5", "1,000", "9223372036854775808")
  expect complaint("hq: use gas 2026-01-01 {value}")
    == "{value} isn't a whole number from 0 to 9223372036854775807"
  expect complaint("network loss 100") == "loss is a percentage from 0 to 99"
  expect complaint("network repeat 101") == "repeat is a percentage from 0 to 100"
  expect complaint("network delay 0") == "delay is from 1 to 1000 ticks"
}

test "a percentage is a whole number from 0 to 100" {
  for percent in 0..=100 {
    expect action("hq: reports {percent}") == :ask(0, :reports(percent))
  }

  word = each("101", "-1", "+5", "5%", "2.5", "five", "99999999999999999999")
  expect complaint("hq: reports {word}") == "{word} isn't a whole number from 0 to 100"
  expect complaint(each("hq: reports", "hq: reports 5 10")).starts_with("expected")
}

test "an id is an office, a # and a whole number from 1" {
  expect action(each("hq: reword north#10", "hq: reword north#0010"))
    == :ask(0, :reword(NamedId { office: 1, digits: "10" }, ""))
  for id in [
    "hq",
    "1",
    "hq#",
    "hq#00",
    "hq#-1",
    "hq#+1",
    "hq#1,000",
    "hq#1:",
    "hq#1#2",
    "hq#\u{664}",
  ] {
    expect complaint("hq: reword {id} invoice").starts_with("an id is an office")
  }

  expect complaint("hq: reword west#1") == "no office is named west"
  expect complaint("hq: reword #1").starts_with("a name can't be empty")
  expect complaint("hq: reword").starts_with("expected")
}

test "a value that's written in thousands is recorded whole, or else is a mistake" (
  quantity: Quantity,
  value: Amount,
) {
  written = value.with_commas().replace(",", each("", ",", " ", "  ", "\t", "\u{a0}", "\u{202f}"))
  rest = each("", "kg", " invoice", " 2025 audit")
  request = action("hq: {quantity.name} gas 2026-01-01 {written}{rest}") catch _ {
    expect written != "{value}" or rest == "kg"
    return
  }

  expect request is :ask(_, :revise(revision)) and revision.value == value
}

// Each of these can follow a reason's first digits, and none begins with a digit from 0 to 9.
const after_digits: List<Text> = ["", " 4", "kg", ".5", ",000", "\u{e9}", "\u{664}", "x 365 days"]

type Digit = Int where 0 <= it <= 9
type Digits = List<Digit> where it.size <= 6

test "a reason is a mistake exactly when it begins with three digits and no more" (
  quantity: Quantity,
  value: Amount,
  digits: Digits,
) {
  for count in 0..=digits.size {
    for rest in after_digits {
      reason = digits[..count].map(digit => "{digit}").join("") + rest
      line = "hq: {quantity.name} gas 2026-01-01 {value} {reason}"
      rewording = "hq: reword hq#1 {reason}"
      if count == 3 {
        expect complaint(line).starts_with("a reason can't begin with three digits")
        expect complaint(rewording) == complaint(line)
      } else {
        expect action(line) is :ask(_, :revise(revision))
          and revision.value == value
          and revision.reason == reason.trim()
        expect action(rewording) is :ask(_, :reword(_, wording)) and wording == reason.trim()
      }
    }
  }
}

test "other groupings are still read as a value and a reason" {
  expect action("hq: use gas 2026-01-01 12 34 567") is :ask(_, :revise(revision))
    and revision.value == 12
    and revision.reason == "34 567"
}

test "other mistakes are named" {
  expect complaint("hq: use gas 2026-02-01..2026-01-01 5")
    .starts_with("2026-02-01..2026-01-01 isn't a date")
  expect complaint("hq: use gas 2026-01-01 5 \u{1b}[2J") == "the line has a control character"
  expect complaint(each("hq: rerun Q1", "hq: restate Q1 Q2"))
    == "a report is named with its office, as in hq/Q1"
  expect complaint("split hq / hq") == "hq is named twice"
  expect complaint("split hq /") == "a side of the split has no offices"
  expect complaint(each("network loss", "heal now", "hq:", "hq: use gas", "dance"))
    .starts_with("expected")
}

test "any text is read or refused" (text: Text) {
  _ = parse("offices a\n{text}") catch _ {}
}

// Two ways to type what a reader sees as the same.
table Glyph        | usual: Str | other: Str {
  accent           | "\u{e9}"   | "e\u{301}"
  two_accents      | "\u{1ec7}" | "e\u{302}\u{323}"
  parted_accent    | "\u{e9}"   | "e\u{2060}\u{301}"
  hangul           | "\u{d55c}" | "\u{1112}\u{1161}\u{11ab}"
  ohm              | "\u{3a9}"  | "\u{2126}"
  zero_width_space | "a"        | "a\u{200b}"
  soft_hyphen      | "ab"       | "a\u{ad}b"
  byte_order_mark  | "a"        | "\u{feff}a"
  non_joiner       | "\u{645}"  | "\u{645}\u{200c}"
  emoji_style      | "\u{26a1}" | "\u{26a1}\u{fe0f}"
}

// Each @ is a place where a name can be written.
const name_places = """
  offices hq @
  @: use @ 2026-01-01 5
  hq: factor @ 2026-01-01 5
  hq: reword @#1
  hq: issue @ 2026-01-01
  hq: rerun @/@
  hq: explain @/@
  hq: restate @/@ @
  split hq / @
  crash @
  restart @
  """

// Writes `odd` in one of the places, and `usual` in the rest.
fn with_names(usual: Str, odd: Str, place: Int) -> Text {
  var text = ""
  for at, part in name_places.split('@').list() {
    if at > 0 {
      text.add(if at - 1 == place { odd } else { usual })
    }

    text.add(part)
  }

  text
}

test "names that read the same are one name, wherever they're written" (
  first: Glyph,
  rest: List<Glyph>,
) {
  glyphs: List<Glyph> = [first] + rest
  usual = glyphs.map(glyph => glyph.usual).join("")
  other = glyphs.map(glyph => glyph.other).join("")
  for place in 0..name_places.count("@") {
    expect parse(with_names(usual, other, place)) == parse(with_names(usual, usual, place))
  }

  expect parse("offices {usual} {other}") fails Mistake { line_number: 1, .. }
}

test "a name with any kind of space, or with nothing to see, is refused wherever it's written" {
  name = each("a\u{a0}", "\u{2009}a", "a\u{202f}a", "a\u{3000}", "\u{200b}")
  expect parse(with_names("a", name, each(0..name_places.count("@")))) fails Mistake { .. }
}

test "names that read differently stay apart, and a reason is kept as it was typed" {
  names: List<Text> = ["elec", "Elec", "\u{e9}lec", "CO2", "CO\u{2082}"]
  expect parse("offices {names.join(" ")}").offices == names

  reason = "e\u{301}\u{a0}\u{200c}"
  expect action("hq: use gas 2026-01-01 5 {reason}") is :ask(_, :revise(revision))
    and revision.reason == reason
}
