// Reads a scenario, which names the offices and then has one action on each line.
import unicode
import ./calendar { Span }
import ./entries { Quantity, Reason, ReportName, Revision, Series }
import ./knowledge { EntryId, Office }
import ./listing { Percent }
import ./network { Delay, Faults, LossPercent, RepeatPercent }
import ./timeline { Amount }

pub data Scenario { offices: List<Text>, actions: List<Action> }

pub type Action =
  | network(Faults)
  | split(groups: List<List<Office>>)
  | heal
  | wait(ticks: Size)
  | settle
  | audit
  | crash(Office)
  | restart(Office)
  | ask(Office, Request)

// What someone at an office can ask of its node.
pub type Request =
  | revise(Revision)
  | reword(NamedId, Reason)
  | show(period: Span)
  | issue(name: Text, period: Span)
  | rerun(ReportName)
  | explain(ReportName)
  | restate(ReportName, name: Text)
  | reports(Percent)

// An id as a scenario names it, whose number may be of any size. It has no leading zeros.
pub data NamedId { office: Office, digits: Text }

// Returns none if the number is too large for any entry to have.
pub fn NamedId.entry_id(self) -> EntryId? {
  EntryId { office: @office, number: try @digits.to_int() }
}

pub data Mistake { line_number: Int, message: Text }

data BadLine { message: Text }

pub fn parse(text: Str) -> Scenario {
  var offices = List<Text>(), actions = List<Action>()
  lines = text.trim_prefix("\u{feff}").lines()
  for index, line in lines {
    {
      if line.is_blank() or is_comment(line.trim()) { continue }
      words = words_of(line)
      if offices.is_empty() {
        offices = parse_offices(words)
      } else {
        actions.push(parse_action(words, offices))
      }
    } catch e {
      fail Mistake { line_number: index + 1, message: e.message }
    }
  }

  if offices.is_empty() { fail Mistake { line_number: 1, message: missing_offices } }
  Scenario { offices, actions }
}

const missing_offices = "a scenario has to begin with: offices NAME..."

// An editor may show what follows another kind of line ending as a line of its own, so that mustn't
// be skipped with the comment.
fn is_comment(line: Str) -> Bool {
  if not line.starts_with("#") { return false }
  if line.chars.any(c => c is '\r' | '\u{b}' | '\u{c}' | '\u{85}' | '\u{2028}' | '\u{2029}') {
    fail BadLine { message: "a line has to end with LF or CR LF" }
  }

  true
}

// Names and reasons are printed later, so they mustn't be able to control a terminal.
fn words_of(line: Str) -> List<Str> {
  for c in line.chars {
    if c != '\t' and c.is_unsafe_to_print() {
      fail BadLine { message: "the line has a control character" }
    }
  }

  line.words().list()
}

fn parse_offices(words: [Str]) -> List<Text> {
  ["offices", _, ..] = words else fail BadLine { message: missing_offices }
  var offices = List<Text>()
  for word in words[1..] {
    name = parse_name(word)
    if offices.has(name) { fail named_twice(name) }
    offices.push(name)
  }

  offices
}

fn parse_action(words: [Str], offices: [Text]) -> Action {
  if words.first()?.strip_suffix(":") is some(name) {
    return :ask(parse_office(name, offices), parse_request(words[1..], offices))
  }

  match words {
    ["network", ..] => :network(parse_faults(words[1..]))
    ["split", _, ..] => :split(parse_groups(words[1..], offices))
    ["heal"] => :heal
    ["wait", ticks] =>
      :wait(Size.of(parse_number(ticks)) else fail BadLine { message: "that's too many ticks" })
    ["settle"] => :settle
    ["audit"] => :audit
    ["crash", name] => :crash(parse_office(name, offices))
    ["restart", name] => :restart(parse_office(name, offices))
    else => fail BadLine {
      message: "expected network, split GROUPS, heal, wait TICKS, settle, audit, "
        + "crash OFFICE, restart OFFICE or OFFICE: REQUEST",
    }
  }
}

fn parse_request(words: [Str], offices: [Text]) -> Request {
  match words {
    [word, source, days, value, ..] if Quantity.from_name(word) is some(quantity) => :revise(
      Revision {
        series: Series { source: parse_name(source), quantity },
        span: parse_days(days),
        value: parse_number(value),
        reason: parse_reason(words[4..]),
      }
    )
    ["reword", id, ..] => :reword(parse_id(id, offices), parse_reason(words[2..]))
    ["show", days] => :show(parse_days(days))
    ["issue", name, days] => :issue(parse_name(name), parse_days(days))
    ["rerun", report] => :rerun(parse_report_name(report, offices))
    ["explain", report] => :explain(parse_report_name(report, offices))
    ["restate", report, name] => :restate(parse_report_name(report, offices), parse_name(name))
    ["reports", percent] => :reports(parse_percent(percent))
    else => fail BadLine {
      message: "expected use SOURCE DAYS VALUE, factor SOURCE DAYS VALUE, reword ID, "
        + "show DAYS, issue NAME DAYS, rerun OFFICE/NAME, explain OFFICE/NAME, "
        + "restate OFFICE/NAME NAME or reports PERCENT",
    }
  }
}

// A fault that isn't named is turned off.
fn parse_faults(words: [Str]) -> Faults {
  var faults = Faults {}
  for setting in words.chunks(2) {
    match setting {
      ["loss", n] => faults.loss = LossPercent.of(parse_number(n))
        else fail BadLine { message: "loss is a percentage from 0 to 99" }
      ["repeat", n] => faults.repeat = RepeatPercent.of(parse_number(n))
        else fail BadLine { message: "repeat is a percentage from 0 to 100" }
      ["delay", n] => faults.delay = Delay.of(parse_number(n))
        else fail BadLine { message: "delay is from 1 to 1000 ticks" }
      else => fail BadLine { message: "expected loss PERCENT, repeat PERCENT or delay TICKS" }
    }
  }

  faults
}

fn parse_groups(words: [Str], offices: [Text]) -> List<List<Office>> {
  var groups = List<List<Office>>(), named = Set<Office>()
  for part in words.join(" ").split('/') {
    if part.is_blank() {
      fail BadLine { message: "a side of the split has no offices" }
    }

    var group = List<Office>()
    for name in part.words() {
      office = parse_office(name, offices)
      if not named.add(office) { fail named_twice(name) }
      group.push(office)
    }

    groups.push(group)
  }

  groups
}

fn named_twice(name: Str) -> BadLine { BadLine { message: "{name} is named twice" } }

fn parse_office(word: Str, offices: [Text]) -> Office {
  name = parse_name(word)
  offices.find(name) else fail BadLine { message: "no office is named {name}" }
}

fn parse_report_name(word: Str, offices: [Text]) -> ReportName {
  (issuer, some(name)) = word.cut('/')
    else fail BadLine { message: "a report is named with its office, as in hq/Q1" }
  ReportName { issuer: parse_office(issuer, offices), name: parse_name(name) }
}

fn parse_id(word: Str, offices: [Text]) -> NamedId {
  if word.cut('#') is (name, some(number)) and number.bytes.all(byte => byte.is_digit()) {
    digits = number[number.skip(0, "0")..]
    if not digits.is_empty() {
      return NamedId { office: parse_office(name, offices), digits }
    }
  }

  fail BadLine { message: "an id is an office, a # and a whole number from 1, as in hq#1" }
}

// Names are compared as text, so each gets one spelling: with no invisible characters, and with its
// accents in one form.
fn parse_name(word: Str) -> Text {
  var visible = ""
  for c in word.chars {
    if not unicode.is_default_ignorable(c) { visible.push_char(c) }
  }

  name = unicode.nfc(visible)
  if name.is_empty() or name.chars.any(c => c.is_space() or c is '/' | ':' | '#') {
    fail BadLine { message: "a name can't be empty, or have a space, a slash, a colon or a #" }
  }

  name
}

fn parse_days(word: Str) -> Span {
  Span.parse(word) else fail BadLine {
    message: "{word} isn't a date, or a rising range such as 2026-01-01..2026-03-31",
  }
}

fn parse_number(word: Str) -> Amount {
  if word.parse_digits(10) is some(number) and Amount.of(number) is some(amount) { return amount }
  fail BadLine { message: "{word} isn't a whole number from 0 to {Int.max_value()}" }
}

fn parse_percent(word: Str) -> Percent {
  if word.parse_digits(10) is some(number) and Percent.of(number) is some(percent) {
    return percent
  }

  fail BadLine { message: "{word} isn't a whole number from 0 to 100" }
}

fn parse_reason(words: [Str]) -> Reason {
  Reason.of(words.join(" ")) else fail BadLine {
    message: "a reason can't begin with three digits: "
      + "write the value without spaces, or reword the reason",
  }
}
