// Writes a random scenario, in which offices revise one year's figures amid splits and crashes.
import random
import ./calendar { Span }

pub type OfficeCount = Int where it >= 1

const new_year = 20_454  // 2026-01-01
const year = Span { first: new_year, last: new_year + 364 }
const sources: List<Text> = ["gas", "grid"]

// However long the run is, it has few reports, since an audit reruns each one at every office.
const report_count = 4

type Generator { offices: List<Text>, is_up: List<Bool>, rng: random.Rng }

// Passes each line to `print`.
pub fn generate(office_count: OfficeCount, steps: Size, seed: Int, print: fn(Str)) {
  offices = List.filled_by(office_count, at => "office{at + 1}")
  var generator = Generator {
    offices,
    is_up: List.filled(office_count, true),
    rng: random.new(seed),
  }

  print("offices {offices.join(" ")}")
  print("network loss 25 repeat 10 delay 6")
  for source in sources {
    print("office1: use {source} {year} 1000 estimate")
    print("office1: factor {source} {year} 400 national average")
  }

  print("settle")
  var titles = List<Text>()
  for report in 0..report_count {
    for _ in report..steps by report_count { print(generator.step()) }
    issuer = generator.rng.below(office_count)
    if not generator.is_up[issuer] { print(generator.restart(issuer)) }
    print("{offices[issuer]}: issue report{report + 1} {generator.days(90)}")
    titles.push("{offices[issuer]}/report{report + 1}")
  }

  print("audit")
  print("heal")
  for office in 0..office_count {
    if not generator.is_up[office] { print(generator.restart(office)) }
  }

  print("settle")
  for title in titles { print("office1: explain {title}") }
  print("audit")
}

fn Generator.step(edit self) -> Text {
  office = @rng.below(@offices.size)
  if not @is_up[office] { return @restart(office) }
  name = @offices[office]
  source = sources[@rng.below(sources.size)]

  // There are few factors to choose from, so that concurrent revisions sometimes agree.
  match @rng.below(20) {
    0 => {
      @is_up[office] = false
      "crash {name}"
    }
    1 => @split()
    2 => "heal"
    3..=6 => "wait {@rng.between(1, 5)}"
    7..=9 => "{name}: use {source} {@days(7)} {@rng.between(900, 1100)}"
    else => "{name}: factor {source} {@days(60)} {380 + 20 * @rng.below(3)}"
  }
}

fn Generator.restart(edit self, office: Size) -> Text {
  @is_up[office] = true
  "restart {@offices[office]}"
}

fn Generator.split(edit self) -> Text {
  count = @rng.between(1, max(@offices.size / 2, 1))
  "split {@rng.sample(@offices, count).join(" ")}"
}

fn Generator.days(edit self, at_most: Int) -> Span {
  length = @rng.between(1, at_most)
  first = @rng.between(year.first, year.last - length + 1)
  Span { first, last: first + length - 1 }
}
