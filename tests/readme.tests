// Holds README.md to what the other tests check, since callers copy what it shows.
import bytes
import jolts { Recorder }
import ./helpers { start }

const readme: Str = embed "../README.md"

// An example as a user would write it, who has added the package as fleet/jolts.
fn as_shown(source: Str) -> Text {
  "```stet\n" + source.replace("import jolts", "import fleet/jolts") + "```\n"
}

const vouching: Str = embed "../examples/vouching.stet"
const magnitudes: Str = embed "../examples/magnitudes.stet"

test "README.md shows the examples just as they're tested" {
  expect readme.contains(as_shown(each(vouching, magnitudes)))
}

// The part of README.md from a heading up to the next one.
fn section(title: Str) -> Text {
  rest = readme.cut_text("# {title}\n").1 else panic("README.md has no section called {title}")
  rest.cut_text("\n#").0
}

test "a new recorder calls the last day empty and complete, and README.md warns of that" {
  expect Recorder.new(24h).largest(24h, start) == :complete([])

  warning = section(each("jolts", "Surviving a wrong clock"))
  expect warning.contains("lives only in memory")
  expect warning.contains("says nothing of the time before it was made")
}

test "README.md opens by saying that the defaults depend on the road" {
  expect section("jolts").contains("depends on the road")
}

// README.md's rule for the most that a recorder takes.
const bytes_a_unit = 20
const bytes_more = 3000

fn promised_bytes(capacity: Int) -> Int { bytes_a_unit * capacity + bytes_more }

fn bytes_taken(recorder: Recorder) -> Int {
  bytes.memory_size(recorder) else panic("can't be measured")
}

test "README.md gives the rule for memory that's tested here" {
  rule = "{bytes_a_unit} bytes for each unit of `capacity`, plus {bytes_more.with_commas()} bytes"
  expect section("Memory and speed").contains(rule)
}

test "no capacity up to 5,000 takes more memory than README.md says" {
  for capacity in 1..=5000 {
    expect bytes_taken(Recorder.new(24h, top: 1, capacity: capacity)) <= promised_bytes(capacity)
  }
}

type Count = Int where 0 <= it <= 100_000

test "no settings take more memory than README.md says" (
  more_top: Count,
  spare: Count,
  has_limits: Bool,
  floor: i32?,
) {
  top = 1 + more_top
  limit = if has_limits { some(1s) } else { none }
  recorder = Recorder.new(24h, top, top + spare, max_gap: limit, settle: limit, floor: floor)
  expect bytes_taken(recorder) <= promised_bytes(top + spare)
}
