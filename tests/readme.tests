// Holds README.md to what the other tests check, since callers copy what it shows.
import jolts { Recorder }
import ./helpers { start }

const readme: Str = embed "../README.md"

// An example as a user would write it, who has added the package as fleet/jolts.
fn as_shown(source: Str) -> Text {
  "```stet\n" + source.replace("import jolts", "import fleet/jolts") + "```\n"
}

const hardest: Str = embed "../examples/hardest.stet"
const vouching: Str = embed "../examples/vouching.stet"
const magnitudes: Str = embed "../examples/magnitudes.stet"

test "README.md shows the examples just as they're tested" {
  expect readme.contains(as_shown(each(hardest, vouching, magnitudes)))
}

test "README.md leads with the example of the main job" {
  expect readme.find_bytes("```") == readme.find_bytes(as_shown(hardest))
}

// The part of README.md from a heading up to the next one.
pub fn section(title: Str) -> Text {
  rest = readme.cut_text("# {title}\n").1 else panic("README.md has no section called {title}")
  rest.cut_text("\n#").0
}

test "a new recorder calls the last day empty and complete, and README.md warns of that" {
  expect Recorder.new(24h).largest(24h, start) == :complete([])

  warning = section(each("jolts", "Surviving a wrong clock"))
  expect warning.contains("lives only in memory")
  expect warning.contains("says nothing of the time before it was made")
}

test "README.md opens by saying that the defaults depend on the road" {
  expect section("jolts").contains("depends on the road")
}
