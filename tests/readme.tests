// Holds README.md to what the other tests check, since callers copy what it shows.
const readme: Str = embed "../README.md"

// An example as a user would write it, who has added the package as fleet/jolts.
fn as_shown(source: Str) -> Text {
  "```stet\n" + source.replace("import jolts", "import fleet/jolts") + "```\n"
}

const vouching: Str = embed "../examples/vouching.stet"
const magnitudes: Str = embed "../examples/magnitudes.stet"

test "README.md shows the examples just as they're tested" {
  expect readme.contains(as_shown(each(vouching, magnitudes)))
}
