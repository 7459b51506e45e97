// Readers copy README's code, so each block of it has to be a program that's built and tested.
const readme: Str = embed "../README.md"
const examples = embed "../examples/"

test "README shows just the programs in examples/, whole" {
  var shown = Set<Text>()
  for rest in readme.split_text("```stet\n")[1..] {
    // Inside the package, it's imported without its scope.
    block = rest.cut_text("```").0.replace("import local/", "import ")
    (name, _) = examples.first_where(((_, code)) => code == block.bytes)
      else panic("README has code that isn't in examples/:\n{block}")
    shown.add(name)
  }

  for (name, _) in examples { expect shown.has(name) == name.ends_with(".stet") }
}
