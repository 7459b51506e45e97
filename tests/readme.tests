// Readers copy README's code, so each block of it has to be a program that's built and tested.
const readme: Str = embed "../README.md"
const examples = embed "../examples/"

test "README has just the programs in examples/, each shown whole or linked" {
  var named = Set<Text>()
  for rest in readme.split_text("```stet\n")[1..] {
    // Inside the package, it's imported without its scope.
    block = rest.cut_text("```").0.replace("import local/", "import ")
    (name, _) = examples.first_where(((_, code)) => code == block.bytes)
      else panic("README has code that isn't in examples/:\n{block}")
    named.add(name)
  }

  for rest in readme.split_text("](examples/")[1..] { named.add(rest.cut(')').0) }

  programs = examples.map(((name, _)) => "{name}").filter(name => name.ends_with(".stet"))
  expect named == Set.of(programs)
}
