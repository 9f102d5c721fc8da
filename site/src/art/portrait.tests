// Each mood is known by what's drawn, and not only by its name.

// How much lower a brow is by her nose than by her temple.
fn frown(expression: Expression) -> Int {
  numbers = numbers_in(expression.brow)
  numbers[1] - numbers[5]
}

// How steeply her upper lip turns down at its corners.
fn droop(expression: Expression) -> Int {
  numbers = numbers_in(expression.mouth)
  numbers[1] - numbers[3]
}

fn numbers_in(path: Str) -> List<Int> {
  spaced = path.replace("-", " -").replace("M", " ").replace("Q", " ").replace("Z", " ")
  spaced.words().list().map(word => word.to_int() else panic("that isn't a number"))
}

fn moods_where(looks_so: fn(Expression) -> Bool) -> List<Mood> {
  Mood.all.filter(mood => looks_so(expression_of(mood)))
}

test "she smiles only when she's radiant, and her mouth droops further with each worse mood" {
  expect moods_where(it => droop(it) < 0) == [:radiant]
  droops = Mood.all.map(mood => droop(expression_of(mood)))
  for i in 1..droops.size { expect droops[i - 1] < droops[i] }
}

test "she frowns when she's miffed, scowls when she's furious, and shuts her eyes to weep" {
  expect moods_where(it => frown(it) > 2) == [:miffed, :furious]
  expect moods_where(it => frown(it) > 10) == [:furious]
  expect moods_where(it => it.lid == 14) == [:inconsolable]
}
