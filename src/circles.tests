import server/scenarios { CommandResult }
import ./commands { expect_run, joined }
import ./sketches { Sketch, theory_of }

// Each circle's members, and the results that its chain goes to.
fn circles_of(cites: [List<Size>]) -> List<(List<Size>, List<Size>)> {
  circles = find_circles(theory_of(cites.map(list => Sketch { cites: list })))
  circles.map(circle => (circle.members, circle.chain.map(link => link.to)))
}

test "two ways to the same result aren't a circle" {
  expect circles_of([[1, 2], [3], [3], []]).is_empty()
}

test "a result that cites itself is a circle, and one that only cites a circle isn't in it" {
  expect circles_of([[1], [1, 2], [3], [2]]) == [([1], [1]), ([2, 3], [3, 2])]
}

test "circles that share a result count as one" {
  expect circles_of([[1, 3], [2], [0], [0]]) == [([0, 1, 2, 3], [3, 0])]
}

test "a circle with a gap in it is listed as both, through the lemma that leads there"
    with scenarios {
  notes = [
    `@theorem{t} T.`,
    `@proof By @cite{m}. @qed`,
    `@lemma{m} M.`,
    `@proof By @cite{p}. @qed`,
    `@lemma{p} P.`,
    `@proof By @cite{q}. @qed`,
    `@lemma{q} Q.`,
    `@proof By @cite{p}. @gap{the base} @qed`,
    `@known{k: Folklore} K.`,
  ]
  report = [
    "theorem t (notes.md:1): incomplete",
    "  > T.",
    "  gap in q (notes.md:8), through m: the base",
    "  circular argument around p, through m",
    "",
    "Circular arguments",
    "  around p, with q",
    "    notes.md:6: p cites q",
    "    notes.md:8: q cites p",
    "",
    "Unfinished lemmas, by how many results depend on them",
    "  theorems  lemmas  unfinished lemma  stated at   why",
    "         1       2  p                 notes.md:5  circular",
    "         1       2  q                 notes.md:7  1 gap, circular",
    "",
    "1 theorem: 0 complete, 0 conditional, 1 incomplete",
  ]
  expect_run("--check", notes, CommandResult { exit_code: 1, stdout: joined(report) })
}
