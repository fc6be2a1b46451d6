import ./sketches { Sketch, theory_of }

// Each circle's members, and the results that its chain goes to.
fn circles_of(cites: [List<Size>]) -> List<(List<Size>, List<Size>)> {
  circles = find_circles(theory_of(cites.map(list => Sketch { cites: list })))
  circles.map(circle => (circle.members, circle.chain.map(link => link.to)))
}

test "two ways to the same result aren't a circle" {
  expect circles_of([[1, 2], [3], [3], []]).is_empty()
}

test "a result that cites itself is a circle, and one that only cites a circle isn't in it" {
  expect circles_of([[1], [1, 2], [3], [2]]) == [([1], [1]), ([2, 3], [3, 2])]
}

test "circles that share a result count as one" {
  expect circles_of([[1, 3], [2], [0], [0]]) == [([0, 1, 2, 3], [3, 0])]
}
