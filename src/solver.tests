import random

test "the answer satisfies the equations, for any network in any order" (seed: u32) {
  var rng = random.new(seed)
  size = rng.between(1, 25)
  var order: List<Cell> = List.filled_by(size, cell => cell), links = List<Link>()
  rng.shuffle(edit order)
  for first in 0..size {
    for second in 0..first {
      if rng.chance(0.2) {
        links.push(Link { first, second, conductance: 10.0 * rng.float() })
      }
    }
  }

  var solver = Solver.new(order, links)
  for _ in 0..2 {
    grounds = List.filled_by(size, _ => 0.1 + rng.float())
    sources = List.filled_by(size, _ => rng.float() - 0.5)
    var x = copy sources
    solver.factor(grounds)
    solver.solve(edit x)

    var outflows = List.filled_by(size, cell => grounds[cell] * x[cell])
    for link in links {
      outflows[link.first] += link.conductance * (x[link.first] - x[link.second])
      outflows[link.second] += link.conductance * (x[link.second] - x[link.first])
    }

    for cell in 0..size { expect outflows[cell].is_near(sources[cell], 1e-12) }
  }
}

test "grounds that would vanish beside the links still count" {
  var solver = Solver.new([0, 1], [Link { first: 0, second: 1, conductance: 1.0 }])
  var values = [6e-30, 0.0]
  solver.factor([1e-30, 2e-30])
  solver.solve(edit values)
  expect values.all(x => x.is_near(2.0, 1e-15))
}
