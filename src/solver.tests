import random
import ./samples { is_subnormal }

test "the answer satisfies the equations, for any network in any order" (seed: u32) {
  var rng = random.new(seed)
  size = rng.between(1, 25)
  var order: List<Cell> = List.filled_by(size, cell => cell), links = List<Link>()
  rng.shuffle(edit order)
  for first in 0..size {
    for second in 0..first {
      if rng.chance(0.2) {
        links.push(Link { first, second, conductance: 10.0 * rng.float() })
      }
    }
  }

  solver = Solver.new(order, links)
  for _ in 0..2 {
    grounds = List.filled_by(size, _ => 0.1 + rng.float())
    sources = List.filled_by(size, _ => rng.float() - 0.5)
    var x = copy sources
    solver.solve(solver.factor(grounds), edit x)

    var outflows = List.filled_by(size, cell => grounds[cell] * x[cell])
    for link in links {
      outflows[link.first] += link.conductance * (x[link.first] - x[link.second])
      outflows[link.second] += link.conductance * (x[link.second] - x[link.first])
    }

    for cell in 0..size { expect outflows[cell].is_near(sources[cell], 1e-12) }
  }
}

test "grounds that would vanish beside the links still count" {
  solver = Solver.new([0, 1], [Link { first: 0, second: 1, conductance: 1.0 }])
  var values = [6e-30, 0.0]
  solver.solve(solver.factor([1e-30, 2e-30]), edit values)
  expect values.all(x => x.is_near(2.0, 1e-15))
}

// Large grounds are those of a short step, in which a cell barely affects any distant one.
test "however weakly cells affect each other, no share or answer is subnormal" (seed: u32) {
  var rng = random.new(seed)
  size = rng.between(2, 200)
  var order: List<Cell> = List.filled_by(size, cell => cell)
  rng.shuffle(edit order)
  links = List.filled_by(size - 1, cell => Link { first: cell, second: cell + 1, conductance: 1.0 })
  solver = Solver.new(order, links)
  factors = solver.factor(List.filled(size, (10.0).powi(rng.below(20))))
  expect not factors.weights.any(weights => weights.shares.any(is_subnormal))

  var values = List.filled(size, 0.0)
  values[rng.below(size)] = 1.0
  solver.solve(factors, edit values)
  expect not values.any(is_subnormal)
}
