// Finds the temperatures at which a network of conductances is in balance. In each cell,
//
//     ground * x + (the sum over its links of conductance * (x - the neighbor's x)) == source
//
// This is a sparse LDL' factorization, so there's no tolerance and nothing that can fail to
// converge. It eliminates one cell at a time, and shares that cell's links and ground among its
// remaining neighbors (the star-mesh transform). A pivot is then a sum of conductances, where the
// usual formula has a difference. That keeps it accurate when the grounds are tiny beside the
// links, as they are in a long step.
import ./faint
import ./grid { Cell }
import ./network { Link }

// A cell's position in the order of elimination.
type Rank = u32

// A cell as it stands when its turn comes.
type Star {
  cell: Cell,
  links: List<(Rank, F64)> = [],  // the network's own links to later cells
  neighbors: List<Rank> = [],  // those cells, and any that elimination has joined it to, in order
}

// The part of a star that depends on the grounds.
type Weights {
  ground: F64,
  pivot: F64,         // the total of the ground and the neighbors' conductances
  shares: List<F64>,  // each neighbor's conductance, divided by the pivot
}

pub type Solver { stars: List<Star> }
pub type Factors { weights: List<Weights> }  // by rank

pub spec fn Solver.has(self, cell: Cell) -> Bool {
  any star in @stars { star.cell == cell }
}

// `order` has each of the network's cells once. Any order gives the same answer, within rounding.
pub fn Solver.new(order: [Cell], links: [Link]) -> Solver {
  claim every cell: Cell { result.has(cell) == order.has(cell) }

  var ranks = Map<Cell, Rank>()
  for rank, cell in order { ranks[cell] = u32(rank) }

  var stars = order.map(cell => Star { cell })
  for link in links {
    first = ranks.get(link.first) else panic("a linked cell is in the order")
    second = ranks.get(link.second) else panic("a linked cell is in the order")
    stars[min(first, second)].links.push((max(first, second), link.conductance))
  }

  find_neighbors(edit stars)
  Solver { stars }
}

// Eliminating a cell joins all of its neighbors to each other. It's enough to pass them to the
// first of them, which passes them on in its own turn.
fn find_neighbors(edit stars: [Star]) {
  claim every rank, star in stars { star.cell == (old stars)[rank].cell }

  for rank in 0..stars.size {
    var neighbors = stars[rank].neighbors + stars[rank].links.map(link => link.0)
    neighbors.sort()
    neighbors.dedup()
    if neighbors.first() is some(next) { stars[next].neighbors.extend(neighbors[1..]) }
    stars[rank].neighbors = neighbors
  }
}

// About how much memory each result of `factor` takes: a `Weights` for each cell, and its shares.
pub fn Solver.bytes_of_factors(self) -> Size { @stars.sum(star => 40 + 8 * star.neighbors.size) }

// An eliminated cell, and the position in its `neighbors` of the next one to get its share.
type Donor { rank: Rank, position: u32 }

// The grounds are by cell, and have to be positive.
pub fn Solver.factor(self, grounds: [F64]) -> Factors {
  var weights = List<Weights>()
  var donors = List.filled(@stars.size, List<Donor>())
  var conductances = List.filled(@stars.size, 0.0)  // from the present cell to each later one
  for rank, star in @stars {
    var ground = grounds[star.cell]
    for (neighbor, conductance) in star.links { conductances[neighbor] += conductance }
    for donor in replace(edit donors[rank], []) {
      earlier = weights[donor.rank]
      neighbors = @stars[donor.rank].neighbors
      ground += earlier.shares[donor.position] * earlier.ground
      earlier.share_links(neighbors, donor.position, edit conductances)
      position = donor.position + 1
      if neighbors.get(position) is some(next) { donors[next].push(Donor { ..donor, position }) }
    }

    pivot = ground + star.neighbors.sum(neighbor => conductances[neighbor])
    shares = star.neighbors.map(neighbor => faint.to_zero(conductances[neighbor] / pivot))
    weights.push(Weights { ground, pivot, shares })
    for neighbor in star.neighbors { conductances[neighbor] = 0.0 }
    if star.neighbors.first() is some(next) {
      donors[next].push(Donor { rank: u32(rank), position: 0 })
    }
  }

  Factors { weights }
}

// Adds the paths through this cell from the neighbor at `position` to each later neighbor.
fn Weights.share_links(self, neighbors: [Rank], position: Size, edit conductances: [F64]) {
  conductance = @shares[position] * @pivot
  for at in position + 1..neighbors.size {
    conductances[neighbors[at]] += conductance * @shares[at]
  }
}

// Replaces each cell's source with its x, for the grounds that were factored. Cells that aren't in
// the network are left alone.
pub fn Solver.solve(self, factors: Factors, edit values: [F64]) {
  claim every cell in 0..values.size { @has(cell) or identical(values[cell], (old values)[cell]) }

  var by_rank = @stars.map(star => values[star.cell])
  for rank, star in @stars {
    source = faint.to_zero(by_rank[rank])
    shares = factors.weights[rank].shares
    for at, neighbor in star.neighbors { by_rank[neighbor] += shares[at] * source }
  }

  for rank, star in reverse @stars {
    weights = factors.weights[rank]
    var x = by_rank[rank] / weights.pivot
    for at, neighbor in star.neighbors { x += weights.shares[at] * by_rank[neighbor] }
    by_rank[rank] = faint.to_zero(x)
    values[star.cell] = by_rank[rank]
  }
}
