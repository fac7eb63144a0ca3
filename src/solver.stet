// Finds the temperatures at which a network of conductances is in balance. In each cell,
//
//     ground * x + (the sum over its links of conductance * (x - the neighbor's x)) == source
//
// This is a sparse LDL' factorization, so there's no tolerance and nothing that can fail to
// converge. It eliminates one cell at a time, and shares that cell's links and ground among its
// remaining neighbors (the star-mesh transform). A pivot is then a sum of conductances, where the
// usual formula has a difference. That keeps it accurate when the grounds are tiny beside the
// links, as they are in a long step.
import ./faint
import ./grid { Cell }
import ./network { Link }

// A cell's position in the order of elimination.
type Rank = u32

// A cell as it stands when its turn comes.
type Star {
  cell: Cell,
  links: List<(Rank, F64)> = [],  // the network's own links to later cells
  neighbors: List<Rank> = [],  // those cells, and any that elimination has joined it to, in order
  shares: List<F64> = [],  // each neighbor's conductance, divided by the pivot
  ground: F64 = 0.0,
  pivot: F64 = 0.0,  // the total of the ground and the neighbors' conductances
}

pub type Solver { stars: List<Star> }

pub spec fn Solver.has(self, cell: Cell) -> Bool {
  any star in @stars { star.cell == cell }
}

// `order` has each of the network's cells once. Any order gives the same answer, within rounding.
pub fn Solver.new(order: [Cell], links: [Link]) -> Solver {
  claim every cell: Cell { result.has(cell) == order.has(cell) }

  var ranks = Map<Cell, Rank>()
  for rank, cell in order { ranks[cell] = u32(rank) }

  var stars = order.map(cell => Star { cell })
  for link in links {
    first = ranks.get(link.first) else panic("a linked cell is in the order")
    second = ranks.get(link.second) else panic("a linked cell is in the order")
    stars[min(first, second)].links.push((max(first, second), link.conductance))
  }

  find_neighbors(edit stars)
  Solver { stars }
}

// Eliminating a cell joins all of its neighbors to each other. It's enough to pass them to the
// first of them, which passes them on in its own turn.
fn find_neighbors(edit stars: [Star]) {
  claim every rank, star in stars { star.cell == (old stars)[rank].cell }

  for rank in 0..stars.size {
    var neighbors = stars[rank].neighbors + stars[rank].links.map(link => link.0)
    neighbors.sort()
    neighbors.dedup()
    if neighbors.first() is some(next) { stars[next].neighbors.extend(neighbors[1..]) }
    stars[rank].shares = List.filled(neighbors.size, 0.0)
    stars[rank].neighbors = neighbors
  }
}

// An eliminated cell, and the position in its `neighbors` of the next one to get its share.
type Donor { rank: Rank, position: u32 }

// Prepares to solve with these grounds, which are by cell and have to be positive.
pub fn Solver.factor(edit self, grounds: [F64]) {
  claim @stars.size == old @stars.size
  claim every rank, star in @stars { star.cell == (old @stars)[rank].cell }

  var donors = List.filled(@stars.size, List<Donor>())
  var conductances = List.filled(@stars.size, 0.0)  // from the present cell to each later one
  for rank in 0..@stars.size {
    var ground = grounds[@stars[rank].cell]
    for (neighbor, conductance) in @stars[rank].links { conductances[neighbor] += conductance }
    for donor in replace(edit donors[rank], []) {
      earlier = @stars[donor.rank]
      ground += earlier.shares[donor.position] * earlier.ground
      earlier.share_links(donor.position, edit conductances)
      position = donor.position + 1
      if earlier.neighbors.get(position) is some(next) {
        donors[next].push(Donor { ..donor, position })
      }
    }

    edit star = @stars[rank]
    star.ground = ground
    star.pivot = ground + star.neighbors.sum(neighbor => conductances[neighbor])
    for at in 0..star.neighbors.size {
      conductance = replace(edit conductances[star.neighbors[at]], 0.0)
      star.shares[at] = faint.to_zero(conductance / star.pivot)
    }

    if star.neighbors.first() is some(next) {
      donors[next].push(Donor { rank: u32(rank), position: 0 })
    }
  }
}

// Adds the paths through this cell from the neighbor at `position` to each later neighbor.
fn Star.share_links(self, position: Size, edit conductances: [F64]) {
  conductance = @shares[position] * @pivot
  for at in position + 1..@neighbors.size {
    conductances[@neighbors[at]] += conductance * @shares[at]
  }
}

// Replaces each cell's source with its x, for the grounds that were last factored. Cells that
// aren't in the network are left alone.
pub fn Solver.solve(self, edit values: [F64]) {
  claim every cell in 0..values.size { @has(cell) or identical(values[cell], (old values)[cell]) }

  var by_rank = @stars.map(star => values[star.cell])
  for rank, star in @stars {
    source = faint.to_zero(by_rank[rank])
    for at, neighbor in star.neighbors { by_rank[neighbor] += star.shares[at] * source }
  }

  for rank, star in reverse @stars {
    var x = by_rank[rank] / star.pivot
    for at, neighbor in star.neighbors { x += star.shares[at] * by_rank[neighbor] }
    by_rank[rank] = faint.to_zero(x)
    values[star.cell] = by_rank[rank]
  }
}
