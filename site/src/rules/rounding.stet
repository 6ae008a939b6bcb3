// Shares out the odd cents fairly. If each cost were rounded by itself, one team could get the odd
// cent of every one: three costs of $100, each split three ways, would come to $100.02 and twice
// $99.99. So cents are passed between teams until no team's total can be brought nearer.
import big { Integer }
import graph
import ./split { Split, total_of }

// The splits all have the same whole, and a part for each of the teams. Afterward, each team's
// total is less than a cent from exact. Each pass lowers the sum of the squared errors, so the loop
// ends.
pub fn even_out(edit splits: List<Split>, teams: Size) {
  claim have_same_shares(splits, old splits)

  while next_chain(splits, teams) is some(chain) {
    for link in 1..chain.size {
      (from, to) = (chain[link - 1], chain[link])
      at = splits.find_where(it => it.excess(from).sign() > 0 and it.excess(to).sign() < 0)
        else panic("each link of a chain has a cent to move")
      splits[at].move_cent(from, to)
    }
  }
}

// Gives one split's odd cents to the parts that are nearest to earning them.
pub fn to_nearest(split: Split) -> Split {
  claim result.has_same_shares(split)

  var alone: List<Split> = [split]
  even_out(edit alone, split.parts.size)
  alone[0]
}

pub spec fn have_same_shares(after: [Split], before: [Split]) -> Bool {
  after.size == before.size and every at in 0..after.size { after[at].has_same_shares(before[at]) }
}

// Finds a chain of teams that can each pass a cent to the next, where the first team's error is
// over a cent more than the last's. The totals of the teams in between don't change.
fn next_chain(splits: [Split], teams: Size) -> List<Int>? {
  cent = (try splits.first()).whole
  excesses = splits.map(split => List.filled_by(teams, team => split.excess(team)))
  errors = List.filled_by(teams, team => total_of(excesses.map(row => row[team])))
  passes = graph.Graph.filled_by(teams, (edit edges, from) => {
    for to in 0..teams {
      if excesses.any(row => row[from].sign() > 0 and row[to].sign() < 0) { edges.add(to) }
    }
  })

  for from in 0..teams {
    bar = errors[from].sub(cent)
    chain = passes.shortest_path(from, to => errors[to].compare(bar) < 0)
    if chain is not none { return chain }
  }

  none
}
