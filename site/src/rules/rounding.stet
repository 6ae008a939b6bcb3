// Shares out the odd cents fairly. If each cost were rounded by itself, one team could get the odd
// cent of every one: three costs of $100, each split three ways, would come to $100.02 and twice
// $99.99. So cents are passed between teams until no team's total can be brought nearer.
import big { Integer }
import ./reach { has_no_exit }
import ./split { Split, change_at, sign_of, total_of }

part proofs/rounding

// The splits all have the same whole, and a part for each of the teams. Afterward, each team's
// total is less than a cent from exact. Each pass lowers the sum of the squared errors, so the loop
// ends.
pub fn even_out(edit splits: List<Split>, teams: Size) {
  proved require are_alike(splits, teams)
  claim have_same_shares(splits, old splits)
  claim is_even(splits, teams)
  claim never panics
  claim terminates

  loop {
    decreases sum_of_squares(errors_of(splits, teams))

    chain = next_chain(splits, teams) else return
    spec before = splits
    pass_cent(edit splits, teams, chain)
    proof squares_shrink(
      errors_of(before, teams),
      errors_of(splits, teams),
      chain[0],
      chain[chain.size - 1],
      before[0].whole.value(),
    )
  }
}

fn pass_cent(edit splits: List<Split>, teams: Size, chain: [Int]) {
  proved require are_alike(splits, teams) and is_chain(splits, teams, chain)
  claim have_same_shares(splits, old splits)
  claim has_cent_moved(splits, old splits, teams, chain[0], chain[chain.size - 1])
  claim never panics
  claim terminates

  for link in 1..chain.size {
    // No team is in the chain twice, so an earlier link can't use up the cent that a later one
    // needs.
    invariant every later in link..chain.size { can_pass(splits, chain[later - 1], chain[later]) }

    pass_cent_to_next(edit splits, teams, chain[link - 1], chain[link])
  }
}

fn pass_cent_to_next(edit splits: List<Split>, teams: Size, from: Int, to: Int) {
  proved require are_alike(splits, teams) and can_pass(splits, from, to)
  claim have_same_shares(splits, old splits)
  claim has_cent_moved(splits, old splits, teams, from, to)
  claim every giver in 0..teams {
    every taker in 0..teams {
      if giver != from and taker != to and can_pass(old splits, giver, taker) {
        can_pass(splits, giver, taker)
      }
    }
  }

  claim never panics
  claim terminates

  at = splits.find_where(it => it.can_move_cent(from, to))
    else panic("each link of a chain has a cent to move")

  // allow(slow-guard): It repeats just one of the tests that were made above.
  splits[at].move_cent(from, to)
}

// Gives one split's odd cents to the parts that are nearest to earning them.
pub fn to_nearest(split: Split) -> Split {
  claim result.has_same_shares(split)
  claim never panics
  claim terminates

  var alone: List<Split> = [split]
  even_out(edit alone, split.parts.size)
  alone[0]
}

pub spec fn are_alike(splits: [Split], teams: Int) -> Bool {
  every split in splits {
    split.parts.size == teams and split.whole.value() == splits[0].whole.value()
  }
}

pub spec fn is_even(splits: [Split], teams: Int) -> Bool {
  splits.size == 0 or every team in 0..teams {
    -splits[0].whole.value() < total_error(splits, team) < splits[0].whole.value()
  }
}

// How far a team's total is above exact, in units of which the splits' whole make a cent.
pub spec fn total_error(splits: [Split], team: Int) -> Int {
  splits.sum(split => split.error(team))
}

pub spec fn have_same_shares(after: [Split], before: [Split]) -> Bool {
  after.size == before.size and every at in 0..after.size { after[at].has_same_shares(before[at]) }
}

// Finds a chain of teams that can each pass a cent to the next, where the first team's error is
// over a cent more than the last's. The totals of the teams in between don't change.
fn next_chain(splits: [Split], teams: Size) -> List<Int>? {
  proved require are_alike(splits, teams)
  claim if result is none { is_even(splits, teams) }
  claim if result is some(chain) { is_chain(splits, teams, chain) and would_help(splits, chain) }
  claim never panics
  claim terminates

  cent = (try splits.first()).whole
  excesses = splits.map(split => split.excesses())
  errors = team_errors(splits, teams, excesses)
  passes = possible_passes(splits, teams, excesses)
  spec var searched: [[Bool]] = []
  for from in 0..teams {
    invariant searched.size == from

    // No chain starts at a team that's been tried.
    invariant every team, group in searched {
      has_no_taker(splits, passes, cent.value(), team, group)
    }

    found = reach.search(passes, from)
    if first_below(found.nearest_first, errors, errors[from].sub(cent)) is some(last) {
      return found.path_to[last]
    }

    spec searched = searched + [found.is_reached]
  }

  proof no_chain_means_even(splits, teams, passes, searched)
  none
}

fn first_below(teams: [Int], errors: [Integer], bar: Integer) -> Int? {
  proved require every team in teams { 0 <= team < errors.size }
  claim match result {
    some(team) => teams.has(team) and errors[team].value() < bar.value()
    none => every team in teams { errors[team].value() >= bar.value() }
  }

  claim never panics
  claim terminates

  for team in teams {
    if errors[team].compare(bar) < 0 { return team }
  }

  none
}

fn team_errors(splits: [Split], teams: Size, excesses: [List<Integer>]) -> List<Integer> {
  proved require are_excesses(splits, teams, excesses)
  claim result.size == teams
  claim every team, error in result { error.value() == total_error(splits, team) }

  claim never panics
  claim terminates

  List.filled_by(teams, team => total_at(excesses, team))
}

fn possible_passes(splits: [Split], teams: Size, excesses: [List<Integer>]) -> List<List<Int>> {
  proved require are_excesses(splits, teams, excesses)
  claim are_passes(splits, teams, result)
  claim never panics
  claim terminates

  List.filled_by(teams, from => takers(excesses, teams, from))
}

fn total_at(excesses: [List<Integer>], team: Int) -> Integer {
  proved require every row in excesses { 0 <= team < row.size }
  claim result.value() == excesses.sum(row => row[team].value())
  claim never panics
  claim terminates

  total_of(excesses.map(row => row[team]))
}

// The teams that were rounded down in a split where `from` was rounded up.
fn takers(excesses: [List<Integer>], teams: Size, from: Int) -> List<Int> {
  proved require 0 <= from < teams and every row in excesses { row.size == teams }
  claim every to in result { 0 <= to < teams }
  claim every to in 0..teams { result.has(to) == has_cent_to_pass(excesses, from, to) }
  claim never panics
  claim terminates

  var found = List<Int>()
  for to in 0..teams {
    invariant every other in found { 0 <= other < to }

    if excesses.any(row => sign_of(row[from]) > 0 and sign_of(row[to]) < 0) { found.push(to) }
  }

  found
}
