// Sheets to print. The support departments come first.

const numbered = at => `No. ${String(at + 1).padStart(2, '0')}`

// Every department has the same cost, and each support department serves all the others alike.
export function office(supports, teams, nameEnding = '') {
  return {
    title: `${supports} support departments and ${teams} teams`,
    names: Array.from({ length: supports + teams }, (_, at) => numbered(at) + nameEnding),
    supports,
    cost: () => 100_000,
    usage: () => 1000,
  }
}

// Any size, with names that may be long, and costs and usage that are far from even. Each support
// department serves the last team, so there's a result.
export function drawn(seed) {
  let state = seed * 7919
  const below = limit => (state = state * 48271 % 2147483647) % limit
  const pick = choices => choices[below(choices.length)]
  const size = 2 + below(35), supports = 1 + below(size - 1), largestCost = pick([1e3, 1e7, 1e10])
  const endings = pick([[''], ['', ' Personnel office', ' Manufacturing engineering at the north site', 'W'.repeat(40)]])
  return {
    title: `Seed ${seed}, with ${supports} support departments and ${size - supports} teams`,
    names: Array.from({ length: size }, (_, at) => numbered(at) + pick(endings)),
    supports,
    cost: () => pick([0, 1, largestCost / 100, largestCost]),
    usage: (_, user) => user === size - 1 ? 1000 : pick(['', 1, 50, 1000]),
  }
}

export function csvOf({ names, supports, cost, usage }) {
  const rows = names.map((name, at) => at < supports
    ? [name, 'Support', cost(at), 'hours', ...names.map((_, user) => user === at ? '' : usage(at, user))]
    : [name, 'Revenue', cost(at)])
  return [['Department', 'Kind', 'Own cost', 'Unit', ...names], ...rows].map(row => row.join(',')).join('\n')
}
