// What `Charges.are_for` comes to for a team, in terms of the figures that were typed. `settle`
// claims that of its result, so each of these holds for the charges on the page.
import ./allocation { Allocation }
import ./equations { sum_of_products }
import ./figures { Usage }
import ./methods { Charges, direct_usage }
import ./network { Network }
import ./ratios
import ./shares { are_exact_shares, has_no_users, is_within_a_cent }
import ./sheet { Sheet }
import ./split { Split }

part proofs/fairness

// However the exact shares are worked out, a final charge and each of its parts are less than a
// cent from what they give.
pub proof fn final_charge_follows_the_usage(
  sheet: Sheet,
  charges: Charges,
  team: Int,
  exact: [Int],
  whole: Int,
) {
  require charges.are_for(Network.of(sheet)) and sheet.has_kind(team, :revenue)
  require are_exact_shares(sheet.charged_table(), team, exact, whole)
  claim every source, it in sheet.departments {
    is_within_a_cent(charges.reciprocal.part_of(team, source), it.cost * exact[source], whole)
  }

  claim is_within_a_cent(
    charges.reciprocal.charge_of(team),
    sum_of_products(sheet.departments.map(it => it.cost), exact),
    whole,
  )

  lowest_terms_keep_shares(sheet, team, exact, whole)
  parts_are_near(charges.reciprocal, Network.of(sheet).usage, team, exact, whole)
  charge_is_near(charges.reciprocal, Network.of(sheet).usage, team, exact, whole)
}

// The direct method gives a team cost × its usage / all the teams' usage. If the teams used
// nothing, the cost stays where it is.
pub proof fn direct_parts_follow_the_usage(sheet: Sheet, charges: Charges, team: Int, source: Int) {
  require charges.are_for(Network.of(sheet))
  require sheet.has_kind(team, :revenue) and sheet.has_kind(source, :support)

  provider = sheet.departments[source]
  total = used_by_teams(sheet, source).sum()
  claim if total > 0 {
    is_within_a_cent(
      charges.direct.part_of(team, source),
      provider.cost * provider.usage[team],
      total,
    )
  } else {
    charges.direct.part_of(team, source) == 0
      and charges.direct.part_of(source, source) == provider.cost
  }

  usage = direct_usage(Network.of(sheet))
  direct_row_is_as_typed(sheet, source)
  if total > 0 {
    one_step_is_enough(charges.direct, usage, team, source)
    prove usage[source][team] * total == provider.usage[team] * usage[source].sum()
  } else {
    allocation.bearer_keeps_its_cost(charges.direct, usage, source)
  }
}

pub spec fn used_by_teams(sheet: Sheet, provider: Int) -> [Usage] {
  require 0 <= provider < sheet.size()

  range_list(0, sheet.size()).map(user => if sheet.has_kind(user, :revenue) {
    sheet.departments[provider].usage[user]
  } else {
    Usage(0)
  })
}

// By either method, a team bears all of its own cost, and not a cent of another team's.
pub proof fn teams_keep_their_own_costs(sheet: Sheet, charges: Charges, team: Int, owner: Int) {
  require charges.are_for(Network.of(sheet)) and sheet.has_kind(owner, :revenue)

  due = if team == owner { sheet.departments[owner].cost } else { 0 }
  claim charges.reciprocal.part_of(team, owner) == due
    and charges.direct.part_of(team, owner) == due

  allocation.bearer_keeps_its_cost(charges.reciprocal, Network.of(sheet).usage, owner)
  allocation.bearer_keeps_its_cost(charges.direct, direct_usage(Network.of(sheet)), owner)
}

// A team that used no service isn't charged for any, even by an odd cent.
pub proof fn no_usage_means_no_charge(sheet: Sheet, charges: Charges, team: Int, source: Int) {
  require charges.are_for(Network.of(sheet))
  require sheet.has_kind(team, :revenue) and sheet.has_kind(source, :support)
  require every it in sheet.departments { it.kind == :revenue or it.usage[team] == 0 }
  claim charges.reciprocal.part_of(team, source) == 0 and charges.direct.part_of(team, source) == 0

  own = range_list(0, sheet.size()).map(at => if at == team { 1 } else { 0 })
  prove every at, row in sheet.charged_table() {
    sum_of_products(row, own) == row.sum() * own[at]
  } by {
    one_product_counts(row, own, team)
  }

  final_charge_follows_the_usage(sheet, charges, team, own, 1)
  direct_parts_follow_the_usage(sheet, charges, team, source)
}
