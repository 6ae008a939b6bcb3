// What `Charges.are_for` comes to for a team, in terms of the figures that were typed. `settle`
// claims that of its result, so each of these holds for the charges on the page.
import ./equations { sum_of_products }
import ./figures { Usage }
import ./methods { Charges }
import ./network { Network }
import ./ratios
import ./shares { are_exact_shares, has_no_trap, has_no_users, is_within_a_cent }
import ./sheet { Sheet }
import ./allocation

part proofs/fairness

// However the exact shares are worked out, each part of a final charge is less than a cent from
// them.
pub proof fn final_parts_follow_the_usage(
  sheet: Sheet,
  charges: Charges,
  team: Int,
  exact: [Int],
  whole: Int,
) {
  require charges.are_for(Network.of(sheet)) and sheet.has_kind(team, :revenue)
  require are_exact_shares(sheet.charged_table(), team, exact, whole)
  claim every source, it in sheet.departments {
    is_within_a_cent(charges.reciprocal.part_of(team, source), it.cost * exact[source], whole)
  }

  lowest_terms_keep_shares(sheet, team, exact, whole)
  allocation.parts_are_near(charges.reciprocal, Network.of(sheet).usage, team, exact, whole)
}
