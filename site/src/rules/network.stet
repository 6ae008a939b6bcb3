// All that the charges depend on. Names, units and the scale of each row of usage are left behind,
// so nothing that's worked out from a Network can be changed by them.
import ./figures { Cost, Usage }
import ./ratios { lowest_terms }
import ./sheet { Kind, Sheet, has_one_service_doubled, max_departments }

// Departments are known by their positions in the sheet.
pub type Network {
  pub readonly kinds: List<Kind>,
  pub readonly costs: List<Cost>,
  // usage[provider][user], with each row in lowest terms.
  pub readonly usage: List<List<Usage>>,
}
  claim @kinds.size == @costs.size == @usage.size and @usage.size <= max_departments
  claim every row in @usage { row.size == @usage.size }
  // A revenue team passes nothing on.
  claim every at in 0..@usage.size {
    if @kinds[at] == :revenue { @usage[at].all(figure => figure == 0) }
  }

pub fn Network.of(sheet: Sheet) -> Network {
  claim result.kinds == sheet.departments.map(department => department.kind)
  claim result.costs == sheet.departments.map(department => department.cost)
  claim every provider in 0..sheet.size() {
    result.usage[provider] == ratios.reduced(sheet.charged_row(provider))
  }

  // Each row has the proportions that were typed.
  claim every provider, typed in sheet.charged_table() {
    every user in 0..sheet.size() {
      result.usage[provider][user] * max(ratios.divisor_of(typed), 1) == typed[user]
    }
  }

  // A support department serves just those others for whom it has a figure.
  claim every provider in 0..sheet.size() {
    every user in 0..sheet.size() {
      typed = sheet.departments[provider]
      result.serves(provider, user)
        == (typed.kind == :support and user != provider and typed.usage[user] > 0)
    }
  }

  // It's idle just when it has no cost, and no figure but for its own use.
  claim every at, typed in sheet.departments {
    result.is_idle(at)
      == (typed.kind == :support
        and typed.cost == 0
        and every user, figure in typed.usage { user == at or figure == 0 })
  }

  claim never panics
  claim terminates

  prove every provider in 0..sheet.size() {
    sheet.charged_row(provider) == sheet.charged_table()[provider]
  }

  Network {
    kinds: sheet.departments.map(department => department.kind),
    costs: sheet.departments.map(department => department.cost),
    usage: List.filled_by(sheet.size(), provider => lowest_terms(sheet.charged_row(provider))),
  }
}

pub fn Network.size(self) -> Size { @usage.size }

pub fn Network.positions(self) -> List<Int> { List.filled_by(@size(), at => at) }

pub fn Network.is_team(self, at: Int) -> Bool { @kinds[at] == :revenue }

pub fn Network.serves(self, provider: Int, user: Int) -> Bool { @usage[provider][user] > 0 }

// It's a support department that has no cost of its own, and serves no other.
pub fn Network.is_idle(self, at: Int) -> Bool {
  not @is_team(at) and @costs[at] == 0 and @usage[at].all(figure => figure == 0)
}

pub proof fn doubling_keeps_the_network(before: Sheet, after: Sheet, service: Int) {
  require 0 <= service < before.size() and has_one_service_doubled(after, before, service)
  claim identical(Network.of(after), Network.of(before))

  ratios.doubling_keeps_lowest_terms(before.charged_row(service), after.charged_row(service))
}
