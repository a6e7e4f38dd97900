// The rules about registered names, and about the sale that uses them.
import /src/state { State }

pub fn names_stay(before: State, after: State) -> Bool {
  after.companies.all_old_rows(before.companies, _ => false)
    and after.deals.all_old_rows(before.deals, _ => false)
}

pub fn company_is_fixed(before: State, after: State) -> Bool {
  before.manifests.size() == 0 or after.sale?.company == before.sale?.company
}
