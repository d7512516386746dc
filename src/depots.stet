// What the books say of depots.
part of ledger

// A depot gets an account when it first opens.
pub data DepotAccount {
  is_open: Bool = false,
  drawn: Int = 0,    // what runners have picked up from it, less what they've returned
  paid_in: Int = 0,  // what runners have delivered to it
}

pub fn Ledger.is_open(self, depot: Name) -> Bool { @depots.get(depot)?.is_open == true }

pub fn Ledger.open_depot(edit self, depot: Name) {
  if not @network.depots.has(depot) { fail Rejection.unknown_depot }
  @depots.get_or_insert(depot, DepotAccount {}).is_open = true
}

pub fn Ledger.close_depot(edit self, depot: Name) {
  if not @network.depots.has(depot) { fail Rejection.unknown_depot }
  if edit @depots.get(depot) is some(account) { account.is_open = false }
}
