// Decides what launches.
import ./catalog { Catalog }
import ./grants { Ledger }

// With `base_missing`, the player owns an add-on but not the game that it needs.
pub type Access = playable | base_missing | not_owned

pub fn access_to(title: Str, catalog: Catalog, ledger: Ledger, now: Moment) -> Access {
  if not ledger.owns(title, now) { return :not_owned }
  if catalog.base_of(title) is some(base) and not ledger.owns(base, now) { return :base_missing }
  :playable
}
