// Decides what launches.
import ./catalog { Catalog }
import ./grants { Ledger }

// With `base_missing`, the player owns an add-on but not the game that it needs.
pub type Access = playable | base_missing | not_owned

// `without` is the position of a grant to leave out.
pub fn access_to(
  title: Str,
  catalog: Catalog,
  ledger: Ledger,
  now: Moment,
  without: Size? = none,
) -> Access {
  if not ledger.owns(title, now, without) { return :not_owned }
  if catalog.base_of(title) is some(base) and not ledger.owns(base, now, without) {
    return :base_missing
  }

  :playable
}
