// Replays one player's purchases, gifts, play and reversals into a `Library`, which says what still
// launches and what can still be refunded. This is all that other programs can use.
pub module

import json
import ./src/access
import ./src/catalog as products
import ./src/grants
import ./src/history as events
import ./src/input
import ./src/library
import ./src/refunds

// What the storefront offers.
pub type Storefront = input.Storefront
pub type Limits = refunds.Limits
pub type Catalog = products.Catalog
pub type Product = products.Product
pub type Game = products.Game
pub type AddOn = products.AddOn
pub type Bundle = products.Bundle
pub type Id = products.Id
pub type Count = grants.Count

// What has happened to the player.
pub type Event = events.Event
pub type LastingGrant = events.LastingGrant
pub type TimedGrant = events.TimedGrant
pub type Session = events.Session
pub type Reversal = events.Reversal

// The library, and its answers.
pub type Library = library.Library
pub type Ledger = grants.Ledger
pub type Grant = grants.Grant
pub type Ground = grants.Ground
pub type Access = access.Access
pub type Refusal = refunds.Refusal
pub type Loss = library.Loss

// What a call may fail with.
pub type CatalogError = products.CatalogError
pub type HistoryError = library.HistoryError
pub type UnknownGrant = library.UnknownGrant
pub type BadLine = input.BadLine

// The library as it stood at `at`. The history may be in any order, and its later events are left
// out.
pub fn replay(take catalog: Catalog, limits: Limits, history: [Event], at: Moment) -> Library
    fails HistoryError {
  claim same as library.replay

  library.replay(catalog, limits, history, at)
}

// Reads a catalog and refund limits from JSON.
pub fn parse_storefront(text: Str) -> Storefront fails json.Error | CatalogError {
  input.parse_storefront(text)
}

// Reads one JSON event from each line that isn't blank.
pub fn parse_history(text: Str) -> List<Event> fails BadLine { input.parse_history(text) }
