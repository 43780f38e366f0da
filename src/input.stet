// Reads what the storefront supplies. Unknown fields are refused, so that a misspelled limit or an
// end date on the wrong kind of grant can't go unnoticed.
import json { Json }
import ./catalog { Catalog, Product }
import ./history { Event }
import ./refunds { Limits }

pub data Storefront { catalog: Catalog, limits: Limits }

data StorefrontFile is Json { catalog: List<Product>, refund_limits: Limits }

pub fn parse_storefront(text: Str) -> Storefront {
  file = json.decode_strict<StorefrontFile>(text)
  Storefront { catalog: Catalog.new(file.catalog), limits: file.refund_limits }
}

pub data BadLine { number: Int, cause: json.Error }

pub BadLine is Shown {
  fn text(self) -> Text { "line {@number}: {@cause}" }
}

// Each line that isn't blank holds one event.
pub fn parse_history(text: Str) -> List<Event> {
  var events = List<Event>()
  for index, line in text.lines() {
    if line.is_blank() { continue }
    event = json.decode_strict<Event>(line) catch cause {
      fail BadLine { number: index + 1, cause }
    }

    events.push(event)
  }

  events
}
