// How a yard was listed when a driver chose it.
import json { Json }

pub data Listing { id: Text, name: Text, address: Text }

pub Listing is Json

pub fn Listing.label(self) -> Text {
  if @address.is_blank() { @name } else { "{@name}, {@address}" }
}
