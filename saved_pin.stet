// The form in which a pin is saved. Many JSON tools round a long number, which would move a pin to
// someone else, so its visitor is written in quotes.

part of layout

pub data SavedPin { visitor: SavedVisitor, version: Text }

pub Pin is StandIn {
  fn stand_in(self) -> SavedPin {
    SavedPin { visitor: SavedVisitor { number: @visitor }, version: @version }
  }

  fn from_stand_in(take saved: SavedPin) -> Pin? {
    Pin { visitor: saved.visitor.number, version: saved.version }
  }
}

// A json.QuotedInt can't hold every visitor.
pub data SavedVisitor { number: u64 }

pub SavedVisitor is Shown, FromText {
  is_number = true  // JSON reads it without quotes too.
  misfit = "must be a whole number from 0 to 18446744073709551615"

  fn text(self) -> Text { "{@number}" }
  fn read(text: Str) -> SavedVisitor? { SavedVisitor { number: try text.to_u64() } }
}

// Bytes rounds nothing, so there it stays a number.
pub SavedVisitor is StandIn {
  fn stand_in(self) -> u64 { @number }
  fn from_stand_in(take number: u64) -> SavedVisitor? { SavedVisitor { number } }
}
