// Which sheet lies over the desk. There's never more than one.

// A part of the cabinet.
pub table Drawer | title: Str {
  shelves        | "Shelves"
  family         | "Family tree"
  plates         | "Plates"
  survey         | "Survey"
}

pub type Sheet =
  | miss(guess: Size, specimen: Size)
  | film(id: Size, is_just_placed: Bool)
  | plate(at: Size, is_just_earned: Bool)
  | cabinet(Drawer)
  | specimen
  | guide
  | comparison(Size, Size)
  | link(Text)

pub var current: Sheet? = none

pub fn open(sheet: Sheet) { @current = sheet }
pub fn close() { @current = none }
