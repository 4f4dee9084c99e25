// What a grower tells the whole neighborhood about an offer. A form shows the message that follows
// each `where`.
import time

// A number of pieces in a pile or a request.
pub type Count = Int where 1 <= it <= 999, "Enter a whole number from 1 to 999."

pub type Produce = Text
  where not it.is_blank() and it.char_count() <= 60, "Say what it is, in up to 60 characters."

pub type Area = Text
  where not it.is_blank() and it.char_count() <= 60, "Say roughly where, in up to 60 characters."

pub type Hours = Text where it.char_count() <= 60, "Keep this to 60 characters."
pub type Note = Text where it.char_count() <= 500, "Keep the note to 500 characters."

// Each crop has a picture in site/public/crops.
pub table Crop | label: Str {
  zucchini     | "Zucchini"
  tomato       | "Tomato"
  pepper       | "Pepper"
  eggplant     | "Eggplant"
  pumpkin      | "Pumpkin"
  carrot       | "Carrot"
  greens       | "Greens"
  beans        | "Beans"
  apple        | "Apple"
  pear         | "Pear"
  plum         | "Plum"
  lemon        | "Lemon"
  berries      | "Berries"
  other        | "Other"
}

pub data Listing {
  produce: Produce,
  crop: Crop = :zucchini,
  pile: Count,
  note: Note = "",
  day: time.Date,
  hours: Hours = "",
  area: Area,
}

// The pickup day itself still counts as to come.
pub fn Listing.has_day_passed(self, today: time.Date) -> Bool { @day < today }

// Exactly where to come. This isn't in the Listing, since it's only for those who get a share.
pub type Address = Text
  where not it.is_blank() and it.char_count() <= 300, "Say where to come, in up to 300 characters."
