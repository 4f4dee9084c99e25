// What the tests share. A scene starts on Monday, March 1, 2027.
import time
import ../share/listing { Count, Listing }

pub fn march(day: Int) -> time.Date { time.Date.of(2027, 3, day) else panic("not a day in March") }

// Its pickup is on the first Saturday.
pub fn zucchini(pile: Count) -> Listing {
  Listing { produce: "Zucchini", pile, day: march(6), area: "Elm Street" }
}
