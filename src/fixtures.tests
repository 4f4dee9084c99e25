// What the tests share. A scene starts on Monday, March 1, 2027.
import time
import server/scenarios { TestClient }
import ../share/listing { Count, Listing }
import ./growing { Details }

pub fn march(day: Int) -> time.Date { time.Date.of(2027, 3, day) else panic("not a day in March") }

// Its pickup is on the first Saturday.
pub fn zucchini(pile: Count) -> Listing {
  Listing { produce: "Zucchini", pile, day: march(6), area: "Elm Street" }
}

pub const porch = "14 Elm Street, on the porch"

pub fn post(grower: TestClient, listing: Listing) -> Text {
  grower.send(Server.growing.post(Details { listing, address: porch }))
}
