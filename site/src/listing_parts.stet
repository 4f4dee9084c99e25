// The parts of a listing that several screens show.
import icons { Icon }
import time
import ../../share/listing { Crop, Listing }
import ../../share/wording
import ../../src/offer_page { Status }

pub view Picture(crop: Crop, ...img) {
  <img class="picture" src="/crops/{crop.name}.svg" alt="" .../>
}

pub view WhenAndWhere(listing: Listing, today: time.Date) {
  <ul class="facts">
    <li>
      <Icon name={icons.calendar}/>
      <span>
        {wording.day_from(listing.day, today)}
        if not listing.hours.is_blank() { " · {listing.hours}" }
      </span>
    </li>
    <li><Icon name={icons.map_pin}/><span>{listing.area}</span></li>
  </ul>
}

pub view StatusBadge(status: Status) {
  match status {
    :open => <span class="badge success">"Taking requests"</span>
    :overdue => <span class="badge warning">"Pickup day passed"</span>
    :closed => <span class="badge hue-1">"Shares fixed"</span>
    :finished => <span class="badge">"Finished"</span>
    :withdrawn => <span class="badge">"Withdrawn"</span>
  }
}

pub view PickupAddress(address: Str) {
  <p class="address"><Icon name={icons.house}/><span>{address}</span></p>
}
