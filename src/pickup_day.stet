// A board serves one neighborhood, so its days are those of the server's time zone.
import time
import server/backend { ServerZone }

pub fn today(now: Moment, zone: ServerZone) -> time.Date { zone.to_local(now).date }
