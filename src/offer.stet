// An offer as it's saved.
import ../share/listing { Listing }

pub data Offer { grower_id: Text, listing: Listing }
