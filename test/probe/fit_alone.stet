// The fit test as a function of its own, for test/branches.sh to read.

import totes/fit { Parcel, Room }

export fn fit_alone(room: Room, parcel: Parcel) -> Bool { room.fits(parcel) }
