// The street map: the streets in the order that they're walked.
import ./units { Extent, Meters, Name }

pub data Street { name: Name, length: Extent, width: Extent }

pub fn length(streets: [Street]) -> Meters { streets.sum(street => street.length) }
