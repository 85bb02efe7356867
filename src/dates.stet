// The times that clients may give. Replies are in UTC, where an offset can carry a time past the
// years that RFC 3339 has, and one such time would keep a client from reading the whole reply.
import time

pub fn fits_rfc_3339(at: Moment) -> Bool { time.min_millis <= at.ms() <= time.max_millis }
