import json
import time

fn reads_back(at: Moment) -> Bool { time.parse(json.encode(at).trim_chars("\"")) == at }

test "a time fits just if it's sent as RFC 3339" (at: Moment) {
  expect fits_rfc_3339(at) == reads_back(at)
}

test "that holds to the microsecond, at both ends" {
  edge = Moment.from_ms(each(time.min_millis, time.max_millis + 1))
  at = edge + each(-1ms, -1us, 0s, 1us)
  expect fits_rfc_3339(at) == reads_back(at)
}
