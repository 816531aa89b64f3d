import json
import ./helpers { winning_throws }

test "a visit that's saved and resumed has the very same drops, whichever way round its bin is" {
  var visit = Visit(each(Night.all), each(false, true))
  for throw in winning_throws(visit.night) {
    _ = visit.post(throw)
    visit.listen_until(60_000)
  }

  resumed = Visit.resume(json.decode<Progress>(json.encode(visit.progress())))
  expect resumed == visit
}
