// Asks the server about one spot at a time, and never faster than its rate.
//
// A server counts a request at some moment between our sending it and its reply, and we can't know
// which. So the gap between two requests is counted from the end of the first, and no delay in the
// network or in the server can then bring them closer together.
import error
import rate_limit
import web
import ./label { Label }
import ./nominatim
import ./position { Position, degrees_text }

const timeout = 30s
const max_attempts = 3
const backoff_step = 2s  // Each failed attempt waits this much longer than the last.

pub type RequestCount = Int where 1 <= it <= 1_000_000, "must be 1 to 1000000"
pub type Period = Duration where 0s < it <= 24h, "must be above 0s and at most 24h"

// The server allows this many requests in any period of this length.
pub data Rate { requests: RequestCount, per: Period }

// Requests are spread evenly, since some servers refuse a burst that's within their rate.
fn Rate.gap(self) -> Duration {
  // It's the shortest gap at which no period can hold one request too many.
  claim result.micros() * @requests >= @per.micros()
  claim (result.micros() - 1) * @requests < @per.micros()

  @per.micros().ceil_div(@requests) * 1us
}

pub shared port Pace = rate_limit.Limiter

// Returns the provider of Pace. It starts with a gap, in case an earlier run has only just ended.
pub fn new_pace(rate: Rate) -> rate_limit.Limiter {
  var pace = rate_limit.Limiter.new(rate_limit.WindowLimit { n: 1, per: rate.gap() }, margin: 0s)
  pace.pause(rate.gap())
  pace
}

// `requests` counts every attempt, whether or not it was answered.
pub type Geocoder { api: web.Client, rate: Rate, pub readonly requests: Int = 0 }

pub fn Geocoder.new(site: web.Site, rate: Rate) -> Geocoder {
  Geocoder { api: web.Client { site, timeout }, rate }
}

// Returns the server's answer, or fails if it gives none. A failure that may pass is tried again.
pub fn Geocoder.look_up(edit self, spot: Position) -> Label {
  var attempt = 1
  loop {
    match @send(spot) {
      :done(response) => return read_answer(response)
      :give_up(e, _) => fail e
      :retry(e) | :busy(e) | :outcome_unknown(e) => {
        backoff = backoff_step * attempt
        if e.wait() > backoff { Log.line("geotag: waiting {e.wait()}, as the server asked") }

        // Even after the last attempt, this holds back the next lookup.
        Pace.pause(max(e.wait(), backoff))
        if attempt == max_attempts { fail e }
      }
    }

    attempt += 1
  }
}

fn read_answer(response: web.Response) -> Label {
  nominatim.read_reply(response.body) else fail error.other("the reply doesn't name a place")
}

fn Geocoder.send(edit self, spot: Position) -> error.Verdict<web.Response> {
  // If a kept connection broke, the client would send the request again without waiting its turn.
  request = web.Request { headers: [("connection", "close"), ("user-agent", "geotag")] }
  (latitude, longitude) = (degrees_text(spot.latitude), degrees_text(spot.longitude))

  rate_limit.wait_for_turn(Pace)
  @requests += 1

  // Zoom 17 asks for the nearest road, where the default would prefer a building.
  sent = @api.send("/reverse?format=jsonv2&zoom=17&lat={latitude}&lon={longitude}", request)
  Pace.pause(@rate.gap())
  web.verdict(request, sent)
}
