// Asks the server about one spot at a time, and never faster than its rate.
//
// A server counts a request at some moment between our sending it and its reply, and we can't know
// which. So the gap between two requests is counted from the end of the first, and no delay in the
// network or in the server can then bring them closer together, unless it outlasts the timeout.
// A request that we gave up on may still be waiting for the server to read it.
import error
import rate_limit
import web
import ./label { Label }
import ./nominatim
import ./position { Position, degrees_text }

const timeout = 30s
const max_attempts = 3
const backoff_step = 2s  // Each failed attempt waits this much longer than the last.

pub type RequestCount = Int where 1 <= it <= 1_000_000, "must be 1 to 1000000"
pub type Period = Duration where 0s < it <= 24h, "must be above 0s and at most 24h"

// The server allows this many requests in any period of this length.
pub data Rate { requests: RequestCount, per: Period }

// Requests are spread evenly, since some servers refuse a burst that's within their rate.
fn Rate.gap(self) -> Duration {
  claim never panics

  // It's the shortest gap at which no period can hold one request too many.
  claim result.micros() * @requests >= @per.micros()
  claim (result.micros() - 1) * @requests < @per.micros()

  @per.micros().ceil_div(@requests) * 1us
}

pub shared port Pace = rate_limit.Limiter

// Returns the provider of Pace. It starts with a gap, in case an earlier run has only just ended.
pub fn new_pace(rate: Rate) -> rate_limit.Limiter {
  var pace = rate_limit.Limiter.new(rate_limit.WindowLimit { n: 1, per: rate.gap() }, margin: 0s)
  pace.pause(rate.gap())
  pace
}

// `requests` counts every attempt, whether or not it was answered.
pub type Geocoder { api: web.Client, rate: Rate, pub readonly requests: Int = 0 }
  // The client's own retries wouldn't be paced or counted.
  claim @api.retry is none
  claim every method { @rate == old @rate }

pub fn Geocoder.new(site: web.Site, rate: Rate) -> Geocoder {
  claim result.rate == rate and result.requests == 0

  Geocoder { api: web.Client { site, timeout }, rate }
}

// `is_outage` is true if every attempt failed in a way that may pass, and false for a refusal or a
// reply that can't be read.
pub data NoAnswer { cause: error.Error, is_outage: Bool }

// Returns the server's answer, or fails if it gives none. A failure that may pass is tried again.
pub fn Geocoder.look_up(edit self, spot: Position) -> Label {
  // Each attempt asks about the spot, and the answer is read from the reply to the last one.
  claim before Geocoder.send(_, asked) { asked == spot }
  claim if succeeds {
    last Geocoder.send returned :done(response) and nominatim.read_reply(response.body) == result
  }

  claim if succeeds { result.is_answer() }

  // Every attempt is counted, and there are only so many.
  claim Geocoder.send.calls.size <= max_attempts
  claim @requests == old @requests + web.Client.send.calls.size

  // It's an outage exactly when there were three attempts, and each failed in a way that may pass.
  claim (fails NoAnswer { is_outage: true, .. })
    == (Geocoder.send.calls.size == 3
      and Geocoder.send never failed
      and every Geocoder.send(_, _) returned verdict { may_pass(verdict) })

  // A failure that may pass is followed by a pause that's as long as the server asked for.
  claim after Geocoder.send(_, _) returned :retry(e) | :busy(e) | :outcome_unknown(e) {
    any Pace.pause(pause) returned _ { pause >= e.wait() }
  }

  var attempt = 1
  loop {
    // Stating this saves the prover a long search.
    invariant Geocoder.send.calls.size == attempt - 1 and attempt <= max_attempts

    failure = match @send(spot) {
      :done(response) => {
        if nominatim.read_reply(response.body) is some(answer) { return answer }

        // A reply that gives no length looks whole even if it was cut off.
        if not response.maybe_truncated {
          fail NoAnswer { cause: error.other("the reply doesn't name a place"), is_outage: false }
        }

        error.other("the reply doesn't name a place, and may have been cut off")
      }
      :give_up(e, refusal) => {
        hold_back(refusal?.retry_after(Clock.now()) else 0s, backoff: 0s)
        fail NoAnswer { cause: e, is_outage: false }
      }
      :retry(e) | :busy(e) | :outcome_unknown(e) => e
    }

    // Even after the last attempt, this holds back the next lookup.
    hold_back(failure.wait(), backoff: backoff_step * attempt)
    if attempt == max_attempts { fail NoAnswer { cause: failure, is_outage: true } }
    attempt += 1
  }
}

// Delays the next request by the wait that the server asked for, or our own if that's longer.
fn hold_back(asked: Duration, backoff: Duration) {
  if asked > backoff { Log.line("geotag: waiting {asked}, as the server asked") }
  Pace.pause(max(asked, backoff))
}

fn Geocoder.send(edit self, spot: Position) -> error.Verdict<web.Response> {
  // It makes one request at most, once it has been given a turn, and counts it.
  claim before web.Http.send(_, _, _) { rate_limit.wait_for_turn returned _ }
  claim web.Http.send.calls.size <= 1
  claim @requests == old @requests + web.Client.send.calls.size

  // The client is never allowed to follow a redirect or to keep the connection.
  claim before web.Client.send(_, _, request) {
    request.max_redirects == 0 and request.headers.has(("connection", "close"))
  }

  // A reply that it returns is the one that the server gave.
  claim if succeeds and result is :done(response) {
    last web.Client.send returned :response(given) and given == response
  }

  // However the request ends, the next one is then held back for a whole gap.
  claim after web.Client.send(_, _, _) returned _ { Pace.pause((old @rate).gap()) called }

  // If a kept connection broke, the client would send the request again without waiting its turn.
  // `truncate_body` keeps the Retry-After of a failure whose body broke off.
  request = web.Request {
    headers: [("connection", "close"), ("user-agent", "geotag")],
    truncate_body: true,
  }

  (latitude, longitude) = (degrees_text(spot.latitude), degrees_text(spot.longitude))

  rate_limit.wait_for_turn(Pace)
  @requests += 1

  // Zoom 17 asks for the nearest road, where the default would prefer a building.
  sent = @api.send("/reverse?format=jsonv2&zoom=17&lat={latitude}&lon={longitude}", request)
  Pace.pause(@rate.gap())
  web.verdict(request, sent)
}

// ## What the claims mean

spec fn may_pass(verdict: error.Verdict<web.Response>) -> Bool {
  match verdict {
    :done(response) => response.maybe_truncated and nominatim.read_reply(response.body) is none
    :give_up(_, _) => false
    :retry(_) | :busy(_) | :outcome_unknown(_) => true
  }
}
