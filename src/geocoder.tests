// These tests script the server's end of each connection, on a simulated network and clock.
import client
import fake_net
import test_peers { Step, response_steps, with_peers }

with fake_net, Http = client.new_pool(quiet: true)

const one_a_second = Rate { requests: 1, per: 1s }
const london = Position { latitude: 51_507_526, longitude: -127_386 }

// `labels` has none for a lookup that failed. `arrivals` is when each request came, in ms, and
// `connections` is how many were used.
data Outcome { labels: List<Label?>, requests: List<Text>, arrivals: List<Int>, connections: Int }

fn answer(after_ms: Int) -> List<Step> {
  response_steps(after_ms, 200, `{"address":{"road":"The Mall"}}`)
}

// Makes `count` lookups. The server responds to each request with the next of `replies`, and
// answers at once when they've run out. Without `faults`, the network adds no delays of its own, so
// that times are exact.
fn look_up_against(
  replies: [List<Step>],
  count: Int,
  rate: Rate = one_a_second,
  dials: [fake_net.ConnectOutcome] = [],
  faults: fake_net.Faults = fake_net.no_faults,
) -> Outcome {
  fake_net.Network.set_faults(faults)
  var requests = List<Text>(), arrivals = List<Int>(), connections = Set<Int>()
  run = with_peers(
    1000h,
    [test_peers.Server { port: 80, dials }],
    [],
    (event, received) => {
      request = test_peers.read_http_message(edit received) else return []
      requests.push(request)
      arrivals.push(event.at_ms)
      connections.add(event.connection)
      replies.get(requests.size - 1) else answer(0)
    },
    () => look_up_repeatedly(count, rate),
  )
  (labels, counted) = run.result else panic("the lookups didn't finish")
  expect counted == requests.size
  Outcome { labels, requests, arrivals, connections: connections.size }
}

fn look_up_repeatedly(count: Int, rate: Rate) -> (List<Label?>, Int) {
  var geocoder = Geocoder(server, rate), labels = List<Label?>()
  with Pace = new_pace(rate) {
    for _ in 0..count {
      labels.push(geocoder.look_up(london) catch _ { none })
    }
  }

  (labels, geocoder.requests)
}

const server = web.site("http://geocoder:80/maps")
const the_mall: Label? = :place("The Mall")

test "a lookup asks for the road at the spot" {
  outcome = look_up_against([], 1)
  expect outcome.labels == [the_mall]
  expect outcome.requests[0].starts_with(
    "GET /maps/reverse?format=jsonv2&zoom=17&lat=51.507526&lon=-0.127386 HTTP/1.1"
  )
}

test "a request names the program, as Nominatim's usage policy asks" {
  expect look_up_against([], 1).requests[0].contains("\r\nuser-agent: geotag\r\n")
}

test "each request comes a gap after the start of the run, or after the last reply" {
  outcome = look_up_against([answer(0), answer(4000)], 3, Rate { requests: 4, per: 1s })
  expect outcome.arrivals == [250, 500, 4750]
}

test "a request that's held up in the network isn't followed too closely" {
  expect look_up_against([], 2, dials: [:delay(900), :delay(0)]).arrivals == [1900, 2900]
}

test "a refusal or a reply that can't be read fails that lookup alone" {
  reply = each(response_steps(0, 404, ""), response_steps(0, 200, "<html>"))
  outcome = look_up_against([reply], 2)
  expect outcome.labels == [none, the_mall] and outcome.arrivals == [1000, 2000]
}

fn status_with_wait(status: Int, seconds: Int) -> List<Step> {
  head = "HTTP/1.1 {status} Wait\r\nretry-after: {seconds}\r\ncontent-length: 0\r\n\r\n"
  [test_peers.send(0, head), Step { action: :close }]
}

const reset: List<Step> = [Step { action: :reset }]

const cut_off: List<Step> = [
  test_peers.send(0, "HTTP/1.1 200 OK\r\ncontent-length: 99\r\n\r\n\{"),
  Step { action: :close },
]

test "a failure that may pass is tried again" {
  reply = each(response_steps(0, 500, ""), response_steps(0, 429, ""), reset, cut_off)
  outcome = look_up_against([reply], 1)
  expect outcome.labels == [the_mall] and outcome.arrivals == [1000, 3000]
}

test "a reply that has no length and is cut off is tried again" {
  reply = [test_peers.send(0, "HTTP/1.0 200 OK\r\n\r\n\{\"address\":"), Step { action: :close }]
  outcome = look_up_against([reply], 1)
  expect outcome.labels == [the_mall] and outcome.arrivals == [1000, 3000]
}

// The rest of a reply after its status and other headers, in each way that HTTP can mark its end.
fn any_framing(body: Str) -> Text {
  each(
    "content-length: {body.size}\r\n\r\n{body}",
    "transfer-encoding: chunked\r\n\r\n{body.size.hex(1)}\r\n{body}\r\n0\r\n\r\n",
    "\r\n{body}",
  )
}

test "wherever an answer breaks off it's asked for again, and a whole one isn't" {
  whole = "HTTP/1.1 200 OK\r\n" + any_framing(`{"address":{"road":"The Mall"}}`)
  sent = each(1..=whole.size)
  outcome = look_up_against([[test_peers.send(0, whole[..sent]), Step { action: :close }]], 1)
  expect outcome.labels == [the_mall]
  expect outcome.arrivals == if sent == whole.size { [1000] } else { [1000, 3000] }
}

test "a server that says nothing is asked again after the timeout" {
  outcome = look_up_against([[]], 1)
  expect outcome.labels == [the_mall] and outcome.arrivals == [1000, 33_000]
}

test "a lookup fails after three attempts, and the next one starts afresh" {
  outcome = look_up_against([reset, reset, reset, reset], 2)
  expect outcome.labels == [none, the_mall]
  expect outcome.arrivals == [1000, 3000, 7000, 13_000, 15_000]
}

test "a wait that the server asks for is obeyed, even by the next lookup" {
  wait = status_with_wait(each(429, 503), 60)
  outcome = look_up_against([wait, wait, wait], 2)
  expect outcome.labels == [none, the_mall]
  expect outcome.arrivals == [1000, 61_000, 121_000, 181_000]
}

test "a wait is obeyed even if the reply that asks for it is cut off" {
  head = "HTTP/1.1 429 Wait\r\nretry-after: 60\r\ncontent-length: 99\r\n\r\n"
  outcome = look_up_against([[test_peers.send(0, head), Step { action: :close }]], 1)
  expect outcome.labels == [the_mall] and outcome.arrivals == [1000, 61_000]
}

test "a wait that comes with a refusal holds back the next lookup" {
  outcome = look_up_against([status_with_wait(403, 60)], 2)
  expect outcome.labels == [none, the_mall] and outcome.arrivals == [1000, 61_000]
}

type FailureStatus = Int where 300 <= it <= 599

test "no request comes during a wait, whichever failure asked for it and however that ends" (
  status: FailureStatus,
  seconds: u8,
) {
  head = "HTTP/1.1 {status} Wait\r\nretry-after: {seconds}\r\n"
  whole = head + any_framing("Slow down, please")
  var reply: List<Step> = [test_peers.send(0, whole[..whole.size - each(0, 12)])]

  // With no action, the server stalls until the request times out.
  if each(none, some(Step { action: :close }), some(Step { action: :reset })) is some(end) {
    reply.push(Step { ..end, after_ms: 10 })
  }

  outcome = look_up_against([reply], 2)

  // The client drops the headers of a redirect that broke off, so that's retried like a lost reply.
  is_broken_redirect = status < 400 and outcome.labels[0] == the_mall
  wait_ms = if is_broken_redirect { 2000 } else { Int(seconds) * 1000 }
  expect outcome.arrivals[1] - outcome.arrivals[0] >= wait_ms
}

test "a wait of more than a day is cut to a day" {
  outcome = look_up_against([status_with_wait(429, 999_999_999)], 1)
  expect outcome.arrivals == [1000, 1000 + 24h.ms()]
}

test "a retry waits for the rate, if that's slower than the backoff" {
  outcome = look_up_against([status_with_wait(429, 1)], 1, Rate { requests: 1, per: 1m })
  expect outcome.arrivals == [60_000, 120_000]
}

fn redirect(status: Int) -> List<Step> {
  head = "HTTP/1.1 {status} Moved\r\nlocation: /maps/reverse/v2\r\ncontent-length: 0\r\n\r\n"
  [test_peers.send(0, head), Step { action: :close }]
}

test "a redirect fails the lookup, since following it would be a request out of turn" {
  outcome = look_up_against([redirect(each(301, 302, 303, 307, 308))], 2)
  expect outcome.labels == [none, the_mall] and outcome.arrivals == [1000, 2000]
}

// An answer after which the server leaves the connection open for another request.
fn answer_and_stay() -> List<Step> {
  body = `{"address":{"road":"The Mall"}}`
  [test_peers.send(0, "HTTP/1.1 200 OK\r\ncontent-length: {body.size}\r\n\r\n{body}")]
}

test "no connection is kept, so a request that's dropped waits its turn to be sent again" {
  dropped = each(reset, [Step { action: :close }])
  outcome = look_up_against([answer_and_stay(), dropped], 2)
  expect outcome.labels == [the_mall, the_mall] and outcome.connections == 3

  // The client gives the server 2 ms to close the first connection, and then closes it itself.
  expect outcome.arrivals == [1000, 2002, 4002]
}

type Reply =
  | good(after_ms: u16)
  | kept_open
  | refused
  | moved
  | broken
  | busy(seconds: u8)
  | dropped
  | partial

type FewRequests = Int where 1 <= it <= 5

fn Reply.steps(self) -> List<Step> {
  match self {
    :good(after_ms) => answer(after_ms)
    :kept_open => answer_and_stay()
    :refused => response_steps(0, 400, "")
    :moved => redirect(302)
    :broken => response_steps(0, 500, "")
    :busy(seconds) => status_with_wait(429, seconds)
    :dropped => reset
    :partial => cut_off
  }
}

test "whatever the server and the network do, no period holds too many requests" (
  replies: [Reply; 8],
  connect_delays_ms: [u8; 8],
  requests: FewRequests,
) {
  rate = Rate { requests, per: each(1s, 1m) }
  dials = connect_delays_ms.map(delay => fake_net.ConnectOutcome.delay(Int(delay) * 10))
  faults = fake_net.Faults { max_delay_ms: 500, short_io_per_1000: 100 }
  arrivals = look_up_against(replies.map(reply => reply.steps()), 8, rate, dials, faults).arrivals
  for start in arrivals {
    expect arrivals.count(at => start <= at < start + rate.per.ms()) <= requests
  }
}
