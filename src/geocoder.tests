// These tests script the server's end of each connection, on a simulated network and clock.
// There, a request takes 1 ms to arrive.
import client
import fake_net
import test_peers { Step, response_steps, with_peers }

with fake_net, Http = client.new_pool(quiet: true)

const one_a_second = Rate { requests: 1, per: 1s }
const london = Position { latitude: 51_507_526, longitude: -127_386 }

// `labels` has none for a lookup that failed. `arrivals` is when each request came, in ms.
data Outcome { labels: List<Label?>, requests: List<Text>, arrivals: List<Int> }

fn answer(after_ms: Int) -> List<Step> {
  response_steps(after_ms, 200, `{"address":{"road":"The Mall"}}`)
}

// Makes `count` lookups. The server responds to each request with the next of `replies`, and
// answers at once when they've run out.
fn look_up_against(
  replies: [List<Step>],
  count: Int,
  rate: Rate = one_a_second,
  dials: [fake_net.ConnectOutcome] = [],
) -> Outcome {
  var requests = List<Text>(), arrivals = List<Int>()
  run = with_peers(
    1000h,
    [test_peers.Server { port: 80, dials }],
    [],
    (event, received) => {
      request = test_peers.read_http_message(edit received) else return []
      requests.push(request)
      arrivals.push(event.at_ms)
      replies.get(requests.size - 1) else answer(0)
    },
    () => look_up_repeatedly(count, rate),
  )
  (labels, counted) = run.result else panic("the lookups didn't finish")
  expect counted == requests.size
  Outcome { labels, requests, arrivals }
}

fn look_up_repeatedly(count: Int, rate: Rate) -> (List<Label?>, Int) {
  var geocoder = Geocoder(server, rate), labels = List<Label?>()
  with Pace = new_pace(rate) {
    for _ in 0..count {
      labels.push(geocoder.look_up(london) catch _ { none })
    }
  }

  (labels, geocoder.requests)
}

const server = web.site("http://geocoder:80/maps")
const the_mall: Label? = :place("The Mall")

test "a lookup asks for the road at the spot" {
  outcome = look_up_against([], 1)
  expect outcome.labels == [the_mall]
  expect outcome.requests[0].starts_with(
    "GET /maps/reverse?format=jsonv2&zoom=17&lat=51.507526&lon=-0.127386 HTTP/1.1"
  )
}

test "each request comes a gap after the start of the run, or after the last reply" {
  outcome = look_up_against([answer(0), answer(4000)], 3, Rate { requests: 4, per: 1s })
  expect outcome.arrivals == [251, 502, 4753]
}

test "a request that's held up in the network isn't followed too closely" {
  expect look_up_against([], 2, dials: [:delay(900), :delay(0)]).arrivals == [1901, 2902]
}

test "a refusal or a reply that can't be read fails that lookup alone" {
  reply = each(response_steps(0, 404, ""), response_steps(0, 200, "<html>"))
  outcome = look_up_against([reply], 2)
  expect outcome.labels == [none, the_mall] and outcome.arrivals == [1001, 2002]
}
