// geotag --server URL --rate N --tolerance METERS --out FOLDER [--cache FILE [--offline]]
//   [--bridge N] LOG...
//
// Writes a copy of each ride log, with every point labeled with the road or town that it's on.
import cli
import client
import file_changes { Snapshot }
import io
import settings
import web
import ./batch
import ./bridge { GapSize }
import ./cache_file { CacheFile }
import ./cache_rows { Row }
import ./geocoder { Geocoder, Pace, Period, Rate, RequestCount }
import ./grid { Tolerance }
import ./tagger { CacheAge, CacheSize, Tagger }

// Every request goes through the one function that paces and counts it.
claim never uses network except [Geocoder.send]

// Apart from the cache, a file is only ever written by a whole, durable save, to an output that the
// plan has accepted. If that creates the file, it's private.
claim never uses files except [
  files.read,
  io.make_folders,
  io.lock,
  io.save_private,
  Snapshot.replace_if_unchanged,
  cache_file.open,
  CacheFile.add,
]

claim before Snapshot.replace_if_unchanged(_, path, _, mode) {
  mode == 0o600
    and last batch.plan(_, _) returned jobs
    and jobs.any(job => identical(job.output, path))
}

claim before io.save_private(path, _) {
  last batch.plan(_, _) returned jobs and jobs.any(job => identical(job.output, path))
}

// Labels each point of the ride logs with its road and town.
data Options {
  logs: Logs,                          // CSV files with lat and lon columns
  out: cli.File,                       // the folder for the labeled logs
  server: cli.Setting,                 // the address of a Nominatim server
  tolerance: Tolerance,                // how far from its point a label may be looked up
  rate: RequestCount,                  // how many requests the server allows in each period
  per: Period = 1s,                    // the length of that period
  cache: cli.File?,                    // a file that keeps the answers from one run to the next
  cache_cells: CacheSize = 1_000_000,  // how many cells' answers to keep
  cache_age: CacheAge = 720h,          // how long to keep an answer
  offline: Bool,                       // send nothing, and use only the answers in --cache
  bridge: GapSize?,                    // fill gaps of up to N no_answer rows along one road
} where not offline or cache is not none, "--offline needs --cache"

Options is cli.Cli {
  logs as "LOG"
  out as "--out FOLDER"
  cache as "--cache FILE"
  bridge as "--bridge N"
  server as "--server URL"
  tolerance as "--tolerance METERS"
}

type Logs = List<cli.File> where it.size > 0

const exit_incomplete: u8 = 1
const exit_refused: u8 = 2
const exit_not_saved: u8 = 3

fn server_site(address: cli.Setting) -> web.Site {
  url = settings.parse_url(address.setting())
    else fail cli.invalid("geotag", "--server must be an http:// or https:// address")
  web.site(url) catch e { fail cli.invalid("geotag", "--server: {e}") }
}

// Returns none if the run has no cache file.
fn open_cache(options: Options, jobs: [batch.Job]) -> (CacheFile, List<Row>)? {
  claim if succeeds { (result is none) == (options.cache is none) }
  claim if succeeds and result is some((file, _)) { file.server == options.server.text() }

  // The cache is checked against every log and every output.
  claim before cache_file.open(_, _, others) {
    others.size == 2 * jobs.size and every i in 0..jobs.size {
      identical(others[i], jobs[i].input) and identical(others[jobs.size + i], jobs[i].output)
    }
  }

  path = (try options.cache).path()
  others = jobs.map(job => job.input) + jobs.map(job => job.output)
  cache_file.open(path, options.server.text(), others)
}

// Returns true if every log was read and saved, and no point is left with `no_answer`.
fn run(
  options: Options,
  site: web.Site,
  jobs: [batch.Job],
  take cache: (CacheFile, List<Row>)?,
) -> Bool {
  // The run goes by the options that were given.
  claim before Geocoder.new(_, rate) { rate.requests == options.rate and rate.per == options.per }
  claim before geocoder.new_pace(rate) { rate.requests == options.rate and rate.per == options.per }
  claim before Tagger.new(_, tolerance, max_cells, max_age, is_offline) {
    tolerance == options.tolerance
      and max_cells == options.cache_cells
      and max_age == options.cache_age
      and is_offline == options.offline
  }

  claim before batch.run(_, _, _, bridging) {
    bridging?.max_rows == options.bridge
      and if bridging is some(limits) {
        limits.tolerance == options.tolerance and limits.max_age == options.cache_age
      }
  }

  claim before batch.run(_, _, labeler, _) { (labeler.file is none) == (cache is none) }
  claim if options.offline { web.Client.send never called }

  rate = Rate { requests: options.rate, per: options.per }
  server = Geocoder(site, rate)
  var labeler =
    Tagger(server, options.tolerance, options.cache_cells, options.cache_age, options.offline)
  if take cache is some((file, rows)) { labeler.use_file(file, rows) }

  bridging = options.bridge.map(max_rows => {
    bridge.Limits { max_rows, tolerance: options.tolerance, max_age: options.cache_age }
  })

  // The client is quiet because the tagger reports each cell that fails.
  with Http = client.new_pool(quiet: true), Pace = geocoder.new_pace(rate) {
    batch.run(jobs, options.out.path(), edit labeler, bridging)
  }
}

fn main() -> u8 {
  options = cli.read<Options>("geotag") catch e { return cli.report(e) }
  site = server_site(options.server) catch e { return cli.report(e) }
  jobs = batch.plan(options.logs.map(log => log.path()), options.out.path()) catch e {
    return io.report(exit_refused, "geotag: {e}")
  }

  // This comes first, since the cache may be inside it.
  io.make_folders(options.out.path()) catch e {
    return io.report(exit_not_saved, "geotag: stopped: {e}")
  }

  cache = open_cache(options, jobs) catch e { return io.report(exit_refused, "geotag: {e}") }
  is_complete = run(options, site, jobs, cache) catch e {
    return io.report(exit_not_saved, "geotag: stopped: {e}")
  }

  if is_complete { 0 } else { exit_incomplete }
}
