// The slowest test by far. It has a file of its own, so that the others can be run without it.
import server/request_search
import server/scenarios
import ./access { set_up_team }
import ./scenes { with_server }

test "no sequence of requests breaks a rule" (seed: request_search.Seed) with scenarios {
  set_time_limit(5m)
  never_saves = ["POST /vocabularies/:vocabulary/terms/:term*/split-preview"]
  request_search.run(with_server, seed, set_up_team, except: never_saves)
}
