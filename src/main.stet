// The Slow Gem Cutter: an idle workshop where trainees grind faces onto a rough stone. NOTES.md
// lists what must always hold, and README.md says what's proved and what's only tested.

import cores
import random
import settings
import system
import server/auth
import server/config
import server/http
import server/members
import server/private_rows
import server/saved_state
import ./access
import ./accounts
import ./attendant
import ./bench
import ./roster
import ./rough
import ./saved_designs
import ./standings
import ./state { database }
import ./workshop

// Nothing in proofs/ ever runs. These two are imported so that they're proved with the program.
import ./proofs/honesty
import ./proofs/secrecy

// A bench or a design can only be read for its owner, once they've signed in or in a change that's
// made for them. That takes this claim and those in access.stet.
claim never uses private_rows.read_as except [access.viewer_for, access.writer_for]

// So every bench that's saved meets each `proved require` in `save_bench`.
claim never uses private_rows.Private.new except [access.save_bench, access.save_design]

// Nothing else can read a rough, and proofs/secrecy.stet shows that these reveal no unfound flaw.
claim never uses state.State.rough_of except [
  workshop.hand_out,
  workshop.bench_as_of,
  attendant.catch_up,
]

// Only finished work and the appraisal look at a rough's flaws.
claim never uses rough.Rough.hidden_flaws except [
  bench.Bench.work_until,
  bench.Bench.appraise_if_due,
]

// A seeded generator's numbers give away the ones that follow, so only a rough's outline, which
// everyone sees, may come from one.
claim never uses random.new except [rough.pebble]
claim never uses random.stream

// `join` claims that it follows the roster, and these are the ways to add or rename a member.
claim never uses members.sign_up_and_log_in except [accounts.join]
claim never uses members.sign_up
claim never uses members.sign_up_by_name
claim never uses members.add_account
claim never uses members.sign_up_with_identity
claim never uses members.sign_up_as_guest
claim never uses members.add_admin_from_env
claim never uses members.add_admin_from_env_with
claim never uses members.change_name
claim never uses members.set_name

fn add_routes(edit router: http.Router<Text>) {
  accounts.add_routes(edit router)
  workshop.add_routes(edit router)
  saved_designs.add_routes(edit router)
  standings.add_routes(edit router)
  attendant.add_to(edit router)
  router.health("/healthz", () => true)
}

fn sign_in(request: http.SignInRequest) -> auth.SignIn<Text> {
  members.identify_caller(request, database.members())
}

// HOSTS lists the names that the server answers to, DATA is the folder for its data, and ROSTER is
// the file that says who may join.
fn main() {
  system.private_file_modes()  // so that this machine's other users can't read what it saves
  host = settings.host("HOST") else "127.0.0.1"
  port = settings.port("PORT") else 8080
  lab_roster = roster.from_settings()

  http_config = http.Config { max_body: 65_536, logged_params: ["week", "id"] }

  // Retry keys are kept in memory, which one trainee mustn't be able to fill.
  retries = saved_state.Options { idempotency_key_ttl: 24h, max_idempotency_keys_per_caller: 2_000 }

  // Check the settings first, since opening the data may upgrade it, and that can't be undone.
  http_config.validate(host)
  with settings.Given = settings.give(lab_roster), saved_state.Store = database.open(retries) {
    state.upgrade_once()
    cores.each(config.core_count(port), _ => {
      http.serve(
        host,
        port,
        http_config,
        sign_in,
        http.coded_errors,
        add_routes,
        store: database.upkeep(),
      )
    })
  }
}
