// Joining and collecting with a roster and without one, and rosters that stop the server.
import tasks
import server/scenarios {
  CommandResult, Reply, anonymous, as_user, checkpoint, count_writes_containing, day, main_host,
  move_clock, run_command, start, wait, write_file,
}
import ../main { before_first_start, with_server }
import ./helpers { collect, cut, join, leave, log_in, refusal, sign_up, trainee, try_to_log_in }

const anns_code = "quartz-7391-lap"
const bos_code = "garnet-2208-dop"
const the_roster = "quartz-7391-lap ann\ngarnet-2208-dop bo li\n"

fn start_with_roster(contents: Str) {
  write_file("roster.txt", contents)
  start(["ROSTER=roster.txt"])
}

// Joins as Ann, with any JSON value for her code.
fn join_by_json(code: Str) -> Reply {
  anonymous().post("/join", `{"name":"ann","password":"ann password","code":` + code + `}`)
}

fn has_data_folder() -> Bool { main_host().edit_disk(disk => disk.is_folder("lab")) }

test "without a roster, a code is ignored" with scenarios {
  with_server(() => {
    expect join_by_json(each(`"anything"`, "7", "null")).status() == 200
  })
}

test "without a roster, a name that can't be read is a bad name" with scenarios {
  with_server(() => {
    for body in [`{"password":"ann password"}`, `{"name":7}`, "[]"] {
      expect refusal(anonymous().post("/join", body)) == "400 bad_name"
    }
  })
}

test "with a roster, joining takes a listed name and its own code" with scenarios {
  with_server(() => {
    since = checkpoint()
    start_with_roster(the_roster)
    var refused: List<Reply> = [
      join("ann"),
      join("ann", bos_code),
      join("cyd", anns_code),
      join("\u{430}nn", anns_code),
    ]
    for name in ["ann", "cyd", "\u{430}nn"] { expect try_to_log_in(name).status() == 401 }

    admitted = [join("Ann", anns_code), join("bo li", bos_code), join("ann", anns_code)]
    expect admitted[0].status() == 200 and admitted[1].status() == 200
    expect refusal(admitted[2]) == "409 taken"

    // The answer is the same though the name is taken, or the request has other mistakes.
    refused.extend([join("ann", bos_code), join("a/b", anns_code), join(anns_code, "ann")])
    for code in ["7", "null", `"\u0000"`, "[\"{anns_code}\"]"] { refused.push(join_by_json(code)) }
    for body in [`{"name":"ann"}`, `{}`, anns_code] {
      refused.push(anonymous().post("/join", body))
    }

    for reply in refused {
      expect refusal(reply) == "403 not_enrolled" and reply.body == refused[0].body
    }

    wait(1m)
    for code in [anns_code, bos_code] {
      expect not (refused + admitted).any(reply => reply.contains(code))
      expect since.places_reached(code) == [] and not since.output().contains(code)
      expect count_writes_containing(code) == 0
    }
  })
}

test "an empty roster isn't the same as none" with scenarios {
  with_server(() => {
    start_with_roster("")
    expect refusal(join("ann", anns_code)) == "403 not_enrolled"
  })
}

test "a code works again after leaving, for one account and no second stone" with scenarios {
  with_server(() => {
    start_with_roster(the_roster)
    ann = as_user("ann").with_login(join("ann", anns_code))
    expect collect(ann).status() == 201
    leave(ann, "ann")
    expect refusal(join("ann")) == "403 not_enrolled"

    statuses = simulate(only: [], () => {
      tasks.map_index(2, at => join(["ann", "ANN"][at], anns_code).status())
    })

    expect statuses.sorted() == [200, 409]
    rejoined = log_in(if statuses[0] == 200 { "ann" } else { "ANN" })
    expect refusal(collect(rejoined)) == "409 already_collected"
  })
}

test "an account that's older than the roster needs to be listed only to collect" with scenarios {
  with_server(() => {
    _ = (sign_up("Ann"), trainee("cyd"))
    start_with_roster(the_roster)
    (ann, cyd) = (log_in("Ann"), log_in("cyd"))
    expect collect(ann).status() == 201
    expect refusal(collect(cyd)) == "403 not_enrolled"
    expect cut(cyd, 0, 0, 6_600).status() == 201

    move_clock(day * 7)
    wait(5s)
    past = cyd.get("/standings/2027-03-01")
    expect past.json_at("is_final") == "true" and past.int_at("standings.size") == 2
    expect collect(ann).status() == 201
    expect refusal(collect(cyd)) == "403 not_enrolled"
    stone = cyd.get("/stones/2027-03-01")
    expect stone.int_at("finished.size") == 1
    expect stone.json_at("appraisal") == cyd.get("/appraisals").json_at("appraisals.0.appraisal")
    leave(cyd, "cyd")
  })
}

test "a bad roster stops the server before it touches its data" with scenarios {
  before_first_start(() => {
    missing = run_command("ROSTER=roster.txt")
    expect missing.exit_code == 2 and missing.stderr.contains("roster.txt")
    for line in ["topaz-5512-wax ANN", "elevenchars cyd", "topaz-5512-wax"] {
      write_file("roster.txt", "{the_roster}{line}\n")
      CommandResult { exit_code, stdout, stderr } = run_command("ROSTER=roster.txt")
      expect exit_code == 2 and stdout == "" and stderr.contains("line 3")
      for code in [anns_code, bos_code, line.cut(' ').0] { expect not stderr.contains(code) }
    }

    expect not has_data_folder()
    start_with_roster("{the_roster}twelve-chars cyd\n\n".replace("\n", "\r\n"))
    expect join("cyd", "twelve-chars").status() == 200 and has_data_folder()
  })
}

test "two rosters that each began with a byte order mark can be joined" with scenarios {
  with_server(() => {
    start_with_roster("\u{feff}quartz-7391-lap ann\n\u{feff}garnet-2208-dop bo li\n\u{feff}")
    expect join("ann", anns_code).status() == 200 and join("bo li", bos_code).status() == 200
  })
}

test "a byte order mark can't hide in a code, or make a short one long enough" with scenarios {
  before_first_start(() => {
    line = each("garnet-\u{feff}2208-dop bo li", "\u{feff}elevenchars cyd")
    write_file("roster.txt", "quartz-7391-lap ann\n{line}\n")
    CommandResult { exit_code, stdout, stderr } = run_command("ROSTER=roster.txt")
    expect exit_code == 2 and stdout == "" and stderr.contains("line 2") and not has_data_folder()
    for part in [anns_code, "garnet", "2208", "elevenchars"] { expect not stderr.contains(part) }
  })
}
