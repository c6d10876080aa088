// Sessions, and deleting an account.
import server/scenarios { day, wait }
import ../main { with_server }
import ./helpers { log_in, set_clock, sign_up, try_to_leave }

test "an old session needs the password to delete the account" with scenarios {
  with_server(() => {
    ann = sign_up("ann")
    wait(day)
    expect ann.delete("/me").status() == 403
    left = if each(true, false) {
      try_to_leave(ann, "ann")
    } else {
      ann.call("DELETE", "/me", "password=ann+password", :form)
    }

    expect left.status() == 204
  })
}

test "a token ends after 30 days, even if it's used, and logging in gives another" with scenarios {
  with_server(() => {
    set_clock("2027-03-01T10:00:00Z")
    ann = sign_up("ann")
    for (moment, status) in [("03-15T10", 200), ("03-31T09", 200), ("03-31T11", 401)] {
      set_clock("2027-{moment}:00:00Z")
      expect ann.get("/designs").status() == status
    }

    expect log_in("ann").get("/designs").status() == 200
  })
}
