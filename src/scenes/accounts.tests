// Sessions, and deleting an account.
import server/scenarios { day, wait }
import ../main { with_server }
import ./helpers { sign_up, try_to_leave }

test "an old session needs the password to delete the account" with scenarios {
  with_server(() => {
    ann = sign_up("ann")
    wait(day)
    expect ann.delete("/me").status() == 403
    left = if each(true, false) {
      try_to_leave(ann, "ann")
    } else {
      ann.call("DELETE", "/me", "password=ann+password", :form)
    }

    expect left.status() == 204
  })
}
