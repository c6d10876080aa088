// Signing up, logging in and leaving.
import error
import server/account
import server/http { Anyone, NoLimit, Request, Response, SignedIn }
import server/members
import server/verbs { Verbs }
import ./roster
import ./state { database, State }

pub fn add_routes(edit router: http.Router<Text>) {
  router.write("POST /logout", log_out)

  // These hash a password, so they get a longer time limit.
  router.with(members.slow, group => {
    group.write("POST /join", join)
    group.write("POST /login", log_in)
    group.write("DELETE /me", leave)
  })

  members.on_removed(edit router, database, State.remove_member)
}

// server/members limits the rate of these two itself, though it never sees a wrong code.
fn join(_: Anyone<NoLimit>, request: Request) -> Response {
  // With a roster, an account is only made for a listed name whose own code was sent.
  claim before members.sign_up_and_log_in(_, joining, _, _) {
    any roster.in_force() returned given {
      if given is some(listed) {
        any account.text_in(_, field) returned code {
          field == "code" and listed.admits(joining.name, code)
        }
      }
    }
  }

  // The roster comes first, or sign-up's 409 would tell a stranger which names are taken.
  login = admitted_login(request)
  members.sign_up_and_log_in(request, login, database, (_, new) => new.to_member().to_response())
}

fn log_in(_: Anyone<NoLimit>, request: Request) -> Response {
  members.log_in_by_name(request, database)
}

fn log_out(caller: SignedIn<Text>, request: Request) -> Response {
  members.log_out(request, caller, database)
}

// Ten minutes after logging in, a member has to send their password to do this.
fn leave(caller: SignedIn<Text>, request: Request) -> Response {
  password = account.password_if_sent(request)
  members.delete_account(request, caller, password, database, password_grace: 600s)
}

// The name and password that a request may join with. With a roster, a name or a code that's
// missing or unreadable gets the same answer as a wrong one.
fn admitted_login(request: Request) -> members.Login {
  listed = roster.in_force() else return members.login_in(request, "name")
  not_enrolled = error.forbidden("Joining takes a listed name and its code.", code: "not_enrolled")
  name = account.text_in(request, "name") catch _ { fail not_enrolled }
  code = account.text_in(request, "code") catch _ { fail not_enrolled }
  if not listed.admits(name, code) { fail not_enrolled }
  members.Login(name, account.password_in(request))
}
