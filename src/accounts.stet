// Signing up, logging in and leaving. A researcher's name is their email address, which they have
// to show is theirs, so that nobody can have results mailed to a stranger.
import error
import json { Json }
import smtp
import server/account
import server/email_codes
import server/http { Anyone, NoLimit, Request, Response, SignedIn }
import server/jobs
import server/members
import server/saved_state { Draft }
import server/verbs { Verbs }
import ./outbox
import ./state { database, State }

pub const options = members.Options { names: :confirmed_emails }

pub fn add_routes(edit router: http.Router<Text>) {
  router.write("POST /codes", request_code)
  router.write("POST /logout", log_out)

  // These hash a password, so they get a longer time limit.
  router.with(members.slow, group => {
    group.write("POST /join", join)
    group.write("POST /login", log_in)
    group.write("DELETE /me", leave)
  })

  router.background(() => email_codes.send_codes(database, mail_code))
  database.background(edit router, operator => {
    members.clean_up_removed(operator, database, State.remove_member)
  })
}

data CodeRequest is Json { email: Text }

// The library limits the rate of this route, and of the next two.
fn request_code(_: Anyone<NoLimit>, request: Request, form: CodeRequest) -> Response {
  email_codes.request(request, form.email, database)
  http.empty(202)
}

fn mail_code(address: smtp.Address, code: Str) {
  message = outbox.Message {
    subject: "Your sign-up code",
    text: "Your code is: {code}\n\nIt works for an hour. If you didn't ask for it, ignore this.\n",
  }

  jobs.require_sent(outbox.try_send(address, "", message))
}

data SignUp is Json { email: Text, password: account.Password, code: Text }

fn join(_: Anyone<NoLimit>, request: Request, form: SignUp) -> Response {
  // Check the code first, so that only an address's owner can learn whether it has an account.
  if not email_codes.is_valid(form.email, form.code, database) {
    fail error.forbidden("that code is wrong or has expired", code: "bad_code")
  }

  login = members.Login(form.email, form.password)
  members.sign_up_and_log_in(request, login, database, (Draft { tx, .. }, member) => {
    email_codes.confirm(edit tx, member.owner(), form.code, database)
    http.json(201, json.object().put("email", member.name).finish())
  })
}

data Credentials is Json { email: Text, password: account.Password }

fn log_in(_: Anyone<NoLimit>, request: Request, form: Credentials) -> Response {
  members.log_in(request, members.Login(form.email, form.password), database, (_, member) => {
    http.json(200, json.object().put("email", member.name).finish())
  })
}

fn log_out(caller: SignedIn<Text>, request: Request) -> Response {
  members.log_out(request, caller, database)
}

// Ten minutes after logging in, a researcher has to send their password to do this.
fn leave(caller: SignedIn<Text>, request: Request) -> Response {
  password = account.password_if_sent(request)
  members.delete_account(request, caller, password, database, password_grace: 600s)
}
