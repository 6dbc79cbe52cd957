// Starts the built server and calls its routes, for run.stet and slow/exceptions.stet. The
// program's path is in PROGRAM, and its address in URL.
import exec
import json { Json }
import settings
import web

data Login is Json { name: Text, password: Text }
data Session is Json { id: Text, token: Text }
data Appointment is Json { role: Text }
data NewTerm is Json { text: Text, kind: Text }
data Draft is Json { title: Text, description: Text }
data Decision is Json { version: Int, verdict: Text }
data Appeal is Json { version: Int, flag: Int = 0, phrase: Text? }
data Ruling is Json { version: Int, outcome: Text = "upheld", overturn: Bool }
data Ignored is Json {}

pub data Passage is Json { start: Int, end: Int, text: Text }
pub data Flag is Json { kind: Text, passages: List<Passage> }
pub data Listing is Json { id: Text, status: Text, version: Int, flags: List<Flag> }

const admin_name: Literal = "admin"
const admin_password: Literal = "the admin's password"

// Waits until the server says that it's ready.
pub fn start() -> exec.Child {
  program = settings.program("PROGRAM") else panic("PROGRAM isn't set")
  options = exec.Start {
    output: :pipe,
    settings: [
      exec.EnvVar { name: "ADMIN_NAME", value: "{admin_name}" },
      exec.EnvVar { name: "ADMIN_PASSWORD", value: "{admin_password}" },
    ],
    overrides: exec.any_environment(),
  }

  :started(server) = exec.start(program, options) else panic("the server didn't start")
  if Exec.stream(server, :output)?.next() is none { panic("the server didn't start") }
  server
}

pub fn stop(server: exec.Child) {
  if exec.stop(server, :term, 10s) is not :exited(0) { panic("the server didn't stop cleanly") }
}

pub fn log_in_as_admin() -> web.Client {
  signed_in(open_session("/login", Login { name: admin_name, password: admin_password }))
}

pub fn join(name: Str) -> web.Client { signed_in(open_session("/join", login_of(name))) }

// Has someone join, and gives them a role.
pub fn appoint(admin: web.Client, name: Str, role: Str) -> web.Client {
  id = open_session("/join", login_of(name)).id
  put(admin, "/members/{id}/role", json.encode(Appointment { role }))
  signed_in(open_session("/login", login_of(name)))
}

pub fn restrict(admin: web.Client, text: Str, kind: Str = "prohibited") {
  _ = admin.post_json<Ignored>("/terms", json.encode(NewTerm { text, kind }))
}

pub fn submit(seller: web.Client, title: Str, description: Str) -> Listing {
  seller.post_json<Listing>("/listings", json.encode(Draft { title, description }))
}

pub fn reword(seller: web.Client, listing: Listing, title: Str, description: Str) {
  put(seller, "/listings/{listing.id}", json.encode(Draft { title, description }))
}

pub fn withdraw(seller: web.Client, listing: Listing) {
  _ = seller.request("/listings/{listing.id}", web.Request { method: "DELETE" })
}

pub fn decide(staff: web.Client, listing: Listing, verdict: Str) -> Listing {
  decision = Decision { version: listing.version, verdict }
  staff.post_json<Listing>("/listings/{listing.id}/decisions", json.encode(decision))
}

// Appeals the listing's first flag.
pub fn appeal(seller: web.Client, listing: Listing, phrase: Text?) -> Listing {
  body = json.encode(Appeal { version: listing.version, phrase })
  seller.post_json<Listing>("/listings/{listing.id}/appeals", body)
}

pub fn uphold(staff: web.Client, listing: Listing, overturn: Bool = false) -> Listing {
  body = json.encode(Ruling { version: listing.version, overturn })
  staff.post_json<Listing>("/listings/{listing.id}/rulings", body)
}

pub fn put(caller: web.Client, path: Url, body: Str) {
  _ = caller.request(path, web.Request { method: "PUT", body: :json(body) })
}

pub fn character(code: Int) -> Char { Char.of(u32(code)) else panic("a surrogate") }

fn login_of(name: Str) -> Login { Login { name, password: "a long password" } }

fn server_url() -> Url { settings.url("URL") else panic("URL isn't set") }

fn open_session(path: Url, login: Login) -> Session {
  web.Client { site: web.site(server_url()) }.post_json<Session>(path, json.encode(login))
}

fn signed_in(session: Session) -> web.Client {
  url = server_url()
  web.Client { site: web.site(url), auth: web.bearer_from_secret(session.token, url) }
}
