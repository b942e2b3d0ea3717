// The steps that the tests share, and their ways of reading back what happened.
import calls { Seen }
import test_tabs { BrowserTab, css }
import time { Date }
import server/scenarios {
  Checkpoint, Reply, TestClient, anonymous, as_user, becomes_true, checkpoint, last_as_reply,
}
import ../share/half_days { HalfDay }
import ../share/joining { anyone_may_join }
import ./account
import ./buildings { Details }
import ./home_times
import ./jobs { Job, JobUrgency }
import ./on_behalf { Resident }
import ./people
import ./proposals { Proposal }
import ./repairs { OwnRepair }
import ./reset
import ./roles { Role }
import ./rows { JobMinutes }
import ./tenancies { Tenancy }
import ./visits { Remaining }

// ## Days

// A scene starts on Monday, March 1, 2027, just after 9:00 UTC. These give that month's half days.
pub fn morning(day: time.Day) -> HalfDay { HalfDay(march(day), :morning) }
pub fn afternoon(day: time.Day) -> HalfDay { HalfDay(march(day), :afternoon) }

fn march(day: time.Day) -> Date { Date { year: 2027, month: 3, day } }

// ## Accounts

// `Server.FILE.NAME(…)` makes the call that the page would. A client's `send` sends it and returns
// the result, or fails as it would on the page. `post_call` returns the whole reply.
pub fn joined(name: Str) -> TestClient {
  if not anyone_may_join { return invited(name).0 }
  since = checkpoint()
  _ = post_join(name, none)
  as_user(name).with_login(post_join(name, mailed_code(name, since)))
}

pub fn post_join(name: Str, code: Text?) -> Reply {
  anonymous().post_call(Server.account.join(name, "{name}@example.com", "a-password", code))
}

// The first manager is `signed_in("admin")`, after the address that `play` gives them.
pub fn signed_in(name: Str) -> TestClient {
  signing_in = Server.account.sign_in("{name}@example.com", "a-password")
  as_user(name).with_login(anonymous().post_call(signing_in))
}

// Returns someone whom the first manager has invited, and their account's id.
pub fn invited(name: Str, role: Role = :tenant, full_name: Str? = none) -> (TestClient, Text) {
  (manager, since) = (signed_in("admin"), checkpoint())
  manager.send(Server.people.invite(full_name else name, "{name}@example.com", role))
  anonymous().send(Server.reset.set_password(mailed_code(name, since), "a-password"))
  (signed_in(name), id_of(manager, name))
}

pub fn id_of(staff: TestClient, name: Str) -> Text {
  everyone = staff.send(Server.people.list())
  copy (everyone.first_where(it => it.email == "{name}@example.com") else panic("not listed")).id
}

pub fn sign_in_by_form(tab: BrowserTab, name: Str, password: Str) {
  tab.type("Email", "{name}@example.com")
  tab.type("Password", password)
  tab.click("Sign in")
}

// ## Homes

pub fn add_building(caretaker: TestClient, name: Str) -> Text {
  caretaker.send(Server.buildings.add(Details { name, address: "1 {name} Road" }))
}

// Returns a new tenant, whose home the caretaker has confirmed.
pub fn tenant(caretaker: TestClient, name: Str, building_id: Str, apartment: Str) -> TestClient {
  newcomer = joined(name)
  newcomer.send(Server.tenancies.ask(building_id, apartment))
  caretaker.send(Server.tenancies.confirm(tenancy_of(newcomer)))
  newcomer
}

pub fn tenancy_of(person: TestClient) -> Seen<Tenancy> {
  Seen.of(person.send(Server.account.me()).home else panic("they have no home"))
}

pub type Removal = move_out | disable

pub fn remove(kit: TestClient, home: Seen<Tenancy>, removal: Removal) {
  match removal {
    :move_out => kit.send(Server.tenancies.end(home))
    :disable => kit.send(Server.people.set_disabled(home.value.tenant_id, true))
  }
}

// ## Repairs

pub fn reported(reporter: TestClient, title: Str, may_use_key: Bool = false) -> Text {
  reporter.send(Server.repairs.report(title, "", may_use_key))
}

// The tenant reports a repair, and the caretaker gives it a length. Returns its id.
pub fn add_job(
  kit: TestClient,
  reporter: TestClient,
  title: Str,
  minutes: JobMinutes,
  may_use_key: Bool = false,
) -> Text {
  id = reported(reporter, title, may_use_key: may_use_key)
  kit.send(Server.jobs.set_length(id, minutes))
  id
}

pub fn reported_for(kit: TestClient, name: Str, title: Str) -> Text {
  kit.send(Server.on_behalf.report(resident_named(kit, name), title, ""))
}

pub fn resident_named(kit: TestClient, name: Str) -> Seen<Resident> {
  everyone = kit.send(Server.people.list())
  Seen.of(everyone.first_where(it => it.name == name)?.resident else panic("they aren't offered"))
}

pub fn own(reporter: TestClient, id: Str) -> OwnRepair {
  listed = reporter.send(Server.repairs.mine())
  copy (listed.first_where(repair => repair.id == id) else panic("it isn't theirs"))
}

pub fn job(kit: TestClient, title: Str) -> jobs.Job {
  every_job = kit.send(Server.jobs.list(false)) + kit.send(Server.jobs.list(true))
  copy (every_job.first_where(it => it.title == title) else panic("there's no such job"))
}

// ## Urgency

pub fn make_urgent(kit: TestClient, title: Str, is_urgent: Bool = true) {
  kit.send(Server.jobs.set_urgent(seen_urgency(kit, title), is_urgent))
}

pub fn seen_urgency(kit: TestClient, title: Str) -> Seen<JobUrgency> {
  Job { id, urgency, .. } = job(kit, title)
  Seen.of(JobUrgency { id, urgency })
}

// What each of their open repairs says of its urgency, newest first.
pub fn urgency_shown(resident: TestClient) -> List<Text> {
  tab = resident.open_tab("/")
  shown = tab.texts(css("article .urgency"))
  tab.close()
  shown
}

// ## Ticks and the key

pub fn tick(tenant: TestClient, times: [HalfDay]) {
  for half_day in times { _ = tenant.send(Server.home_times.set(half_day, true)) }
}

// They agree to give up any booking that this ends.
pub fn untick(tenant: TestClient, half_day: HalfDay) {
  expect tenant.send(Server.home_times.set(half_day, false, half_day)) is none
}

pub fn ticked(tenant: TestClient) -> List<HalfDay> {
  tenant.send(Server.home_times.mine()).filter(it => it.is_home).map(it => it.half_day)
}

pub fn allow_key(reporter: TestClient, id: Str) {
  _ = reporter.send(Server.repairs.set_key(id, true))
}

// They agree to give up any booking that this ends.
pub fn take_back_key(reporter: TestClient, id: Str) {
  asked = reporter.send(Server.repairs.set_key(id, false)) else return
  expect reporter.send(Server.repairs.set_key(id, false, asked)) is none
}

// ## Proposals and visits

pub fn offered(kit: TestClient, building_id: Str, half_day: HalfDay) -> Proposal? {
  all = kit.send(Server.proposals.board()).offers.map(it => it.proposal)
  copy (try all.first_where(it => it.building_id == building_id and it.half_day == half_day))
}

pub fn titles_offered(kit: TestClient, building_id: Str, half_day: HalfDay) -> List<Text> {
  proposal = offered(kit, building_id, half_day) else return []
  proposal.stops.map(stop => kit.send(Server.jobs.one(stop.job_id)).title)
}

pub fn seen_offer(kit: TestClient, building_id: Str, half_day: HalfDay) -> Seen<Proposal> {
  Seen.of(offered(kit, building_id, half_day) else panic("nothing is offered then"))
}

pub fn book(kit: TestClient, building_id: Str, half_day: HalfDay) {
  kit.send(Server.visits.confirm(seen_offer(kit, building_id, half_day)))
}

// The titles are those of the jobs that the caretaker saw were left in the visit, in its order.
pub fn call_off(kit: TestClient, half_day: HalfDay, titles: [Text]) {
  job_ids = titles.map(title => job(kit, title).id)
  kit.send(Server.visits.call_off(Seen.of(Remaining { half_day, job_ids })))
}

pub fn booked_titles(kit: TestClient) -> List<Text> {
  kit.send(Server.jobs.list(false)).filter(it => it.status is :booked(_)).map(it => it.title)
}

// ## Mail

// How a mail about a visit ends, unless its tenant has been moved out or disabled.
pub const mail_closing = "\n\nYou can change your times at https://app.example"

pub const wednesday_is_off = "What was still planned for you on Wednesday afternoon, Mar 3 is off."

// The whole text of each mail that they've been sent, in alphabetical order.
pub fn mails_to(name: Str, since: Checkpoint) -> List<Text> {
  sent = since.outgoing_calls("MAIL {name}@example.com")
  sent.map(it => it.body.trim().lines().join("\n")).sorted()
}

// The subject of each mail that they've been sent.
pub fn subjects_to(name: Str, since: Checkpoint) -> List<Text> {
  since.outgoing_calls("MAIL {name}@example.com").map(it => it.header("subject"))
}

// The From line of each mail that they've been sent.
pub fn senders_to(name: Str, since: Checkpoint) -> List<Text> {
  since.outgoing_calls("MAIL {name}@example.com").map(it => it.header("from"))
}

// Returns the code in the newest mail to them, which starts with that or with a link that ends in
// it.
pub fn mailed_code(name: Str, since: Checkpoint) -> Text {
  to_them: Text = "MAIL {name.lower_ascii()}@example.com"
  expect becomes_true(20s, () => not since.outgoing_calls(to_them).is_empty())
  line = copy last_as_reply(since.outgoing_calls(to_them)).body.lines()[0]
  Text(line.cut('#').1 else line)
}
