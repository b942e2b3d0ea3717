import calls { Edit, Seen }
import server/access_test { Customer }
import server/scenarios { TestClient, anonymous, checkpoint }
import server/two_worlds
import ./helpers {
  add_building, add_job, afternoon, book, invited, joined, mailed_code, make_urgent, morning,
  offered, resident_named, signed_in, tenancy_of, tenant, tick, untick,
}
import ./home_times
import ./hours
import ./jobs { JobStatus }
import ./main { play }
import ./on_behalf { Resident }
import ./people
import ./repairs
import ./reset
import ./scenes { Estate, Street, estate, full_visit }
import ./tenancies
import ./visits { Remaining }

// This fails if a user can see or change what's another's, or use what's only for staff. It finds
// each export by itself. What's meant for everyone is listed here.
test "each route keeps users apart" with scenarios {
  set_time_limit(5m)
  access_test.run(play, set_up_users, [
    :shared("/_calls/account/join"),
    :shared("/_calls/reset/*"),
    :shared_reply("/_calls/buildings/list"),
  ])
}

// The test above lets a `:shared` route send anything. This one plays a scene twice, changing only
// a secret, and fails if any route then sends an outsider something different.
test "only staff can tell what a member's email address is" with scenarios {
  set_time_limit(5m)
  two_worlds.run(play, worlds => {
    (manager, (bo, bo_id)) = (signed_in("admin"), invited("bo"))
    _ = worlds.secretly_either(
      owner: manager,
      outsiders: [bo, anonymous()],
      () => manager.post_call(Server.people.invite("Ann", "ann@example.com", :tenant)),
      () => manager.post_call(Server.people.invite("Ann", "amy@example.com", :tenant)),
    )

    for outsider in [bo, anonymous()] {
      try_reporting(outsider, Seen.of(Resident {
        tenant_id: bo_id,
        building_id: "",
        apartment: "1",
      }))
    }
  })
}

// two_worlds can't make up a mailed code. The account is a spare one, since a reset signs its owner
// out, and an outsider who's signed out would be refused everything in both worlds.
fn reset_a_password(outsiders: [TestClient]) {
  _ = joined("spare")
  for outsider in outsiders {
    since = checkpoint()
    outsider.send(Server.reset.send_link("spare@example.com"))
    outsider.send(Server.reset.set_password(mailed_code("spare", since), "another-password"))
  }
}

// For the caretaker, each of the first three would show whether these jobs are booked then.
fn try_the_desk(outsider: TestClient, half_day: HalfDay, job_ids: [Text]) {
  booked = JobStatus { id: job_ids[0], status: :booked(half_day) }
  replies = [
    outsider.post_call(Server.jobs.reopen(Seen.of(booked))),
    outsider.post_call(Server.visits.mark(half_day, job_ids[0], :done)),
    outsider.post_call(Server.visits.call_off(Seen.of(Remaining { half_day, job_ids }))),
    outsider.post_call(Server.hours.set_time_zone("Europe/Berlin")),
  ]
  expect replies.all(reply => reply.status() == 403)
}

// For the caretaker, a refusal would show where this tenant lives, and how many repairs they have.
fn try_reporting(outsider: TestClient, tenant: Seen<Resident>) {
  expect outsider.send(Server.on_behalf.report(tenant, "Tap", "")) fails e
    and e.kind is :forbidden | :signed_out
}

test "a tenant can't tell when a neighbor is home" with scenarios {
  set_time_limit(5m)
  two_worlds.run(play, worlds => {
    Estate { ann, bo, .. } = estate()
    _ = worlds.secretly(owner: bo, outsiders: [ann, anonymous()], () => {
      untick(bo, afternoon(3))
      bo.post_call(Server.home_times.set(morning(2), true))
    })

    reset_a_password([ann, anonymous()])
  })
}

test "a tenant can't tell that a neighbor has left the visit that they shared" with scenarios {
  set_time_limit(5m)
  two_worlds.run(play, worlds => {
    Estate { kit, ann, bo, alder, .. } = estate()
    book(kit, alder, morning(2))
    door = helpers.job(kit, "Door").id
    _ = worlds.secretly(
      owner: bo,
      outsiders: [ann],
      () => bo.post_call(Server.repairs.set_key(door, false, morning(2))),
    )
    reset_a_password([ann])
  })
}

test "a tenant can't tell that a neighbor is being visited, or what the notes say" with scenarios {
  set_time_limit(5m)
  two_worlds.run(play, worlds => {
    Estate { kit, ann, alder, .. } = estate()
    (tap, for_bo) =
      (helpers.job(kit, "Tap").id, offered(kit, alder, morning(4)) else panic("Bo is home"))
    neighbor = resident_named(kit, "bo")
    _ = worlds.secretly(owner: kit, outsiders: [ann], () => {
      _ = kit.send(Server.jobs.set_notes(tap, Edit.of("", "Broke it herself")))
      kit.post_call(Server.visits.confirm(Seen.of(for_bo)))
    })

    try_the_desk(ann, for_bo.half_day, for_bo.stops.map(stop => stop.job_id))
    try_reporting(ann, neighbor)
    reset_a_password([ann])
  })
}

test "a tenant can't tell that a neighbor has allowed the key, even by trying their repair"
    with scenarios {
  set_time_limit(5m)
  two_worlds.run(play, worlds => {
    Estate { kit, ann, bo, .. } = estate()
    window = helpers.job(kit, "Window").id
    _ = worlds.secretly(
      owner: bo,
      outsiders: [ann],
      () => bo.post_call(Server.repairs.set_key(window, true)),
    )
    expect ann.send(Server.repairs.set_key(window, true)) fails e and e.kind is :not_found
    expect ann.send(Server.repairs.cancel(window)) fails e and e.kind is :not_found
    reset_a_password([ann])
  })
}

test "a tenant can't tell that a neighbor has asked to hurry a repair" with scenarios {
  set_time_limit(5m)
  two_worlds.run(play, worlds => {
    Estate { kit, ann, bo, .. } = estate()
    asking = Server.repairs.ask_to_hurry(helpers.job(kit, "Window").id)
    _ = worlds.secretly(owner: bo, outsiders: [ann], () => bo.post_call(asking))
    expect ann.send(asking) fails e and e.kind is :not_found
    reset_a_password([ann])
  })
}

test "a tenant can't tell that the caretaker has reported a repair for a neighbor" with scenarios {
  set_time_limit(5m)
  two_worlds.run(play, worlds => {
    Estate { kit, bo, .. } = estate()
    neighbor = resident_named(kit, "ann")
    _ = worlds.secretly(
      owner: kit,
      outsiders: [bo],
      () => kit.post_call(Server.on_behalf.report(neighbor, "Hinge", "Squeaks")),
    )
    try_reporting(bo, neighbor)
    try_the_desk(bo, morning(2), [helpers.job(kit, "Bulb").id])
    reset_a_password([bo])
  })
}

test "a tenant can't tell being pushed out by an urgent job from being taken off by hand"
    with scenarios {
  set_time_limit(5m)
  two_worlds.run(play, worlds => {
    Street { kit, ann, bo, alder, .. } = full_visit()
    (door, tap) = (helpers.job(kit, "Door").id, helpers.job(kit, "Tap").id)
    _ = worlds.secretly_either(
      owner: kit,
      outsiders: [ann, bo],
      () => {
        make_urgent(kit, "Leak")
        kit.post_call(
          Server.visits.confirm(Seen.of(offered(kit, alder, morning(2)) else panic("Cy is home")))
        )
      },
      () => {
        kit.send(Server.visits.mark(morning(2), door, :taken_off))
        kit.post_call(Server.visits.mark(morning(2), tap, :taken_off))
      },
    )

    leak = helpers.job(kit, "Leak").id
    for neighbor in [ann, bo] { try_the_desk(neighbor, morning(2), [leak]) }
    reset_a_password([ann, bo])
  })
}

test "nobody can tell when the caretaker works without a confirmed home" with scenarios {
  set_time_limit(5m)
  two_worlds.run(play, worlds => {
    Estate { kit, bo, alder, .. } = estate()
    (mal, di) = (joined("mal"), joined("di"))
    di.send(Server.tenancies.ask(alder, "4D"))
    kit.send(Server.tenancies.end(tenancy_of(bo)))
    for_ann = offered(kit, alder, morning(2)) else panic("Ann is home")
    (outsiders, di_id) = ([bo, mal, di], tenancy_of(di).value.tenant_id)
    _ = worlds.secretly(owner: kit, outsiders: outsiders, () => {
      kit.send(Server.hours.set_usual(3, :afternoon, 0))
      kit.post_call(Server.hours.set(morning(2), 0))
    })

    for outsider in outsiders {
      try_the_desk(outsider, morning(2), for_ann.stops.map(stop => stop.job_id))
      expect outsider.post_call(Server.visits.confirm(Seen.of(for_ann))).status() == 403
      expect outsider.post_call(Server.people.withdraw(di_id)).status() == 403
    }

    reset_a_password(outsiders)
  })
}

const only_for_staff: List<Text> = [
  "/_calls/buildings/add",
  "/_calls/buildings/update",
  "/_calls/diary/*",
  "/_calls/hours/*",
  "/_calls/jobs/*",
  "/_calls/on_behalf/*",
  "/_calls/people/*",
  "/_calls/proposals/*",
  "/_calls/tenancies/confirm",
  "/_calls/tenancies/end",
  "/_calls/visits/*",
]

// List what a lower role may use after `except`, so that a route that's added later is refused too.
const only_for_managers = """
  /_calls/people/* except /_calls/people/list /_calls/people/invite /_calls/people/withdraw
  /_calls/people/set_disabled
  """

// Before you add a call here, prove in secrecy.stet that it keeps a tenant's neighbors' secrets.
const not_for_tenants = """
  /_calls/* except /_calls/account/me /_calls/buildings/list /_calls/home_times/mine
  /_calls/repairs/mine /_calls/tenancies/ask /_calls/repairs/report /_calls/repairs/set_key
  /_calls/repairs/cancel /_calls/repairs/ask_to_hurry /_calls/home_times/set
  /_calls/account/join /_calls/account/sign_in /_calls/account/change_password /_calls/sign_out
  /_calls/reset/send_link /_calls/reset/set_password /_calls/session /_calls/live
  """

// This is called for each of two users, on one server. If the test can't make an export work, it
// prints a line to add here, and a release waits for that.
fn set_up_users(name: Str) -> Customer {
  (signed_out, manager) = (joined("old-{name}"), signed_in("admin"))
  expect signed_out.post("/_calls/sign_out", "").status() == 204

  // Caretakers are mailed about every tenant, so their addresses mustn't look like one user's.
  ((clerk, _), (leaver, leaver_id)) =
    (invited("clerk-{name.size}", :caretaker), invited("left-{name.size}", :caretaker))
  building = add_building(manager, "House {name.size}")
  user = tenant(manager, name, building, "1")
  tap = add_job(manager, user, "{name}'s tap", 150)
  _ = add_job(manager, user, "{name}'s door", 120, may_use_key: true)
  _ = manager.send(Server.jobs.set_notes(tap, Edit.of("", "{name}'s dog bites")))
  visited = morning(if name == access_test.names[0] { 2 } else { 3 })
  tick(user, [visited, afternoon(4)])
  manager.send(Server.hours.set(visited, 210))
  book(manager, building, visited)
  Customer {
    people: [copy user],
    staff: [copy manager, copy clerk],  // They may see every user's data.
    staff_only: only_for_staff,
    refused: [
      (signed_out, "/_calls/account/me"),
      (clerk, only_for_managers),
      (user, not_for_tenants),
    ],
    leavers: [(leaver, manager.new_call(Server.people.set_disabled(leaver_id, true)))],
  }
}
