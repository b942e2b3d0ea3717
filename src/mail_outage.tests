// What becomes of the mail about a visit while the relay is down.
import server/scenarios { checkpoint, kill, set_peer, start, wait }
import ../share/half_days { HalfDay }
import ./drawn_steps {
  Event, When, Where, Which, Who, bring_about, expected_visits, ids_of, is_calling_off, planned,
}
import ./helpers {
  Removal, add_job, afternoon, book, call_off, job, mail_closing, mails_to, morning, remove,
  senders_to, signed_in, subjects_to, take_back_key, tenancy_of, tick, untick, wednesday_is_off,
}
import ./main { play }
import ./people
import ./repairs
import ./scenes { Cast, Estate, Rivals, cast, estate, rivals, rivals_with_bulb }
import ./visits { Mark }

test "a mail that's held up doesn't call off a visit that has been made" with scenarios {
  play(() => {
    Estate { kit, alder, .. } = estate()
    wait(3h + 50m)
    set_peer("smtp", :down)
    book(kit, alder, afternoon(1))
    wait(20m)
    kit.send(Server.visits.mark(afternoon(1), job(kit, "Door").id, :done))

    since = checkpoint()
    set_peer("smtp", :ok)
    wait(1h)
    expect mails_to("bo", since).is_empty()
  })
}

// What can happen to a job while the mail about its booking is held up.
type Fate = still_booked | marked(Mark) | withdrawn | canceled | taken_off_and_canceled

test "a mail that's held up is true when it's sent, whatever has become of the job" with scenarios {
  set_time_limit(5m)
  fates: List<Fate> = [:still_booked, :withdrawn, :canceled, :taken_off_and_canceled]
  fate = each(fates + Mark.all.map(mark => Fate.marked(mark)))
  (was_rebooked, is_over) = (each(false, true), each(false, true))
  play(() => {
    Estate { kit, bo, alder, .. } = estate()
    (half_day, door) = (afternoon(1), job(kit, "Door").id)
    taking_off = Server.visits.mark(half_day, door, :taken_off)
    set_peer("smtp", :down)
    book(kit, alder, half_day)
    if was_rebooked {
      kit.send(taking_off)
      book(kit, alder, half_day)
    }

    wait(4h)
    match fate {
      :still_booked => {}
      :marked(mark) => kit.send(Server.visits.mark(half_day, door, mark))
      :withdrawn => take_back_key(bo, door)
      :canceled => bo.send(Server.repairs.cancel(door))
      :taken_off_and_canceled => {
        kit.send(taking_off)
        bo.send(Server.repairs.cancel(door))
      }
    }

    if is_over { wait(4h) }
    since = checkpoint()
    set_peer("smtp", :ok)
    wait(1h)

    truth: Text? = match fate {
      :still_booked if not is_over => "The caretaker is coming"
      :marked(:taken_off) | :taken_off_and_canceled => "What was still planned"
      else => none
    }

    sent = since.outgoing_calls("MAIL bo@example.com")
    expect sent.is_empty() == (truth is none)
    if truth is some(opening) { expect sent.all(it => it.body.starts_with(opening)) }
  })
}

test "a booking's mail that's held up isn't sent as an earlier call-off" with scenarios {
  play(() => {
    Rivals { kit, ann, alder, .. } = rivals_with_bulb()
    since = checkpoint()
    book(kit, alder, afternoon(3))
    wait(1m)
    call_off(kit, afternoon(3), ["Tap", "Bulb"])
    wait(1m)
    untick(ann, afternoon(3))

    wait(51h + 28m)  // until 12:30 on Wednesday
    set_peer("smtp", :down)
    book(kit, alder, afternoon(3))
    wait(1h)
    kit.send(Server.visits.mark(afternoon(3), job(kit, "Bulb").id, :done))
    set_peer("smtp", :ok)
    wait(1h)
    expect subjects_to("ann", since)
      == ["A visit on Wednesday afternoon, Mar 3", "Called off: Wednesday afternoon, Mar 3"]
  })
}

test "the mail about a shorter visit is dropped too, if the rest is done before it's sent"
    with scenarios {
  play(() => {
    Rivals { kit, alder, .. } = rivals_with_bulb()
    book(kit, alder, afternoon(3))
    wait(52h + 30m)  // until 1:30 on Wednesday

    since = checkpoint()
    set_peer("smtp", :down)
    kit.send(Server.visits.mark(afternoon(3), job(kit, "Tap").id, :taken_off))
    wait(1m)
    kit.send(Server.visits.mark(afternoon(3), job(kit, "Bulb").id, :done))
    set_peer("smtp", :ok)
    wait(1h)
    expect subjects_to("ann", since).is_empty()
  })
}

test "of the mails held up about one visit, only the last is sent" with scenarios {
  is_on_again = each(false, true)
  play(() => {
    Rivals { kit, alder, .. } = rivals()
    since = checkpoint()
    set_peer("smtp", :down)
    book(kit, alder, afternoon(3))
    call_off(kit, afternoon(3), ["Tap"])
    if is_on_again { book(kit, alder, afternoon(3)) }
    wait(1m)
    set_peer("smtp", :ok)
    wait(1h)
    if is_on_again {
      expect subjects_to("ann", since) == ["A visit on Wednesday afternoon, Mar 3"]
      expect mails_to("ann", since)[0].ends_with("for:\n- Tap{mail_closing}")
    } else {
      expect subjects_to("ann", since) == ["Called off: Wednesday afternoon, Mar 3"]
    }
  })
}

test "a shorter visit and a request to hurry are each mailed once after a restart, by the desk"
    with scenarios {
  play(() => {
    Cast { kit, alder, ann, .. } = cast()
    _ = add_job(kit, ann, "Tap", 60)
    bulb = add_job(kit, ann, "Bulb", 15)
    tick(ann, [morning(2)])
    book(kit, alder, morning(2))
    wait(1m)

    since = checkpoint()
    set_peer("smtp", :down)
    kit.send(Server.visits.mark(morning(2), bulb, :taken_off))
    ann.send(Server.repairs.ask_to_hurry(bulb))
    wait(1m)
    kill()
    start([])
    set_peer("smtp", :ok)
    wait(1h)

    coming = "The caretaker is coming on Tuesday morning, Mar 2, 8 am to noon, for:"
    expect subjects_to("ann", since) == ["A visit on Tuesday morning, Mar 2"]
    expect mails_to("ann", since) == ["{coming}\n- Tap{mail_closing}"]
    asking = "The tenant in Alder House, 1A has asked you to hurry this:"
    expect subjects_to("admin", since) == ["A repair can't wait"]
    expect mails_to("admin", since)
      == ["{asking}\n- Bulb\n\nYou can see it at https://app.example/jobs/{bulb}"]
    for name in ["ann", "admin"] {
      expect senders_to(name, since) == ["Repair Desk <app@example.com>"]
    }
  })
}

// ## Moving a tenant out, or disabling them

test "a parting mail replaces what's held up about that visit, and outlasts a restart"
    with scenarios {
  removal = each(Removal.all)
  play(() => {
    Rivals { kit, ann, alder, .. } = rivals_with_bulb()
    set_peer("smtp", :down)
    book(kit, alder, afternoon(3))
    kit.send(Server.visits.mark(afternoon(3), job(kit, "Bulb").id, :taken_off))
    remove(kit, tenancy_of(ann), removal)
    wait(1m)
    kill()
    start([])

    since = checkpoint()
    set_peer("smtp", :ok)
    wait(1h)
    expect mails_to("ann", since) == [wednesday_is_off]
  })
}

test "a call-off that's held up is still sent after a move out, but not to someone who's disabled"
    with scenarios {
  removal = each(Removal.all)
  play(() => {
    Rivals { kit, ann, alder, .. } = rivals_with_bulb()
    for half_day in [morning(2), afternoon(3)] { book(kit, alder, half_day) }
    wait(1m)
    set_peer("smtp", :down)
    kit.send(Server.visits.mark(morning(2), job(kit, "Bulb").id, :taken_off))
    remove(kit, tenancy_of(ann), removal)
    wait(1m)

    since = checkpoint()
    set_peer("smtp", :ok)
    wait(1h)
    mails = mails_to("ann", since)
    expect mails.count(it => it == wednesday_is_off) == 1
    expect mails
        .filter(it => it != wednesday_is_off)
        .map(it => it.contains("Tuesday morning, Mar 2 is off"))
      == if removal is :move_out { [true] } else { [] }
  })
}

// What becomes of a tenant's second booking in a half day.
type Sequel = still_on | made | removed_again

test "a parting mail that's held up doesn't call off a visit that's on again" with scenarios {
  sequel = each(Sequel.all)
  play(() => {
    Rivals { kit, ann, alder, .. } = rivals()
    book(kit, alder, afternoon(3))
    wait(51h)  // until noon on Wednesday
    set_peer("smtp", :down)
    home = tenancy_of(ann)
    remove(kit, home, :disable)
    kit.send(Server.people.set_disabled(home.value.tenant_id, false))
    tick(signed_in("ann"), [afternoon(3)])
    book(kit, alder, afternoon(3))
    wait(1h)
    match sequel {
      :still_on => {}
      :made => kit.send(Server.visits.mark(afternoon(3), job(kit, "Tap").id, :done))
      :removed_again => remove(kit, home, :disable)
    }

    wait(1m)
    since = checkpoint()
    set_peer("smtp", :ok)
    wait(1h)
    mails = mails_to("ann", since)
    match sequel {
      :still_on => expect mails.size == 1 and mails[0].starts_with("The caretaker is coming")
      :made => expect mails.is_empty()
      :removed_again => expect mails == [wednesday_is_off]
    }
  })
}

// ## Drawn changes

// These have the numbers that drawn_steps.tests gives them.
table AnnsJob | number: Which {
  tap         | 0
  bulb        | 4
}

table AnnsVisit | number: When {
  wednesday     | 1
  thursday      | 2
}

const ann_number: Who = 0
const alder_number: Where = 0

// What the caretaker does to Ann's visits, and what she does about them.
type Turn =
  | book(AnnsVisit)
  | call_off(AnnsVisit)
  | mark(AnnsJob, Mark)
  | tick(AnnsVisit, Bool)
  | allow_key(AnnsJob, Bool)

fn event_for(turn: Turn) -> Event {
  match turn {
    :book(visit) => :book(alder_number, visit.number)
    :call_off(visit) => :call_off(visit.number)
    :mark(repair, mark) => :mark(repair.number, mark)
    :tick(visit, is_home) => :plan(:tick(ann_number, visit.number, is_home))
    :allow_key(repair, has_key) => :plan(:allow_key(repair.number, has_key))
  }
}

fn planned_for_ann(real: Estate, ids: [Text]) -> List<(Text, HalfDay)> {
  planned(real).filter(((id, _)) => AnnsJob.all.any(repair => ids[repair.number] == id))
}

// Mail goes down at noon on Wednesday, and comes back during that afternoon's visit.
test "after an outage, a tenant gets one mail for each visit that changed, unless that has since ended" (
  told: [Turn; 3],
  before_visit: [Turn; 5],
  during_visit: [Turn; 3],
) with scenarios {
  set_time_limit(5m)
  play(() => {
    real = estate()
    ids = ids_of(real)
    book(real.kit, real.alder, afternoon(3))
    for turn in told { bring_about(real, ids, [], event_for(turn)) }
    wait(51h)

    since = checkpoint()
    set_peer("smtp", :down, optional: true)

    // For each half day, whether the caretaker's last change left her with a job in it.
    var left_on = Map<HalfDay, Bool>()
    for i, turn in before_visit[..] + during_visit[..] {
      if i == before_visit.size { wait(1h) }
      was = planned_for_ann(real, ids)
      bring_about(real, ids, [], event_for(turn))
      now = planned_for_ann(real, ids)
      if not is_calling_off(event_for(turn)) { continue }
      for (_, half_day) in was.filter(it => not now.has(it)) + now.filter(it => not was.has(it)) {
        left_on[half_day] = now.any(it => it.1 == half_day)
      }
    }

    set_peer("smtp", :ok)
    wait(1h)
    var news = List<Text>()
    for half_day, was_on in left_on {
      if not was_on { news.push("Called off: {half_day.label()}") }
      if expected_visits(real, "ann").has(half_day) { news.push("A visit on {half_day.label()}") }
    }

    expect subjects_to("ann", since).sorted() == news.sorted()
  })
}
