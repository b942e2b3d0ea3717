// Mail that goes at once. mail_outage.tests has the mail that's held up.
import tasks
import server/scenarios { checkpoint, wait }
import ./drawn_steps {
  Event, bring_about, expected_visits, half_day_of, homes_of, ids_of, is_calling_off,
}
import ./helpers {
  Removal, afternoon, book, call_off, job, mail_closing, mails_to, morning, remove, tenancy_of,
  untick, wednesday_is_off,
}
import ./hours
import ./main { play }
import ./people
import ./rows { Attempt, Outcome }
import ./scenes { Estate, Rivals, estate, rivals, rivals_with_bulb }
import ./visits

test "each tenant is mailed about their own part of a visit, as it changes" with scenarios {
  play(() => {
    Estate { kit, alder, .. } = estate()
    coming = "The caretaker is coming on Wednesday afternoon, Mar 3, 1 to 5 pm, for:"

    booking = checkpoint()
    book(kit, alder, afternoon(3))
    wait(1m)
    expect mails_to("ann", booking) == ["{coming}\n- Tap\n- Bulb{mail_closing}"]
    expect mails_to("bo", booking) == ["{coming}\n- Window{mail_closing}"]
    expect mails_to("cy", booking).is_empty()

    shortening = checkpoint()
    kit.send(Server.visits.mark(afternoon(3), job(kit, "Tap").id, :taken_off))
    wait(1m)
    expect mails_to("ann", shortening) == ["{coming}\n- Bulb{mail_closing}"]
    expect mails_to("bo", shortening).is_empty()

    calling_off = checkpoint()
    call_off(kit, afternoon(3), ["Window", "Bulb"])
    wait(1m)
    expect mails_to("bo", calling_off) == ["{wednesday_is_off}{mail_closing}"]
  })
}

test "nobody is mailed about a visit that they aren't in, or that they've left" with scenarios {
  play(() => {
    Estate { kit, ann, alder, .. } = estate()
    book(kit, alder, afternoon(3))
    wait(1m)

    since = checkpoint()
    untick(ann, afternoon(3))
    window = job(kit, "Window").id
    for half_day in [afternoon(3), morning(4)] {
      book(kit, alder, half_day)
      kit.send(Server.visits.mark(half_day, window, :taken_off))
      call_off(kit, half_day, ["Door"])
    }

    wait(1m)
    expect since.outgoing_calls("MAIL bo@example.com").size == 6
    expect mails_to("ann", since).is_empty() and mails_to("cy", since).is_empty()
  })
}

test "a tenant hears that a visit is off exactly when the caretaker takes their last job off it" (
  events: [Event; 12],
) with scenarios {
  set_time_limit(5m)
  names: List<Text> = ["ann", "bo", "cy"]
  play(() => {
    var real = estate()
    ids = ids_of(real)
    homes = homes_of(real)
    for when in [0, 2] { book(real.kit, real.alder, half_day_of(when)) }
    book(real.kit, real.mill, half_day_of(1))
    wait(1m)
    for event in events {
      (since, before) = (checkpoint(), names.map(name => expected_visits(real, name)))
      everyone = real.kit.send(Server.people.list())
      bring_about(real, ids, homes, event)
      wait(1m)
      today = real.kit.send(Server.hours.schedule()).shifts[0].half_day.date
      for i, name in names {
        was_disabled = everyone.any(it => it.name == name and it.is_disabled)
        after = expected_visits(real, name)
        lost = before[i].filter(it => not after.has(it) and it.date >= today)
        news = if is_calling_off(event) and not was_disabled { lost } else { [] }

        mails = mails_to(name, since)
        expect mails.filter(it => it.contains("is off")).map(it => Text(it.cut('\n').0))
          == news.map(it => "What was still planned for you on {it.label()} is off.").sorted()
        expect mails.is_empty() or not was_disabled
      }
    }
  })
}

// ## Moving a tenant out, or disabling them

test "a tenant who is moved out or disabled is told once that their visit is off" with scenarios {
  (first, second) = (each(Removal.all), each(Removal.all))
  play(() => {
    Rivals { kit, ann, alder, .. } = rivals_with_bulb()
    book(kit, alder, afternoon(3))
    wait(1m)

    (since, home) = (checkpoint(), tenancy_of(ann))
    remove(kit, home, first)
    if first is :disable or second is :disable { remove(kit, home, second) }
    wait(1m)
    expect mails_to("ann", since) == [wednesday_is_off] and mails_to("bo", since).is_empty()
    expect since.outgoing_calls("MAIL ann@example.com")[0].header("subject")
      == "Called off: Wednesday afternoon, Mar 3"
  })
}

test "a tenant who is removed from two visits is told about each" with scenarios {
  removal = each(Removal.all)
  play(() => {
    Rivals { kit, ann, alder, .. } = rivals_with_bulb()
    for half_day in [morning(2), afternoon(3)] { book(kit, alder, half_day) }
    wait(1m)

    since = checkpoint()
    remove(kit, tenancy_of(ann), removal)
    wait(1m)
    expect mails_to("ann", since)
      == ["What was still planned for you on Tuesday morning, Mar 2 is off.", wednesday_is_off]
  })
}

test "a tenant who is removed during a visit is told that the rest of it is off" with scenarios {
  removal = each(Removal.all)
  play(() => {
    Rivals { kit, ann, alder, .. } = rivals_with_bulb()
    book(kit, alder, afternoon(3))
    wait(55h + 55m)  // until five minutes before it ends
    kit.send(Server.visits.mark(afternoon(3), job(kit, "Bulb").id, :done))

    since = checkpoint()
    remove(kit, tenancy_of(ann), removal)
    wait(1m)
    expect mails_to("ann", since) == [wednesday_is_off]
  })
}

test "a tenant who has left a visit isn't told about it when they're removed" with scenarios {
  removal = each(Removal.all)
  play(() => {
    Rivals { kit, ann, alder, .. } = rivals()
    book(kit, alder, afternoon(3))
    wait(1m)

    since = checkpoint()
    untick(ann, afternoon(3))
    remove(kit, tenancy_of(ann), removal)
    wait(1m)
    expect mails_to("ann", since).is_empty()
  })
}

test "a tenant who is disabled once a visit is over gets no mail about it" with scenarios {
  play(() => {
    Rivals { kit, ann, alder, .. } = rivals()
    book(kit, alder, afternoon(3))
    wait(57h)  // until 6 pm

    since = checkpoint()
    remove(kit, tenancy_of(ann), :disable)
    wait(1m)
    expect job(kit, "Tap").status == :booked(afternoon(3))
    kit.send(Server.visits.mark(afternoon(3), job(kit, "Tap").id, :taken_off))
    wait(1m)
    expect mails_to("ann", since).is_empty()
  })
}

test "a tenant who is moved out and disabled at the same time gets one mail" with scenarios {
  play(() => {
    Rivals { kit, ann, alder, .. } = rivals_with_bulb()
    book(kit, alder, afternoon(3))
    wait(1m)

    (since, home) = (checkpoint(), tenancy_of(ann))
    simulate(only: [], () => _ = tasks.map_index(2, i => remove(kit, home, Removal.all[i])))
    wait(1m)
    expect mails_to("ann", since) == [wednesday_is_off]
  })
}

// ## Mail that an earlier release queued

test "a notice that was saved with flags is read as its kind" {
  (flags, kind) = each(
    (`,"is_parting":false,"is_about_booking":true`, Kind.booking),
    (`,"is_parting":false,"is_about_booking":false`, :call_off),
    (`,"is_parting":true,"is_about_booking":false`, :parting),
    (`,"is_parting":true`, :parting),
    ("", :call_off),
  )
  visit = `"tenant_id":"ann","half_day":{"date":"2027-03-02","is_afternoon":false}`
  expect json.decode_saved<SavedNotice>("\{{visit}{flags}}").notice()
    == Notice { tenant_id: "ann", half_day: morning(2), kind }
}

test "a booking that's read as a call-off only says so if its job was taken off" {
  (half_day, outcome) = (morning(2), each(Outcome.all))
  tap = Repair {
    tenant_id: "ann",
    building_id: "alder",
    apartment: "1A",
    title: "Tap",
    details: "",
    reported: Moment.epoch(),
    may_use_key: false,
    status: if outcome is :planned { :booked(half_day) } else { :waiting },
    attempts: if outcome is :planned { [] } else { [Attempt { half_day, outcome }] },
  }

  notice = Notice { tenant_id: "ann", half_day, kind: :call_off }
  subject: Text? = match outcome {
    :planned => "A visit on Tuesday morning, Mar 2"
    :taken_off => "Called off: Tuesday morning, Mar 2"
    else => none
  }

  expect wording([tap], notice, false, "https://app.example").map(it => it.0) == subject
}
