import calls { Seen }
import tasks
import server/scenarios { TestClient, checkpoint, kill, set_peer, start, wait }
import ./helpers {
  afternoon, book, call_off, job, mail_closing, mails_to, morning, signed_in, subjects_to,
  take_back_key, tenancy_of, tick, untick,
}
import ./main { play }
import ./people
import ./repairs
import ./scenes { Estate, Rivals, estate, rivals, rivals_with_bulb }
import ./tenancies { Tenancy }
import ./visits { Mark }

const wednesday_is_off = "What was still planned for you on Wednesday afternoon, Mar 3 is off."

test "each tenant is mailed about their own part of a visit, as it changes" with scenarios {
  play(() => {
    Estate { kit, alder, .. } = estate()
    coming = "The caretaker is coming on Wednesday afternoon, Mar 3, 1 to 5 pm, for:"

    booking = checkpoint()
    book(kit, alder, afternoon(3))
    wait(1m)
    expect mails_to("ann", booking) == ["{coming}\n- Tap\n- Bulb{mail_closing}"]
    expect mails_to("bo", booking) == ["{coming}\n- Window{mail_closing}"]
    expect mails_to("cy", booking).is_empty()

    shortening = checkpoint()
    kit.send(Server.visits.mark(afternoon(3), job(kit, "Tap").id, :taken_off))
    wait(1m)
    expect mails_to("ann", shortening) == ["{coming}\n- Bulb{mail_closing}"]
    expect mails_to("bo", shortening).is_empty()

    calling_off = checkpoint()
    call_off(kit, afternoon(3), ["Window", "Bulb"])
    wait(1m)
    expect mails_to("bo", calling_off) == ["{wednesday_is_off}{mail_closing}"]
  })
}

test "nobody is mailed about a visit that they aren't in, or that they've left" with scenarios {
  play(() => {
    Estate { kit, ann, alder, .. } = estate()
    book(kit, alder, afternoon(3))
    wait(1m)

    since = checkpoint()
    untick(ann, afternoon(3))
    window = job(kit, "Window").id
    for half_day in [afternoon(3), morning(4)] {
      book(kit, alder, half_day)
      kit.send(Server.visits.mark(half_day, window, :taken_off))
      call_off(kit, half_day, ["Door"])
    }

    wait(1m)
    expect since.outgoing_calls("MAIL bo@example.com").size == 6
    expect mails_to("ann", since).is_empty() and mails_to("cy", since).is_empty()
  })
}

test "a mail that's held up doesn't call off a visit that has been made" with scenarios {
  play(() => {
    Estate { kit, alder, .. } = estate()
    wait(3h + 50m)
    set_peer("smtp", :down)
    book(kit, alder, afternoon(1))
    wait(20m)
    kit.send(Server.visits.mark(afternoon(1), job(kit, "Door").id, :done))

    since = checkpoint()
    set_peer("smtp", :ok)
    wait(1h)
    expect mails_to("bo", since).is_empty()
  })
}

// What can happen to a job while the mail about its booking is held up.
type Fate = still_booked | marked(Mark) | withdrawn | canceled | taken_off_and_canceled

test "a mail that's held up is true when it's sent, whatever has become of the job" with scenarios {
  set_time_limit(5m)
  fates: List<Fate> = [:still_booked, :withdrawn, :canceled, :taken_off_and_canceled]
  fate = each(fates + Mark.all.map(mark => Fate.marked(mark)))
  (was_rebooked, is_over) = (each(false, true), each(false, true))
  play(() => {
    Estate { kit, bo, alder, .. } = estate()
    (half_day, door) = (afternoon(1), job(kit, "Door").id)
    taking_off = Server.visits.mark(half_day, door, :taken_off)
    set_peer("smtp", :down)
    book(kit, alder, half_day)
    if was_rebooked {
      kit.send(taking_off)
      book(kit, alder, half_day)
    }

    wait(4h)
    match fate {
      :still_booked => {}
      :marked(mark) => kit.send(Server.visits.mark(half_day, door, mark))
      :withdrawn => take_back_key(bo, door)
      :canceled => bo.send(Server.repairs.cancel(door))
      :taken_off_and_canceled => {
        kit.send(taking_off)
        bo.send(Server.repairs.cancel(door))
      }
    }

    if is_over { wait(4h) }
    since = checkpoint()
    set_peer("smtp", :ok)
    wait(1h)

    truth: Text? = match fate {
      :still_booked if not is_over => "The caretaker is coming"
      :marked(:taken_off) | :taken_off_and_canceled => "What was still planned"
      else => none
    }

    sent = since.outgoing_calls("MAIL bo@example.com")
    expect sent.is_empty() == (truth is none)
    if truth is some(opening) { expect sent.all(it => it.body.starts_with(opening)) }
  })
}

test "a booking's mail that's held up isn't sent as an earlier call-off" with scenarios {
  play(() => {
    Rivals { kit, ann, alder, .. } = rivals_with_bulb()
    since = checkpoint()
    book(kit, alder, afternoon(3))
    wait(1m)
    call_off(kit, afternoon(3), ["Tap", "Bulb"])
    wait(1m)
    untick(ann, afternoon(3))

    wait(51h + 28m)  // until 12:30 on Wednesday
    set_peer("smtp", :down)
    book(kit, alder, afternoon(3))
    wait(1h)
    kit.send(Server.visits.mark(afternoon(3), job(kit, "Bulb").id, :done))
    set_peer("smtp", :ok)
    wait(1h)
    expect subjects_to("ann", since)
      == ["A visit on Wednesday afternoon, Mar 3", "Called off: Wednesday afternoon, Mar 3"]
  })
}

test "the mail about a shorter visit is dropped too, if the rest is done before it's sent"
    with scenarios {
  play(() => {
    Rivals { kit, alder, .. } = rivals_with_bulb()
    book(kit, alder, afternoon(3))
    wait(52h + 30m)  // until 1:30 on Wednesday

    since = checkpoint()
    set_peer("smtp", :down)
    kit.send(Server.visits.mark(afternoon(3), job(kit, "Tap").id, :taken_off))
    wait(1m)
    kit.send(Server.visits.mark(afternoon(3), job(kit, "Bulb").id, :done))
    set_peer("smtp", :ok)
    wait(1h)
    expect subjects_to("ann", since).is_empty()
  })
}

test "of the mails held up about one visit, only the last is sent" with scenarios {
  is_on_again = each(false, true)
  play(() => {
    Rivals { kit, alder, .. } = rivals()
    since = checkpoint()
    set_peer("smtp", :down)
    book(kit, alder, afternoon(3))
    call_off(kit, afternoon(3), ["Tap"])
    if is_on_again { book(kit, alder, afternoon(3)) }
    wait(1m)
    set_peer("smtp", :ok)
    wait(1h)
    if is_on_again {
      expect subjects_to("ann", since) == ["A visit on Wednesday afternoon, Mar 3"]
      expect mails_to("ann", since)[0].ends_with("for:\n- Tap{mail_closing}")
    } else {
      expect subjects_to("ann", since) == ["Called off: Wednesday afternoon, Mar 3"]
    }
  })
}

// ## Moving a tenant out, or disabling them

type Removal = move_out | disable

fn remove(kit: TestClient, home: Seen<Tenancy>, removal: Removal) {
  match removal {
    :move_out => kit.send(Server.tenancies.end(home))
    :disable => kit.send(Server.people.set_disabled(home.value.tenant_id, true))
  }
}

test "a tenant who is moved out or disabled is told once that their visit is off" with scenarios {
  (first, second) = (each(Removal.all), each(Removal.all))
  play(() => {
    Rivals { kit, ann, alder, .. } = rivals_with_bulb()
    book(kit, alder, afternoon(3))
    wait(1m)

    (since, home) = (checkpoint(), tenancy_of(ann))
    remove(kit, home, first)
    if first is :disable or second is :disable { remove(kit, home, second) }
    wait(1m)
    expect mails_to("ann", since) == [wednesday_is_off] and mails_to("bo", since).is_empty()
    expect since.outgoing_calls("MAIL ann@example.com")[0].header("subject")
      == "Called off: Wednesday afternoon, Mar 3"
  })
}

test "a tenant who is removed from two visits is told about each" with scenarios {
  removal = each(Removal.all)
  play(() => {
    Rivals { kit, ann, alder, .. } = rivals_with_bulb()
    for half_day in [morning(2), afternoon(3)] { book(kit, alder, half_day) }
    wait(1m)

    since = checkpoint()
    remove(kit, tenancy_of(ann), removal)
    wait(1m)
    expect mails_to("ann", since)
      == ["What was still planned for you on Tuesday morning, Mar 2 is off.", wednesday_is_off]
  })
}

test "a tenant who is removed during a visit is told that the rest of it is off" with scenarios {
  removal = each(Removal.all)
  play(() => {
    Rivals { kit, ann, alder, .. } = rivals_with_bulb()
    book(kit, alder, afternoon(3))
    wait(55h + 55m)  // until five minutes before it ends
    kit.send(Server.visits.mark(afternoon(3), job(kit, "Bulb").id, :done))

    since = checkpoint()
    remove(kit, tenancy_of(ann), removal)
    wait(1m)
    expect mails_to("ann", since) == [wednesday_is_off]
  })
}

test "a tenant who has left a visit isn't told about it when they're removed" with scenarios {
  removal = each(Removal.all)
  play(() => {
    Rivals { kit, ann, alder, .. } = rivals()
    book(kit, alder, afternoon(3))
    wait(1m)

    since = checkpoint()
    untick(ann, afternoon(3))
    remove(kit, tenancy_of(ann), removal)
    wait(1m)
    expect mails_to("ann", since).is_empty()
  })
}

test "a tenant who is disabled once a visit is over gets no mail about it" with scenarios {
  play(() => {
    Rivals { kit, ann, alder, .. } = rivals()
    book(kit, alder, afternoon(3))
    wait(57h)  // until 6 pm

    since = checkpoint()
    remove(kit, tenancy_of(ann), :disable)
    wait(1m)
    expect job(kit, "Tap").status == :booked(afternoon(3))
    kit.send(Server.visits.mark(afternoon(3), job(kit, "Tap").id, :taken_off))
    wait(1m)
    expect mails_to("ann", since).is_empty()
  })
}

test "a parting mail replaces what's held up about that visit, and outlasts a restart"
    with scenarios {
  removal = each(Removal.all)
  play(() => {
    Rivals { kit, ann, alder, .. } = rivals_with_bulb()
    set_peer("smtp", :down)
    book(kit, alder, afternoon(3))
    kit.send(Server.visits.mark(afternoon(3), job(kit, "Bulb").id, :taken_off))
    remove(kit, tenancy_of(ann), removal)
    wait(1m)
    kill()
    start([])

    since = checkpoint()
    set_peer("smtp", :ok)
    wait(1h)
    expect mails_to("ann", since) == [wednesday_is_off]
  })
}

test "a call-off that's held up is still sent after a move out, but not to someone who's disabled"
    with scenarios {
  removal = each(Removal.all)
  play(() => {
    Rivals { kit, ann, alder, .. } = rivals_with_bulb()
    for half_day in [morning(2), afternoon(3)] { book(kit, alder, half_day) }
    wait(1m)
    set_peer("smtp", :down)
    kit.send(Server.visits.mark(morning(2), job(kit, "Bulb").id, :taken_off))
    remove(kit, tenancy_of(ann), removal)
    wait(1m)

    since = checkpoint()
    set_peer("smtp", :ok)
    wait(1h)
    mails = mails_to("ann", since)
    expect mails.count(it => it == wednesday_is_off) == 1
    expect mails
        .filter(it => it != wednesday_is_off)
        .map(it => it.contains("Tuesday morning, Mar 2 is off"))
      == if removal is :move_out { [true] } else { [] }
  })
}

// What becomes of a tenant's second booking in a half day.
type Sequel = still_on | made | removed_again

test "a parting mail that's held up doesn't call off a visit that's on again" with scenarios {
  sequel = each(Sequel.all)
  play(() => {
    Rivals { kit, ann, alder, .. } = rivals()
    book(kit, alder, afternoon(3))
    wait(51h)  // until noon on Wednesday
    set_peer("smtp", :down)
    home = tenancy_of(ann)
    remove(kit, home, :disable)
    kit.send(Server.people.set_disabled(home.value.tenant_id, false))
    tick(signed_in("ann"), [afternoon(3)])
    book(kit, alder, afternoon(3))
    wait(1h)
    match sequel {
      :still_on => {}
      :made => kit.send(Server.visits.mark(afternoon(3), job(kit, "Tap").id, :done))
      :removed_again => remove(kit, home, :disable)
    }

    wait(1m)
    since = checkpoint()
    set_peer("smtp", :ok)
    wait(1h)
    mails = mails_to("ann", since)
    match sequel {
      :still_on => expect mails.size == 1 and mails[0].starts_with("The caretaker is coming")
      :made => expect mails.is_empty()
      :removed_again => expect mails == [wednesday_is_off]
    }
  })
}

test "a tenant who is moved out and disabled at the same time gets one mail" with scenarios {
  play(() => {
    Rivals { kit, ann, alder, .. } = rivals_with_bulb()
    book(kit, alder, afternoon(3))
    wait(1m)

    (since, home) = (checkpoint(), tenancy_of(ann))
    simulate(only: [], () => _ = tasks.map_index(2, i => remove(kit, home, Removal.all[i])))
    wait(1m)
    expect mails_to("ann", since) == [wednesday_is_off]
  })
}
