import calls { Seen }
import server/scenarios { Checkpoint, checkpoint, last_as_reply, set_peer, wait }
import ./calendar { afternoon, morning }
import ./home_times
import ./main { play }
import ./proposals { Estate, estate, job }
import ./visits { Remaining, book }

// Returns the first paragraph of the one mail that they've been sent, if there is one.
fn mail_to(name: Str, since: Checkpoint) -> Text? {
  sent = since.outgoing_calls("MAIL {name}@example.com")
  if sent.is_empty() { return none }
  expect sent.size == 1
  Text(last_as_reply(sent).body.lines().join("\n").cut_text("\n\n").0)
}

test "each tenant is mailed about their own part of a visit, as it changes" with scenarios {
  play(() => {
    Estate { kit, alder, .. } = estate()
    coming = "The caretaker is coming on Wednesday afternoon, Mar 3, 1 to 5 pm, for:"

    booking = checkpoint()
    book(kit, alder, afternoon(3))
    wait(1m)
    expect mail_to("ann", booking) == "{coming}\n- Tap\n- Bulb"
    expect mail_to("bo", booking) == "{coming}\n- Window" and mail_to("cy", booking) is none

    shortening = checkpoint()
    kit.send(Server.visits.mark(afternoon(3), job(kit, "Tap").id, :taken_off))
    wait(1m)
    expect mail_to("ann", shortening) == "{coming}\n- Bulb" and mail_to("bo", shortening) is none

    calling_off = checkpoint()
    job_ids = ["Window", "Bulb"].map(title => job(kit, title).id)
    kit.send(Server.visits.call_off(Seen.of(Remaining { half_day: afternoon(3), job_ids })))
    wait(1m)
    expect mail_to("bo", calling_off)
      == "What was still planned for you on Wednesday afternoon, Mar 3 is off."
  })
}

test "nobody is mailed about a visit that they aren't in, or that they've left" with scenarios {
  play(() => {
    Estate { kit, ann, alder, .. } = estate()
    book(kit, alder, afternoon(3))
    wait(1m)

    since = checkpoint()
    ann.send(Server.home_times.set(afternoon(3), false))
    (window, door) = (job(kit, "Window").id, job(kit, "Door").id)
    for half_day in [afternoon(3), morning(4)] {
      book(kit, alder, half_day)
      kit.send(Server.visits.mark(half_day, window, :taken_off))
      kit.send(Server.visits.call_off(Seen.of(Remaining { half_day, job_ids: [door] })))
    }

    wait(1m)
    expect since.outgoing_calls("MAIL bo@example.com").size == 6
    expect mail_to("ann", since) is none and mail_to("cy", since) is none
  })
}

test "a mail that's held up doesn't call off a visit that has been made" with scenarios {
  play(() => {
    Estate { kit, alder, .. } = estate()
    wait(3h + 50m)
    set_peer("smtp", :down)
    book(kit, alder, afternoon(1))
    wait(20m)
    kit.send(Server.visits.mark(afternoon(1), job(kit, "Door").id, :done))

    since = checkpoint()
    set_peer("smtp", :ok)
    wait(1h)
    expect mail_to("bo", since) is none
  })
}
