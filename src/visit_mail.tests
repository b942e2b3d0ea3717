import calls { Seen }
import server/scenarios { Checkpoint, checkpoint, last_as_reply, wait }
import ./calendar { afternoon }
import ./main { play }
import ./proposals { Estate, estate, job }
import ./visits { Remaining, book }

// Returns the first paragraph of the one mail that they've been sent, if there is one.
fn mail_to(name: Str, since: Checkpoint) -> Text? {
  sent = since.outgoing_calls("MAIL {name}@example.com")
  if sent.is_empty() { return none }
  expect sent.size == 1
  Text(last_as_reply(sent).body.lines().join("\n").cut_text("\n\n").0)
}

test "each tenant is mailed about their own part of a visit, as it changes" with scenarios {
  play(() => {
    Estate { kit, alder, .. } = estate()
    coming = "The caretaker is coming on Wednesday afternoon, Mar 3, 1 to 5 pm, for:"

    booking = checkpoint()
    book(kit, alder, afternoon(3))
    wait(1m)
    expect mail_to("ann", booking) == "{coming}\n- Tap\n- Bulb"
    expect mail_to("bo", booking) == "{coming}\n- Window" and mail_to("cy", booking) is none

    shortening = checkpoint()
    kit.send(Server.visits.mark(afternoon(3), job(kit, "Tap").id, :taken_off))
    wait(1m)
    expect mail_to("ann", shortening) == "{coming}\n- Bulb" and mail_to("bo", shortening) is none

    calling_off = checkpoint()
    job_ids = ["Window", "Bulb"].map(title => job(kit, title).id)
    kit.send(Server.visits.call_off(Seen.of(Remaining { half_day: afternoon(3), job_ids })))
    wait(1m)
    expect mail_to("bo", calling_off)
      == "What was still planned for you on Wednesday afternoon, Mar 3 is off."
  })
}
