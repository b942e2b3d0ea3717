import tasks
import server/scenarios { checkpoint, kill, set_peer, start, wait }
import ./helpers { invited, job, mails_to, reported }
import ./main { play }
import ./people
import ./repairs
import ./scenes { Street, street }

fn mail_about(title: Str, id: Str) -> Text {
  opening = "The tenant in Alder House, 3C has asked you to hurry this:"
  "{opening}\n- {title}\n\nYou can see it at https://app.example/jobs/{id}"
}

test "each caretaker and manager who isn't disabled gets one mail about a request" with scenarios {
  is_when_reporting = each(false, true)
  play(() => {
    Street { kit, cy, .. } = street()
    _ = (invited("eve", :caretaker), invited("flo", :manager))
    kit.send(Server.people.set_disabled(invited("gus", :caretaker).1, true))

    since = checkpoint()
    _ = reported(cy, "Hinge")
    id = cy.send(Server.repairs.report("Sparks", "", false, is_when_reporting))
    for _ in 0..2 { _ = cy.post_call(Server.repairs.ask_to_hurry(id)) }
    wait(1m)
    for name in ["admin", "eve", "flo"] {
      expect mails_to(name, since) == [mail_about("Sparks", id)]
    }

    expect ["gus", "ann", "bo", "cy", "di"].all(name => mails_to(name, since).is_empty())
  })
}

test "a mail that's held up outlasts a restart, and only goes to those who are still staff"
    with scenarios {
  play(() => {
    Street { kit, cy, .. } = street()
    (eve, gus) = (invited("eve", :caretaker).1, invited("gus", :caretaker).1)
    leak = job(kit, "Leak").id
    set_peer("smtp", :down)
    cy.send(Server.repairs.ask_to_hurry(leak))
    cy.send(Server.repairs.cancel(leak))
    kit.send(Server.people.set_role(eve, :tenant))
    kit.send(Server.people.set_disabled(gus, true))
    wait(1m)
    kill()
    start([])

    since = checkpoint()
    set_peer("smtp", :ok)
    wait(1h)
    expect mails_to("admin", since) == [mail_about("Leak", leak)]
    expect mails_to("eve", since).is_empty() and mails_to("gus", since).is_empty()
  })
}

test "a request that's sent twice at the same time is mailed once" with scenarios {
  play(() => {
    Street { kit, cy, .. } = street()
    (since, asking) = (checkpoint(), Server.repairs.ask_to_hurry(job(kit, "Leak").id))
    simulate(only: [], () => {
      expect tasks.map_index(2, _ => cy.post_call(asking)).count(it => it.status() == 200) == 1
    })

    wait(1m)
    expect mails_to("admin", since).size == 1
  })
}
