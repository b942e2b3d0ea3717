import test_tabs { css }
import server/scenarios { anonymous, checkpoint, wait }
import ./helpers { id_of, invited, joined, mailed_code, senders_to, signed_in, subjects_to }
import ./main { play }
import ./reset
import ./scenes { Cast, cast }

test "a manager invites someone as staff, demotes them, and disables them"
    with scenarios, test_tabs {
  play(() => {
    (office, since) = (signed_in("admin").open_tab("/account"), checkpoint())
    office.click("People")
    office.click("Invite someone")
    office.type("Their name", "ann")
    office.type("Their email", "ann@example.com")
    office.type("Their role", "caretaker")
    office.click("Invite")
    anonymous().send(Server.reset.set_password(mailed_code("ann", since), "a-password"))

    ann = signed_in("ann")
    expect ann.send(Server.people.list()).size == 2
    office.click("Change ann@example.com")
    office.click("Make tenant")
    expect ann.send(Server.people.list()) fails e and e.kind is :forbidden
    office.click("Change ann@example.com")
    office.click("Disable")
    expect ann.send(Server.people.list()) fails e and e.kind is :signed_out
  })
}

test "staff can't give a role, or change their equals or a manager" with scenarios {
  play(() => {
    ((ann, _), _) = (invited("ann", :caretaker), invited("bo", :caretaker))
    inviting = Server.people.invite("cy", "cy@example.com", :caretaker)
    expect ann.send(inviting) fails e and e.kind is :forbidden
    for person in ann.send(Server.people.list()) {
      expect ann.send(Server.people.set_disabled(person.id, true)) fails e and e.kind is :forbidden
    }
  })
}

test "a manager can disable another, even the first, but not themselves" with scenarios {
  play(() => {
    ((ann, ann_id), first) = (invited("ann", :manager), signed_in("admin"))
    ann.send(Server.people.set_disabled(id_of(ann, "admin"), true))
    expect first.send(Server.people.list()) fails e and e.kind is :signed_out
    expect ann.send(Server.people.set_disabled(ann_id, true)) fails e and e.kind is :forbidden
  })
}

test "a newcomer who is declined keeps their account, and an invitation that's withdrawn ends"
    with scenarios, test_tabs {
  play(() => {
    Cast { kit, alder, .. } = cast()
    since = checkpoint()
    cy = joined("cy")
    cy.send(Server.tenancies.ask(alder, "3C"))
    kit.send(Server.people.invite("di", "di@example.com", :tenant))
    code = mailed_code("di", since)
    expect subjects_to("di", since) == ["You're invited"]
    for name in ["cy", "di"] { expect senders_to(name, since) == ["app@example.com"] }
    home = cy.open_tab("/")
    expect home.has_text(css("main"), "The caretaker has yet to confirm")

    desk = kit.open_tab("/people")
    for button in ["Decline cy@example.com", "Change di@example.com", "Withdraw the invitation"] {
      desk.click(button)
    }

    wait(1m)
    expect desk.texts(css("tbody tr:last-child td"))[..4] == ["cy", "cy@example.com", "", "tenant"]
    expect not desk.screen().contains("3C") and not desk.screen().contains("di@example.com")
    expect subjects_to("cy", since) == ["Your code to join"]
    expect home.is_visible("Where do you live?") and not home.screen().contains("yet to confirm")
    expect anonymous().send(Server.reset.set_password(code, "a-password")) fails _
  })
}
