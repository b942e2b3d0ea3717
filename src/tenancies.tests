import test_tabs { css }
import server/scenarios { becomes_true }
import ./account
import ./helpers { add_building, invited, joined, signed_in, tenancy_of, tenant }
import ./main { play }

test "a newcomer says where they live, and is confirmed and later moved out"
    with scenarios, test_tabs {
  play(() => {
    kit = signed_in("admin")
    _ = add_building(kit, "Alder House")
    ann = joined("ann").open_tab("/")
    ann.type("Building", "Alder House")
    ann.type("Apartment", "3B")
    ann.click("Send to the caretaker")
    expect ann.has_text(css("main"), "confirm that you live in Alder House, 3B")

    desk = kit.open_tab("/plan")
    desk.click(css("a", text: "1 newcomer to confirm"))
    listed_home = css("td", text: "Alder House, 3B")
    expect desk.count(listed_home) == 0
    desk.click("Confirm ann@example.com")
    expect desk.count(listed_home) == 1
    expect becomes_true(15s, () => ann.is_visible("Alder House, 3B"))

    desk.click("Change ann@example.com")
    desk.click("Move out…")
    desk.click("Move out")
    expect becomes_true(15s, () => ann.is_visible("Where do you live?"))
  })
}

test "an apartment that was swapped while the caretaker looked isn't confirmed" with scenarios {
  play(() => {
    (kit, mal) = (signed_in("admin"), joined("mal"))
    alder = add_building(kit, "Alder")
    mal.send(Server.tenancies.ask(alder, "1"))
    seen = tenancy_of(mal)
    mal.send(Server.tenancies.ask(alder, "2"))
    expect kit.send(Server.tenancies.confirm(seen)) fails e and e.code == "changed_elsewhere"
    expect mal.send(Server.tenancies.confirm(tenancy_of(mal))) fails e and e.kind is :forbidden
  })
}

test "nobody can name a building that isn't there, or leave a confirmed home" with scenarios {
  play(() => {
    kit = signed_in("admin")
    alder = add_building(kit, "Alder")
    expect joined("bo").send(Server.tenancies.ask("nowhere", "1")) fails e
      and e.message == "Choose your building."
    expect tenant(kit, "ann", alder, "1").send(Server.tenancies.ask(alder, "2")) fails e
      and e.kind is :forbidden
  })
}

test "a caretaker can move a manager out" with scenarios {
  play(() => {
    (kit, eve) = (signed_in("admin"), invited("eve", :caretaker).0)
    kit.send(Server.tenancies.ask(add_building(kit, "Alder"), "1"))
    eve.send(Server.tenancies.confirm(tenancy_of(kit)))
    eve.send(Server.tenancies.end(tenancy_of(kit)))
    expect kit.send(Server.account.me()).home is none
  })
}
