import test_tabs { css }
import server/scenarios
import ./helpers { add_building, joined, signed_in }
import ./main { play }

test "the caretaker adds and renames buildings, and no two share a name" with scenarios, test_tabs {
  play(() => {
    tab = signed_in("admin").open_tab("/buildings")
    for name in ["Linden Court", "Alder House", "alder house"] {
      tab.type("Name", name)
      tab.click("Add building")
    }

    expect tab.is_visible("Another building has that name.")
    expect tab.texts(css("li strong")) == ["Alder House", "Linden Court"]

    tab.click("Edit Alder House")
    tab.type("New name", "Mill Yard")
    tab.click("Save")
    expect tab.texts(css("li strong")) == ["Linden Court", "Mill Yard"]
  })
}

test "names that differ only in their spaces are the same" with scenarios {
  play(() => {
    kit = signed_in("admin")
    _ = add_building(kit, "Alder House")
    for name in [" Alder House ", "Alder  House", "Alder\tHouse", "Alder\u{a0}House"] {
      expect add_building(kit, name) fails e and e.message == "Another building has that name."
    }

    _ = add_building(kit, "Alderhouse")
  })
}

test "a tenant can't add a building" with scenarios {
  play(() => {
    expect add_building(joined("ann"), "Mine") fails e and e.kind is :forbidden
  })
}
