import tasks
import test_tabs { css }
import server/scenarios { wait }
import ./families
import ./main { play }
import ./office { deceased, Office, utc }
import ./ranking

test "relatives are listed closest first, each at their closer relationship"
    with scenarios, test_tabs {
  play(() => {
    office = Office()
    office.list([("Sam", "sibling"), ("Cal", "child")])
    tab = office.anns_tab()
    tab.click("Add a relative")
    tab.type("Full name", "Nia")
    tab.type("Relationship", "Niece or nephew")
    tab.click("Add")
    expect tab.texts(css(".relatives strong")) == ["Cal", "Sam", "Nia"]

    tab.click("More for Nia")
    expect not tab.is_visible("Remove")
    tab.click("Edit")
    tab.type("Also related as", "Appointed agent")
    tab.click("Save")
    expect tab.texts(css(".relatives strong")) == ["Nia", "Cal", "Sam"]
    expect tab.texts(css(".relatives .place")) == ["1", "3", "5"]
    expect office.history()[0]
      == "Changed Nia (Niece or nephew) to Nia (Appointed agent, Niece or nephew)."
  })
}

test "nobody is listed twice, however their name is typed" with scenarios {
  play(() => {
    office = Office()
    office.list([("José O'Hale-Ray", "child"), ("Sam", "sibling")])
    twin = Person { name: each(" jose  o’hale ray", "JOSÉ OHALE-RAY."), kinship: "agent" }
    expect office.ann.send(Server.relatives.add(office.id, twin)) fails e
      and e.message.starts_with("José O'Hale-Ray is already listed")
    expect office.ann.send(office.correcting("Sam", it => { it = twin })) fails e
      and e.message.starts_with("José O'Hale-Ray is already listed")
  })
}

test "brackets, quotes and invisible characters don't make a second person" with scenarios {
  play(() => {
    office = Office()
    office.list([("Robert (Bob) O'Hale", "child")])
    for name in [`Robert "Bob" O'Hale`, "Robert Bob O´Hale", "Robert (Bob) O'Hale\u{200b}"] {
      expect office.list([(name, "child")]) fails e
        and e.message.starts_with("Robert (Bob) O'Hale is already listed")
    }
  })
}

test "two people who add the same relative at once list them once" with scenarios {
  play(() => {
    office = Office()
    adding = Server.relatives.add(office.id, Person { name: "Cal", kinship: "child" })
    callers = [office.ann, office.director]
    simulate(only: [], () => {
      replies = tasks.map_index(2, i => callers[i].post_call(adding))
      expect replies.count(reply => reply.contains("Cal is already listed")) == 1
    })

    expect office.file().members.size == 1
  })
}

test "a lost reply neither adds a relative twice nor refuses them" with scenarios, test_tabs {
  play(() => {
    office = Office()
    tab = office.anns_tab()
    tab.click("Add a relative")
    tab.type("Full name", "Cal")
    tab.type("Relationship", "Adult child")
    tab.set_network(each(:lost_request(1), :lost_reply(1)))
    tab.click("Add")
    wait(45s)
    expect tab.texts(css(".relatives strong")) == ["Cal"] and not tab.is_visible("Full name")
  })
}

test "only a director removes a relative, and says why" with scenarios, test_tabs {
  play(() => {
    office = Office()
    office.list([("Cal", "child"), ("Eve", "spouse")])
    removing = Server.relatives.remove(office.id, Seen.of(office.relative("Eve")), "Divorced")
    expect office.ann.send(removing) fails e
      and e.message == "Only a director can remove a relative."
    tab = office.directors_tab()
    tab.click("More for Eve")
    tab.click("Remove")
    tab.type("Reason", "Divorced in 2019")
    tab.click("Remove from the family")
    expect tab.texts(css(".relatives strong")) == ["Cal"]
    expect office.history()[0] == "Removed Eve (Spouse or partner). “Divorced in 2019”"
  })
}

test "every relative has a place in the ranking" with scenarios {
  play(() => {
    office = Office()
    pat = Person { name: "Pat", kinship: "agent", other_kinship: "parent" }
    office.ann.send(Server.relatives.add(office.id, pat))
    expect office.director.send(Server.ranking.remove("parent", Seen.of("Parent"))) fails e
      and e.message
        == "That can't be removed, since Pat is listed under it in the file of Walter Hale."
    office.director.send(Server.ranking.remove("sibling", Seen.of("Sibling")))
    expect office.list([("Sam", "sibling")]) fails e and e.message.contains("isn't in the ranking")
    sam = Person { name: "Sam", kinship: "agent", other_kinship: "sibling" }
    expect office.ann.send(Server.relatives.add(office.id, sam)) fails e
      and e.message.contains("isn't in the ranking")
  })
}

test "files are listed by the latest death, and found by a relative's name"
    with scenarios, test_tabs {
  play(() => {
    office = Office()
    office.list([("Cal Reyes", "child"), ("Sam", "sibling")])
    _ = office.ann.send(Server.families.open(utc, deceased("Ida Moss", "2027-01-05")))
    tab = office.ann.open_tab("/families")
    expect tab.texts(css("tbody td"))
      == ["Walter Hale", "Feb 26, 2027", "2", "Ida Moss", "Jan 5, 2027", "0"]
    tab.visit("/families?sort=name")
    expect tab.texts(css("tbody a")) == ["Ida Moss", "Walter Hale"]
    tab.visit("/families?search=reyes")
    expect tab.texts(css("tbody a")) == ["Walter Hale"]
  })
}

test "several relatives can be added in a row, each from an empty form" with scenarios, test_tabs {
  play(() => {
    tab = Office().anns_tab()
    for name in ["Cal", "Dee"] {
      tab.click("Add a relative")
      expect tab.value("Full name") == "" and tab.value("Relationship") == ""
      tab.type("Full name", name)
      tab.type("Relationship", "Adult child")
      tab.type("Also related as", "Appointed agent")
      tab.type("Also related as", "Nothing else")
      tab.click("Add")
    }

    expect tab.texts(css(".relatives small")) == ["Adult child", "Adult child"]
  })
}

test "a relative who has turned out to be closer isn't removed from an old screen" with scenarios {
  play(() => {
    office = Office()
    office.list([("Eve", "spouse")])
    eve = office.relative("Eve")
    _ = office.ann.send(office.correcting("Eve", it => { it.other_kinship = "agent" }))
    expect office.director.send(
      Server.relatives.remove(office.id, Seen.of(eve), "Divorced")
    ) fails e and e.code == "changed_elsewhere"
  })
}

test "a correction from an old screen doesn't move a closer relative back down" with scenarios {
  play(() => {
    office = Office()
    office.list([("Nia", "niece")])
    late = office.correcting("Nia", it => { it.contact = "555 0100" })
    _ = office.director.send(office.correcting("Nia", it => { it.other_kinship = "agent" }))
    expect office.ann.send(late) fails e and e.code == "changed_elsewhere"
  })
}

test "only a director can take a relative's say by moving them down" with scenarios {
  play(() => {
    office = Office()
    office.list([("Eve", "spouse"), ("Cal", "child")])
    office.arrange("Cremation")
    office.answer("Cal", :consents)
    if each(true, false) { office.answer("Eve", :objects) }

    moving = office.correcting("Eve", it => { it.kinship = "niece" })
    expect office.ann.send(moving) fails e
      and e.message == "Only a director can move a relative further down the ranking."
    _ = office.director.send(moving)
    expect office.statuses() == [:ready]
  })
}

test "staff can drop a relative's second relationship, unless it's the closer one" with scenarios {
  play(() => {
    office = Office()
    nia = Person { name: "Nia", kinship: "niece", other_kinship: "agent" }
    office.ann.send(Server.relatives.add(office.id, nia))
    kinship = each("agent", "niece")
    dropping = office.correcting("Nia", it => { it = Person { name: "Nia", kinship } })
    if kinship == "agent" {
      expect office.ann.send(dropping).other_kinship is none
    } else {
      expect office.ann.send(dropping) fails e and e.kind is :forbidden
    }
  })
}
