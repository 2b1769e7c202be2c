import test_tabs { css }
import server/scenarios { kill, start }
import ./main { play }
import ./office { Office }

test "staff read the standard, and can't change it" with scenarios, test_tabs {
  play(() => {
    office = Office()
    tab = office.ann.open_tab("/standard")
    expect tab.texts(css(".stats dd")) == ["3", "2", "48"]
    expect not tab.is_visible("Change the standard")
    change = Edit.of(Standard {}, Standard { attempts: 1 })
    expect office.ann.send(Server.standard.change(change)) fails e
      and e.message == "Only a director can change the standard for a search."
  })
}

test "a director changes it within its limits, and it lasts" with scenarios, test_tabs {
  play(() => {
    office = Office()
    tab = office.director.open_tab("/standard")
    tab.click("Change the standard")
    for (field, typed) in [("Attempts", "0"), ("Means", "5"), ("Hours", "721")] {
      tab.type(field, typed)
    }

    tab.click("Save")
    expect tab.is_visible("Enter 1 to 10 attempts.") and tab.is_visible("Enter 1 to 4 means.")
    expect tab.is_visible("Enter 0 to 720 hours.")
    for (field, typed) in [("Attempts", "10"), ("Means", "4"), ("Hours", "720")] {
      tab.type(field, typed)
    }

    tab.click("Save")
    expect tab.texts(css(".stats dd")) == ["10", "4", "720"]
    kill()
    start([])
    expect office.ann.send(Server.standard.show())
      == Standard { attempts: 10, means: 4, hours: 720 }
  })
}

test "the server itself refuses a standard outside the limits" with scenarios {
  play(() => {
    director = Office().director
    was = `{"attempts":3,"means":2,"hours":48}`
    for (attempts, means, hours, status) in [
      (0, 2, 48, 400), (11, 2, 48, 400), (3, 0, 48, 400), (3, 5, 48, 400), (3, 2, -1, 400),
      (3, 2, 721, 400), (1, 1, 0, 200),
    ] {
      now = "\{\"attempts\":{attempts},\"means\":{means},\"hours\":{hours}}"
      body = "\{\"edited\":\{\"was\":{was},\"now\":{now}}}"
      expect director.post("/_calls/standard/change", body).status() == status
    }

    expect director.send(
      Server.standard.change(Edit.of(Standard {}, Standard { hours: 1 }))
    ) fails e and e.code == "changed_elsewhere"
  })
}
