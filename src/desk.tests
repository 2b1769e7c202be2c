import calls { Seen }
import test_tabs { css }
import server/scenarios
import ./arrangements
import ./book { Plan }
import ./main { play }
import ./office { day, Office }

test "the desk lists what's open in every family, soonest first" with scenarios, test_tabs {
  play(() => {
    hales = Office()
    hales.list([("Cal", "child"), ("Dee", "child"), ("Eli", "child"), ("Sam", "sibling")])
    hales.arrange("Cremation", day("2027-03-05"))
    hales.arrange("Viewing")
    hales.arrange("Embalming")
    hales.arrange("Burial")
    hales.answer("Cal", :consents, [0, 1, 2])
    hales.answer("Eli", :consents, [0, 2])
    hales.answer("Dee", :objects, [1])
    hales.answer("Sam", :consents, [1])
    hales.director.send(hales.marking(2))
    hales.ann.send(
      Server.arrangements.withdraw(hales.id, 3, Seen.of(Plan { title: "Burial" }), "No")
    )

    mosses = hales.another_file()
    mosses.list([("Nia", "niece")])
    mosses.arrange("Burial", day("2027-02-28"))
    mosses.arrange("Flowers", day("2027-03-09"))
    mosses.answer("Nia", :consents)
    mosses.list([("Pat", "parent")])

    tab = hales.ann.open_tab("/")
    expect tab.texts(css("tbody td")).chunks(6).map(cells => cells.join(" | ")) == [
      "Ida Moss | Burial | Feb 28, 2027 (passed) | Suspended | 0 of 1 | Pat",
      "Walter Hale | Cremation | Mar 5, 2027 | Ready | 2 of 3 | Dee",
      "Ida Moss | Flowers | Mar 9, 2027 | Awaiting consent | 0 of 1 | Pat",
      "Walter Hale | Viewing |  | Awaiting consent | 1 of 3 | Dee (objects), Eli",
    ]
    expect tab.texts(css(".stats dt"))
      == ["Ready", "Awaiting consent", "Nobody to decide", "Opposed", "Suspended"]
    expect tab.texts(css(".stats dd")) == ["1", "2", "0", "0", "1"]
  })
}

test "an empty desk says so" with scenarios, test_tabs {
  play(() => {
    expect Office().ann.open_tab("/").has_text(css(".empty"), "Nothing is waiting.")
  })
}
