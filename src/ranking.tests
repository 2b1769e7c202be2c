import test_tabs { css }
import server/scenarios
import ./kinship { usual_ranking }
import ./main { play }
import ./office { Office, usual_order, with_first }
import ./screens { move_up }

test "a director's new order is used only once it's saved" with scenarios, test_tabs {
  play(() => {
    office = Office()
    (director, ann) = (office.director.open_tab("/ranking"), office.ann.open_tab("/ranking"))
    move_up(director, "Parent")
    expect director.texts(css(".kinship"))[2..4] == ["Parent", "Adult child"]
    expect office.ann.send(Server.ranking.list()) == usual_ranking

    director.click("Save this order")
    ann.reload()
    expect ann.texts(css(".kinship"))[2..4] == ["Parent", "Adult child"]
    for tab in [ann, director] {
      expect tab.texts(css(".place")) == ["1", "2", "3", "4", "5", "6", "7", "8"]
    }
  })
}

test "a director adds, renames and removes a kind, but can't have one twice"
    with scenarios, test_tabs {
  play(() => {
    tab = Office().director.open_tab("/ranking")
    tab.type("Another kind of relationship", "sibling")
    tab.click("Add")
    expect tab.is_visible("That kind of relationship is already ranked.")
    tab.type("Another kind of relationship", "Cousin")
    tab.click("Add")
    tab.click("Rename Cousin")
    tab.type("Name", "First cousin")
    tab.click("Save")
    tab.click("Remove Grandparent")
    tab.click("Remove")
    expect tab.texts(css(".kinship"))[5..]
      == ["Adult grandchild", "Niece or nephew", "First cousin"]
  })
}

test "one director's order doesn't overwrite another's" with scenarios, test_tabs {
  play(() => {
    director = Office().director
    tab = director.open_tab("/ranking")
    move_up(tab, "Parent")
    director.send(Server.ranking.reorder(usual_order(), with_first("sibling")))
    tab.click("Save this order")
    expect tab.is_visible(
      "Someone else has changed the ranking. Discard your changes to see theirs."
    )
    tab.click("Discard")
    expect tab.texts(css(".kinship"))[0] == "Sibling"
  })
}

test "an order can't drop, repeat or invent a kind" with scenarios {
  play(() => {
    var order = usual_order()
    _ = order.pop()
    if each(none, some("child"), some("friend")) is some(extra) { order.push(extra) }
    expect Office().director.send(Server.ranking.reorder(usual_order(), order)) fails e
      and e.message == "Rank each kind of relationship exactly once."
  })
}

test "staff can't change the ranking" with scenarios, test_tabs {
  play(() => {
    ann = Office().ann
    expect ann.open_tab("/ranking").count(css("main button")) == 0
    refusal = "Only a director can change the ranking."
    expect ann.send(Server.ranking.add("Cousin")) fails e and e.message == refusal
    expect ann.send(Server.ranking.rename("parent", Edit.of("Parent", "Mom"))) fails e
      and e.message == refusal
    expect ann.send(Server.ranking.remove("parent", Seen.of("Parent"))) fails e
      and e.message == refusal
    expect ann.send(Server.ranking.reorder(usual_order(), with_first("child"))) fails e
      and e.message == refusal
  })
}

test "a kind can't take another's name, or be removed under a name that it no longer has"
    with scenarios {
  play(() => {
    director = Office().director
    expect director.send(Server.ranking.rename("parent", Edit.of("Parent", "SIBLING"))) fails e
      and e.message == "That kind of relationship is already ranked."
    _ = director.send(Server.ranking.rename("parent", Edit.of("Parent", "Guardian")))
    expect director.send(Server.ranking.remove("parent", Seen.of("Parent"))) fails e
      and e.code == "changed_elsewhere"
  })
}
