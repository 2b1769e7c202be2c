import test_tabs { css, open_tab }
import server/scenarios { anonymous, becomes_true }
import ./account { join_by_form, signed_in }
import ./main { play }

test "someone who joins sees the book only once a director lets them in" with scenarios, test_tabs {
  play(() => {
    expect anonymous().send(Server.families.list(Query {})) fails e and e.kind is :signed_out
    tab = open_tab("/")
    join_by_form(tab, "ann")
    expect tab.texts(css("h1")) == ["A director has to let you in before you can use the book."]
    signed_in("admin").open_tab("/people").click("Make ann@example.com staff")
    expect becomes_true(15s, () => tab.is_visible("No files have been opened yet."))
  })
}
