// The example in README.md, step by step. Change the two together.
import test_tabs { BrowserTab, css, open_tab }
import server/scenarios
import ./account { sign_in_by_form }
import ./main { play }

fn add_relative(tab: BrowserTab, name: Str, relationship: Str) {
  tab.click("Add a relative")
  tab.type("Full name", name)
  tab.type("Relationship", relationship)
  tab.click("Add")
}

fn record_consent(tab: BrowserTab, name: Str) {
  for step in ["Record {name} on Cremation", "Consents", "Record the answer"] { tab.click(step) }
}

fn shows(tab: BrowserTab, status: Str, outlook: Str) -> Bool {
  tab.texts(css(".badge")) == [status] and tab.is_visible(outlook)
}

test "a son suspends a brother's consent, and the record relies on the son"
    with scenarios, test_tabs {
  play(() => {
    tab = open_tab("/")
    sign_in_by_form(tab, "admin", "a-password")
    tab.click("Open a file")
    tab.type("Name of the deceased", "Walter Hale")
    tab.type("Date of death", "2027-01-05")
    tab.click("Open the file")
    add_relative(tab, "Sam Hale", "Sibling")
    tab.click("Add an arrangement")
    tab.type("Arrangement", "Cremation")
    tab.click("Add")
    expect shows(tab, "Awaiting consent", "Still needs the consent of Sam Hale.")

    record_consent(tab, "Sam Hale")
    expect shows(tab, "Ready", "Authorized by Sam Hale.")

    add_relative(tab, "Cal Hale", "Adult child")
    expect shows(tab, "Suspended", "Still needs the consent of Cal Hale.")
    expect tab.is_visible("Added Cal Hale (Adult child).")
    expect not tab.is_visible("Carry out Cremation")

    record_consent(tab, "Cal Hale")
    expect shows(tab, "Ready", "Authorized by Cal Hale.")

    tab.click(css("button", text: "Carry out…"))
    expect tab.texts(css("dialog .relied-on strong")) == ["Cal Hale"]
    tab.click("Mark as carried out")
    tab.click(css("a", text: "See the record"))
    expect tab.texts(css("h1")) == ["Cremation for Walter Hale"]
    expect tab.is_visible("1 of 1 entitled to decide")
    expect tab.texts(css(".record strong")) == ["Cal Hale"] and tab.is_visible("Relied on")
    tab.click("Print")
  })
}
