// A date of death can't be after today, by the sender's screen. The scenes start on Monday,
// March 1.
import test_tabs { BrowserTab, css }
import server/scenarios { wait }
import ./main { play }
import ./office { day, moment, Office, wait_until }
import ./screens { screen_in }

const in_future = "The date of death can't be in the future."

// Sends the form that's open, and says whether it was accepted. Only the date may be refused.
fn is_accepted(tab: BrowserTab, button: Str) -> Bool {
  tab.click(button)
  if tab.count(css("dialog[open]")) == 0 { return true }
  expect tab.is_visible(in_future)
  tab.click("Cancel")
  false
}

fn opens(tab: BrowserTab, name: Str, died_on: Str) -> Bool {
  tab.visit("/")
  tab.click("Open a file")
  tab.type("Name of the deceased", name)
  tab.type("Date of death", died_on)
  is_accepted(tab, "Open the file")
}

fn corrects(tab: BrowserTab, address: Str, field: Str, text: Str) -> Bool {
  tab.visit(address)
  tab.click("Edit file")
  tab.type(field, text)
  is_accepted(tab, "Save")
}

test "Tuesday is refused in Los Angeles all Monday, when Auckland can use it"
    with scenarios, test_tabs {
  set_time_limit(3m)
  play(() => {
    office = Office()
    wait_until("03-01T16:25")
    (director, ann) =
      (screen_in("America/Los_Angeles", "admin"), screen_in("America/Los_Angeles", "ann"))
    walters: Text = "/families/{office.id}"
    expect not opens(ann, "Ida Moss", "2027-03-02")
    expect not corrects(director, walters, "Date of death", "2027-03-02")
    expect opens(ann, "Ida Moss", "2027-03-01")
    expect corrects(director, walters, "Date of death", "2027-03-01")
    expect office.file().deceased.died_on == day("2027-03-01")

    auckland = screen_in("Pacific/Auckland", "ann")
    expect not opens(auckland, "Ian Reed", "2027-03-03")
    expect opens(auckland, "Ian Reed", "2027-03-02")

    // A date that's left as it was blocks nothing.
    expect corrects(ann, auckland.address(), "Notes", "A sailor") and ann.is_visible("A sailor")
    expect corrects(ann, auckland.address(), "Name of the deceased", "Ian Read")

    for tab in [director, auckland] { tab.close() }
    wait_until("03-02T07:30")
    expect not opens(ann, "Joy Lund", "2027-03-02")
  })
}

test "in any zone, a new or changed date is accepted from that day's midnight, and not before"
    with scenarios, test_tabs {
  set_time_limit(3m)

  // Each has a day, and when that begins there, in UTC. The last two are after the clocks change.
  (zone, died_on, midnight) = each(
    ("Pacific/Kiritimati", "2027-03-02", "03-01T10:00"),
    ("Asia/Kathmandu", "2027-03-02", "03-01T18:15"),
    ("UTC", "2027-03-02", "03-02T00:00"),
    ("America/St_Johns", "2027-03-02", "03-02T03:30"),
    ("Etc/GMT+12", "2027-03-01", "03-01T12:00"),
    ("America/Los_Angeles", "2027-03-15", "03-15T07:00"),
    ("Europe/London", "2027-03-29", "03-28T23:00"),
  )

  play(() => {
    office = Office()
    wait(moment(midnight) - 1m - Clock.now())
    tab = screen_in(zone, "ann")
    for has_begun in [false, true] {
      if has_begun { wait_until(midnight) }
      expect opens(tab, "Ida Moss", died_on) == has_begun
      expect corrects(tab, "/families/{office.id}", "Date of death", died_on) == has_begun
    }
  })
}
