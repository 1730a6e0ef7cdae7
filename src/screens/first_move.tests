// README.md's example, pressed through in one tab as a newcomer would.
import test_tabs { BrowserTab, css }
import server/scenarios { anonymous }
import ../helpers/accounts { sign_in_by_form }
import ../main { play }

with scenarios, test_tabs

fn switch_to(tab: BrowserTab, name: Str) {
  tab.click("Sign out")
  sign_in_by_form(tab, name, "sample staff")
}

test "a new office takes Mill Lane through three signatures to its label instructions" {
  set_time_limit(2m)
  play(() => {
    tab = anonymous().open_tab("/")
    sign_in_by_form(tab, "admin", "a-password")
    tab.click("Add the staff")
    tab.type("Their password", "sample staff")
    tab.click("Load the sample staff")

    switch_to(tab, "priya")
    expect tab.screen().contains("8 min over")
    tab.click("Hand over a stretch")
    tab.type("Street", "Mill Lane")
    tab.type("Start date", "2027-03-02")
    tab.click("Send to Tom Okafor")

    switch_to(tab, "tom")
    tab.click("1–12 Mill Lane")
    expect tab.texts(css(".gap .badge + b")) == ["+26 min"]
    tab.click("After 14 Bridge Street, +26 min")
    tab.click("Agree and sign")

    switch_to(tab, "lena")
    tab.click("1–12 Mill Lane")
    expect tab.texts(css(".sum dd")) == ["72", "58", "12", "2"]
    tab.click("Confirm and sign")

    switch_to(tab, "sam")
    tab.click("1–12 Mill Lane")
    tab.click("Approve and sign")
    tab.click("Label instructions")
    expect tab.screen().contains("Move 12 labels from Round 2's G9–H8 to Round 3's B3–C2.")

    for name in ["owen", "marta"] {
      switch_to(tab, name)
      expect tab.is_visible("Hand over a stretch") and not tab.is_visible("1–12 Mill Lane")
    }
  })
}
