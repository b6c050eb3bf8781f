// The steps under "Trying it" in README.md. If this has to change, so do they.
import test_tabs { BrowserTab, open_tab }
import server/scenarios { checkpoint, day, move_clock, wait }
import ./account { mailed_code, sign_in_by_form }
import ./mailboxes { mails_to }
import ./main { play }
import ./screens { open_record_form }

with scenarios, test_tabs

fn invite(admin: BrowserTab, name: Str) -> BrowserTab {
  (login, since) = (name.lower_ascii(), checkpoint())
  admin.type("Their name", name)
  admin.type("Their email", "{login}@example.com")
  admin.click("Invite")
  tab = open_tab("/reset#{mailed_code(name, since)}", browser: name)
  tab.type("Password", "a-password")
  tab.click("Set password")
  tab.click("Sign in with it")
  sign_in_by_form(tab, login, "a-password")
  tab
}

fn type_in_six(tab: BrowserTab) {
  open_record_form(tab)
  tab.type("Value", "6")
  tab.click("Save measurement")
}

test "a newcomer takes a decision from its proposal to a new vote" {
  play(() => {
    admin = open_tab("/")
    sign_in_by_form(admin, "admin", "a-password")
    admin.click("People")
    (ann, bo) = (invite(admin, "Ann"), invite(admin, "Bo"))

    ann.click("Propose a decision")
    ann.type("Proposal", "Raise the cut-out speed")
    ann.click("Open the vote")
    for tab in [admin, bo] { tab.visit("/decisions/1") }
    for tab in [ann, admin] {
      tab.click("For")
      tab.click("Cast my vote")
    }

    bo.click("Against")
    bo.click("Attach a condition")
    bo.click("Add a new measure")
    bo.type("What is measured", "Shutdowns on row C")
    bo.type("Unit", "a week")
    bo.click("Add measure")
    bo.type("Direction", "is more than")
    bo.type("Limit", "5")
    bo.click("Cast my vote")
    wait(3s)
    admin.click("Adopt")
    admin.click("Adopt and lock the limits")
    wait(3s)

    since = checkpoint()
    type_in_six(ann)
    expect mails_to("Bo", since).is_empty() and bo.is_visible("In force")
    expect bo.is_visible("Hollow dots are from the day of adoption or earlier, and don't count.")

    move_clock(day)  // Waiting a day is slow while a tab is open.
    type_in_six(ann)
    expect mails_to("Bo", since).size == 1 and bo.is_visible("May be reopened")
    bo.click("Reopen")
    bo.click("Start a new vote")
    expect bo.is_visible("Should we keep this decision?")
  })
}
