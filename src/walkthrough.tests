// The example in README.md, step for step.
import test_tabs { css, open_tab }
import server/scenarios { checkpoint, wait }
import ./helpers { mail_since, mailed_code, sign_in_by_form, type_serials }
import ./main { play }

test "Ann joins, and exchanges her tight 8 for an 11" with scenarios, test_tabs {
  play(() => {
    hers = open_tab("/")
    hers.click("Create an account")
    hers.type("Email", "ann@example.com")
    hers.type("Name", "Ann")
    hers.type("Password", "another-long-password")
    joining = checkpoint()
    hers.click("Join")
    hers.type("Code", mailed_code("ann", joining))
    hers.click("Join")

    hers.click("Register a ring")
    hers.type("Serial number", "RING01")
    for label in ["Size 8", "Silver", "Register"] { hers.click(label) }
    for label in ["Left index finger", "Too tight", "Save and see what's next"] {
      hers.click(label)
    }

    expect hers.is_visible("Sizes 9 to 13 are still possible")
    expect hers.is_visible("Your next size is 11")
    hers.click("Ask for size 11")

    (desk, since) = (open_tab("/", browser: "office"), checkpoint())
    sign_in_by_form(desk, "admin", "a-password")
    expect desk.is_visible("Exchange size 8 for 11")
    desk.click("Ann")
    type_serials(desk, 11, "RING02")
    desk.click("Approve the exchange")
    wait(5s)
    expect hers.is_visible("Your exchange for size 11 is approved")
    expect hers.is_visible("Go to your new ring")

    for label in ["Record the return of RING01", "It's here"] { desk.click(label) }
    expect mail_since(since).map(it => it.subject)
      == ["Your size 11 is on its way", "We have your old ring"]
    desk.click(css("nav a", text: "Desk"))
    desk.click("Closed")
    expect desk.texts(css("tbody a, tbody .badge")) == ["Ann", "Exchanged"]
  })
}
