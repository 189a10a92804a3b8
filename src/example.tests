// Follows README.md's "Run a small trial", a step at a time. Change the two together.
import test_tabs { css, open_tab }
import server/scenarios { checkpoint, wait }
import ./account { mailed_code, sign_in_by_form, signed_in }
import ./main { play }
import ./scenes { letter_of }
import ./trials

test "the README's small trial ends in the results that it shows" with scenarios, test_tabs {
  play(() => {
    desk = open_tab("/")
    sign_in_by_form(desk, "admin", "a-password")
    desk.click("Start a trial")
    for label in ["Title", "Crop"] { desk.type(label, "Kale") }
    desk.type("Where and when to collect packets", "Kibera hall")
    for label in ["Last day to join", "Replies due"] { desk.type(label, "2027-03-02") }
    desk.click("Save draft")

    for (name, packets) in [("Mfalme", "5"), ("Ahadi", "5"), ("Tosha", "5"), ("Siku", "2")] {
      desk.type("New variety", name)
      desk.type("How many packets", packets)
      desk.click("Add variety")
    }

    for target in ["Overview", "Open to gardeners"] { desk.click(target) }
    admin = signed_in("admin")
    id = admin.send(Server.trials.list())[0].id
    [mfalme, ahadi, tosha, siku] =
      ["Mfalme", "Ahadi", "Tosha", "Siku"].map(name => letter_of(admin, id, name)) else never

    (ann, since) = (open_tab("/", browser: "private"), checkpoint())
    ann.click("Create an account")
    ann.type("Email", "ann@example.com")
    ann.type("Name", "Ann")
    ann.type("Password", "a-password")
    ann.click("Join")
    ann.type("Code", mailed_code("ann", since))
    for target in ["Join", "Kale"] { ann.click(target) }
    ann.type("Your neighbourhood", "Kibera")
    ann.click("Join and get my three")

    for target in ["Households", "Hand over to Ann"] { desk.click(target) }
    wait(15s)
    for target in ["Best yield: {mfalme}", "Worst yield: {tosha}", "Save yield"] {
      ann.click(target)
    }

    for target in ["Overview", "Close the trial", "Close and reveal"] { desk.click(target) }
    wait(15s)

    for tab in [desk, ann] {
      tab.click("See which did best")
      expect tab.texts(css(".standings tbody tr")) == [
        "1 {mfalme} Mfalme 100% 2 0 1",
        "2 {ahadi} Ahadi 50% 1 1 1",
        "3 {tosha} Tosha 0% 0 2 1",
        "– {siku} Siku Not judged 0 0 0",
      ]

      expect tab.texts(css(".gaps li")).map(pair => pair.contains("Siku")) == [true, true, true]
    }
  })
}
