import test_tabs { css }
import server/scenarios { becomes_true }
import ./enrollment
import ./helpers/users { enroll, instructor, invited, joined, signed_in }
import ./main { play }
import ./people

with scenarios

test "an instructor adds a class, and watches an apprentice join with its code" with test_tabs {
  play(() => {
    (desk, phone) = (instructor("ines").open_tab("/"), joined("ann").open_tab("/"))
    desk.click("New class")
    desk.type("Class name", "Year 1")
    desk.click("Create class")
    expect desk.is_visible("Nobody has joined yet.")

    phone.type("Class code", "ABCD-2345")
    phone.click("Join class")
    expect phone.is_visible("No class has that code. Check it with your instructor.")
    phone.type("Class code", desk.texts(css(".class-code"))[0].lower_ascii())
    phone.click("Join class")
    expect phone.is_visible("Taught by ines")

    expect becomes_true(15s, () => desk.is_visible("Remove ann"))
    desk.visit("/")
    expect desk.texts(css(".tile h2")) == ["Year 1"]
      and desk.texts(css(".tile p")) == ["1 apprentice · 0 jobs"]
  })
}

test "an instructor renames a class, removes an apprentice and deletes it" with test_tabs {
  play(() => {
    (ines, ann) = (instructor("ines"), joined("ann"))
    id = ines.send(Server.classes.add("Year 1"))
    enroll(ann, ines, id)
    tab = ines.open_tab("/classes/{id}")
    tab.click("Class options")
    tab.click("Rename…")
    tab.type("Class name", "Year 2")
    tab.click("Save")
    expect ann.send(Server.enrollment.classes()).map(it => it.name) == ["Year 2"]

    tab.click("Remove ann")
    tab.click("Remove")
    expect ann.send(Server.enrollment.classes()).is_empty()

    tab.click("Class options")
    tab.click("Delete…")
    tab.click("Delete class")
    expect tab.is_visible("You have no classes yet")
  })
}

test "a changed code stops working, and those who have joined stay" {
  play(() => {
    (ines, ann) = (instructor("ines"), joined("ann"))
    id = ines.send(Server.classes.add("Year 1"))
    joining = Server.enrollment.join(ines.send(Server.classes.detail(id)).code)
    for _ in 0..2 { _ = ann.send(joining) }
    expect ines.send(joining) fails e and e.message == "You teach that class."
    ines.send(Server.classes.change_code(id))
    expect joined("bo").send(joining) fails e and e.message.contains("No class has that code")
    expect ines.send(Server.classes.detail(id)).apprentices.map(it => it.name) == ["ann"]
  })
}

test "an apprentice can't add a class, and no other instructor sees one" {
  play(() => {
    (ines, olga) = (instructor("ines"), instructor("olga"))
    id = ines.send(Server.classes.add("Year 1"))
    expect joined("ann").send(Server.classes.add("Mine")) fails e and e.kind is :forbidden
    expect olga.send(Server.classes.list()).is_empty()
    expect olga.send(Server.classes.detail(id)) fails e and e.kind is :not_found
  })
}

test "an instructor who is made an apprentice loses her class" {
  play(() => {
    (ines, ines_id) = invited("ines", :instructor)
    id = ines.send(Server.classes.add("Year 1"))
    signed_in("admin").send(Server.people.set_role(ines_id, :apprentice))
    expect ines.send(Server.classes.detail(id)) fails e and e.kind is :forbidden
  })
}
