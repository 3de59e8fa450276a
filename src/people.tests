import test_tabs { css }
import server/scenarios { anonymous, checkpoint }
import ./helpers/lessons { enrolled, open_job }
import ./helpers/users { id_of, instructor, invited, mailed_code, signed_in }
import ./main { play }
import ./people
import ./reset

test "an admin invites someone as an instructor, demotes them, and disables them"
    with scenarios, test_tabs {
  play(() => {
    (office, since) = (signed_in("admin").open_tab("/"), checkpoint())
    office.click("People")
    office.type("Their name", "ann")
    office.type("Their email", "ann@example.com")
    office.type("Their role", "instructor")
    office.click("Invite")
    anonymous().send(Server.reset.set_password(mailed_code("ann", since), "a-password"))

    ann = signed_in("ann")
    expect ann.send(Server.people.list()).size == 2
    office.click("Make ann@example.com apprentice")
    expect ann.send(Server.people.list()) fails e and e.kind is :forbidden
    office.click("Disable ann@example.com")
    expect ann.send(Server.people.list()) fails e and e.kind is :signed_out
  })
}

test "an instructor can't give a role, or change her equals or an admin" with scenarios {
  play(() => {
    ((ann, _), _) = (invited("ann", :instructor), invited("bo", :instructor))
    inviting = Server.people.invite("cy", "cy@example.com", :instructor)
    expect ann.send(inviting) fails e and e.kind is :forbidden
    for person in ann.send(Server.people.list()) {
      expect ann.send(Server.people.set_disabled(person.id, true)) fails e and e.kind is :forbidden
    }
  })
}

test "an admin can disable another, even the first, but not themselves" with scenarios {
  play(() => {
    ((ann, ann_id), first) = (invited("ann", :admin), signed_in("admin"))
    ann.send(Server.people.set_disabled(id_of(ann, "admin"), true))
    expect first.send(Server.people.list()) fails e and e.kind is :signed_out
    expect ann.send(Server.people.set_disabled(ann_id, true)) fails e and e.kind is :forbidden
  })
}

test "only an admin disables or enables an apprentice, whoever teaches her"
    with scenarios, test_tabs {
  play(() => {
    (job, admin) = (open_job(), signed_in("admin"))
    (ann, teacher) = (enrolled(job, "ann"), each(job.teacher, instructor("olga")))
    ann_id = id_of(admin, "ann")
    expect teacher.send(Server.people.set_disabled(ann_id, true)) fails e and e.kind is :forbidden
    expect ann.send(Server.account.me()).name == "ann"
    desk = teacher.open_tab("/people")
    expect desk.screen().contains("ann@example.com") and not desk.screen().contains("Disable")

    office = admin.open_tab("/people")
    office.click("Disable ann@example.com")
    expect ann.send(Server.account.me()) fails e and e.kind is :signed_out
    desk.reload()
    expect not desk.screen().contains("Enable")
    expect teacher.send(Server.people.set_disabled(ann_id, false)) fails e and e.kind is :forbidden
    expect anonymous().send(Server.account.sign_in("ann@example.com", "a-password")) fails _

    office.click("Enable ann@example.com")
    expect signed_in("ann").send(Server.account.me()).name == "ann"
  })
}

test "an instructor sees who is disabled, isn't offered Enable, and can delete a disabled invitation"
    with scenarios, test_tabs {
  play(() => {
    (admin, ines, _, _) = (signed_in("admin"), instructor("ines"), invited("ann"), invited("bo"))
    ines.send(Server.people.invite("cy", "cy@example.com", :apprentice))
    for name in ["ann", "cy"] {
      admin.send(Server.people.set_disabled(id_of(admin, name), true))
    }

    desk = ines.open_tab("/people")
    expect desk.texts(css(".list li > div")).filter(row => row.contains("disabled")).sorted() == [
      "ann (ann@example.com) apprentice, disabled",
      "cy (cy@example.com) apprentice, invited, disabled",
    ]
    expect desk.texts(css(".list button")) == ["Delete"]

    desk.click("Delete cy@example.com")
    admin.send(Server.people.set_disabled(id_of(admin, "ann"), false))
    desk.reload()
    expect not desk.screen().contains("disabled")
  })
}

test "an instructor still invites an apprentice, and deletes the invitation"
    with scenarios, test_tabs {
  play(() => {
    desk = instructor("ines").open_tab("/people")
    desk.type("Their name", "cy")
    desk.type("Their email", "cy@example.com")
    desk.click("Invite")
    expect desk.texts(css(".list button")) == ["Delete"]
    desk.click("Delete cy@example.com")
    expect not desk.screen().contains("cy@example.com")
  })
}

test "inviting a disabled account again doesn't enable it" with scenarios {
  play(() => {
    (admin, ines) = (signed_in("admin"), instructor("ines"))
    inviting = Server.people.invite("cy", "cy@example.com", :apprentice)
    if each(true, false) { ines.send(inviting) } else { _ = invited("cy") }
    admin.send(Server.people.set_disabled(id_of(admin, "cy"), true))
    expect ines.send(inviting) fails e and e.code == "taken"
    expect admin.send(Server.people.list()).filter(it => it.is_disabled).map(it => it.name)
      == ["cy"]
  })
}
