import test_tabs { css }
import server/scenarios
import ./classes
import ./helpers/users { instructor }
import ./main { play }

with scenarios

test "an instructor adds a job, renames it, copies it to another class and deletes the copy"
    with test_tabs {
  play(() => {
    ines = instructor("ines")
    (year_1, year_2) =
      (ines.send(Server.classes.add("Year 1")), ines.send(Server.classes.add("Year 2")))
    tab = ines.open_tab("/classes/{year_1}")
    tab.click("New job")
    tab.type("Job name", "Pit")
    tab.click("Create job")
    tab.click("Job options")
    tab.click("Edit name and briefing…")
    tab.type("Job name", "Pit check")
    tab.click("Save")

    tab.click("Job options")
    tab.click("Copy to a class…")
    tab.type("To class", year_2)
    tab.click("Copy")
    expect tab.texts(css(".back")) == ["Year 2"] and tab.texts(css("h1")) == ["Pit check"]

    tab.click("Job options")
    tab.click("Delete…")
    tab.click("Delete job")
    expect tab.is_visible("This class has no jobs yet")
    tab.visit("/classes/{year_1}")
    expect tab.texts(css(".tile h2")) == ["Pit check"]
  })
}

test "a job can't be copied to or from another instructor's class, or lose its own" {
  play(() => {
    (ines, olga) = (instructor("ines"), instructor("olga"))
    (hers, theirs) =
      (ines.send(Server.classes.add("Year 1")), olga.send(Server.classes.add("Year 2")))
    id = ines.send(Server.jobs.add(hers, Details { title: "Pit check", briefing: "" }))
    expect ines.send(Server.jobs.copy_to(id, theirs)) fails e and e.kind is :not_found
    expect olga.send(Server.jobs.copy_to(id, theirs)) fails e and e.kind is :not_found
    expect ines.send(Server.classes.delete(hers)) fails e and e.message.contains("still has jobs")
  })
}

test "an instructor starts from the sample job" with test_tabs {
  play(() => {
    ines = instructor("ines")
    tab = ines.open_tab("/classes/{ines.send(Server.classes.add("Year 1"))}")
    tab.click("Start from a sample job")
    expect tab.count(css(".sequence li")) == 12 and tab.count(css(".false-steps li")) == 3
  })
}
