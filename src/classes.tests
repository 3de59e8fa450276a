import test_tabs { css }
import server/scenarios { TestClient }
import ./account { joined }
import ./main { play }
import ./people { invited }

with scenarios

pub fn instructor(name: Str) -> TestClient { invited(name, :instructor).0 }

test "an instructor adds a class, which no other instructor sees" with test_tabs {
  play(() => {
    (ines, olga) = (instructor("ines"), instructor("olga"))
    tab = ines.open_tab("/")
    tab.click("New class")
    tab.type("Class name", "Year 1")
    tab.click("Create class")
    expect tab.texts(css(".tiles h2")) == ["Year 1"]
    expect olga.send(Server.classes.list()).is_empty()
  })
}

test "an apprentice can't add a class" {
  play(() => {
    expect joined("ann").send(Server.classes.add("Mine")) fails e and e.kind is :forbidden
  })
}
