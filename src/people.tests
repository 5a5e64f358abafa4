import test_tabs { css, open_tab }
import server/scenarios { TestClient, anonymous, becomes_true, checkpoint }
import ./account { mailed_code, signed_in }
import ./helpers { add_loom, open_with_weavers }
import ./main { play }
import ./people
import ./reset
import ./roles { Role }

// Returns someone whom the admin has invited, and their account's id.
pub fn invited(name: Str, role: Role = :weaver) -> (TestClient, Text) {
  (admin, since) = (signed_in("admin"), checkpoint())
  admin.send(Server.people.invite(name, "{name.lower_ascii()}@example.com", role))
  anonymous().send(Server.reset.set_password(mailed_code(name, since), "a-password"))
  (signed_in(name), id_of(admin, name))
}

fn id_of(staff: TestClient, name: Str) -> Text {
  everyone = staff.send(Server.people.list())
  copy (everyone.first_where(it => it.email == "{name.lower_ascii()}@example.com")
    else panic("not listed")).id
}

test "an owner invites someone to the desk, demotes them, and disables them"
    with scenarios, test_tabs {
  play(() => {
    (office, since) = (signed_in("admin").open_tab("/people"), checkpoint())
    office.type("Their name", "ann")
    office.type("Their email", "ann@example.com")
    office.type("Their role", "desk")
    office.click("Invite")
    anonymous().send(Server.reset.set_password(mailed_code("ann", since), "a-password"))

    ann = signed_in("ann")
    expect ann.send(Server.people.list()).size == 2
    office.click("Change ann")
    office.click("Make weaver")
    expect ann.send(Server.people.list()) fails e and e.kind is :forbidden
    office.click("Change ann")
    office.click("Disable")
    expect ann.send(Server.people.list()) fails e and e.kind is :signed_out
  })
}

test "the desk can't give a role, or change their equals or an owner" with scenarios {
  play(() => {
    ((ann, _), _) = (invited("ann", :desk), invited("bo", :desk))
    inviting = Server.people.invite("cy", "cy@example.com", :desk)
    expect ann.send(inviting) fails e and e.kind is :forbidden
    for person in ann.send(Server.people.list()) {
      expect ann.send(Server.people.set_disabled(person.id, true)) fails e and e.kind is :forbidden
    }
  })
}

test "an owner can disable another, even the first, but not themselves" with scenarios {
  play(() => {
    ((ann, ann_id), first) = (invited("ann", :owner), signed_in("admin"))
    ann.send(Server.people.set_disabled(id_of(ann, "admin"), true))
    expect first.send(Server.people.list()) fails e and e.kind is :signed_out
    expect ann.send(Server.people.set_disabled(ann_id, true)) fails e and e.kind is :forbidden
  })
}

test "someone who's invited counts as a weaver, until the invitation is withdrawn"
    with scenarios, test_tabs {
  play(() => {
    (shop, _, _) = open_with_weavers()
    _ = add_loom(shop.desk, "Willow", 200, 6_000)
    since = checkpoint()
    shop.desk.send(Server.people.invite("Zed", "zed@example.com", :weaver))
    (code, tab) = (mailed_code("zed", since), shop.desk.open_tab("/people"))
    tab.type("Zed's loom", "Willow")
    expect tab.texts(css(".people li:has(.badge) :is(strong, .badge)")) == ["Zed", "Invited"]
    tab.click("Board")
    expect tab.texts(css(".heading h2, .badge")) == ["Walnut", "Poplar", "Willow"]

    tab.click("People")
    tab.click("Change Zed")
    tab.click("Withdraw the invitation")
    tab.click("Board")
    expect tab.texts(css(".heading h2, .badge")) == ["Walnut", "Poplar", "Willow", "No weaver"]
    expect anonymous().send(Server.reset.set_password(code, "a-password")) fails _

    floor = invited("Zed").0.open_tab("/")
    expect floor.is_visible("You'll be able to log rows once the order desk has given you a loom.")
  })
}

test "someone who's disabled can't be given a loom, and doesn't get theirs back when enabled"
    with scenarios, test_tabs {
  play(() => {
    (shop, _, _) = open_with_weavers()
    id = id_of(shop.desk, "wes")
    shop.desk.send(Server.people.set_disabled(id, true))
    expect shop.desk.send(Server.people.set_loom(id, shop.walnut)) fails e
      and e.message == "Enable their account before you give them a loom."

    shop.desk.send(Server.people.set_disabled(id, false))
    (tab, warnings) = (signed_in("wes").open_tab("/"), css(".heading h2, .badge"))
    expect tab.texts(warnings) == ["Walnut", "No weaver", "Poplar"]
    shop.desk.send(Server.people.set_loom(id, shop.walnut))
    expect becomes_true(15s, () => tab.texts(warnings) == ["Walnut", "Poplar"])
  })
}
