// Accounts, and choosing a test's crew.
import server/scenarios { anonymous, as_user }
import ./kit { Pile, login_body, sign_up, with_server }
import ./plans

with scenarios

test "a technician works on a test until the engineer removes them" {
  with_server(() => {
    (pile, bob) = (Pile.started(plans.sample()), sign_up("bob"))
    as_bob = pile.used_by(bob)
    as_bob.read(100, "1", status: 404)
    pile.add_to_crew("nobody", status: 400)
    pile.add_to_crew("bob")

    expect bob.get("/tests").text_at("tests.0.phase") == "loading"
    expect as_bob.get("crew").contains(`"name":"bob","role":"technician"`)
    as_bob.read(100, "1")
    as_bob.remove_from_crew("ann", status: 403)
    pile.remove_from_crew("ann", status: 409)

    pile.remove_from_crew("bob")
    expect as_bob.record().status() == 404 and bob.get("/tests").int_at("tests.size") == 0
    expect pile.record().text_at("entries.1.by") == "bob"
  })
}

test "a member is put on a crew and taken off it by name, even an email address" {
  name = each("bob@example.com", "bob@site", "Bob+pile@müller.de", "a?b#c@d.e", "@bob", "Bob Smith")
  with_server(() => {
    pile = Pile.started(plans.sample())
    as_bob = pile.used_by(sign_up(name))
    pile.add_to_crew(name)
    expect as_bob.get("crew").text_at("crew.1.name") == name
    as_bob.read(100, "1")

    pile.remove_from_crew(name)
    expect as_bob.plan().status() == 404
    refused = pile.post("crew", `{"name":"nobody@example.com"}`)
    expect refused.status() == 400 and refused.text_at("error") == "unknown_member"
  })
}

test "a crew has at most 50 members, and adding one again changes nothing" {
  with_server(() => {
    pile = Pile.planned(plans.two_cycles())
    names = List.filled_by(50, i => sign_up("tech-{i}").name)
    for name in names[..49] { pile.add_to_crew(name) }

    refused = pile.post("crew", `{"name":"tech-49"}`)
    expect refused.status() == 409 and refused.text_at("error") == "conflict"
    expect refused.text_at("message") == "The crew is full."

    pile.add_to_crew(names[0])
    expect pile.get("crew").int_at("crew.size") == 50
  })
}

test "logging out ends just that token, and the health check needs none" {
  with_server(() => {
    pile = Pile.planned(plans.two_cycles())
    second = as_user("ann").with_login(anonymous().post("/login", login_body("ann")))
    expect pile.used_by(second).prompt().status() == 200

    expect second.post("/logout", "").status() == 204
    expect pile.used_by(second).prompt().status() == 401 and pile.prompt().status() == 200
    expect anonymous().get("/healthz").status() == 200
  })
}
