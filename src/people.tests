import server/scenarios
import ./scenes { appointed, id_of, joined, logged_in, with_server }

with scenarios

test "an admin gives a role and takes it away" {
  with_server(() => {
    (admin, deputy) = (logged_in("admin"), appointed("deputy", "admin"))
    listed = deputy.get("/people?limit=1")
    expect listed.text_at("items.0.name") == "admin"
    expect deputy.get("/people?from={listed.text_at("next")}").text_at("items.0.role") == "admin"

    expect admin.put("/people/{id_of(deputy)}/role", `{"role":"unassigned"}`).status() == 200
    expect deputy.get("/people").status() == 403
  })
}

test "nobody chooses their own role" {
  with_server(() => {
    for person in [joined("ann"), appointed("dee", "dispatcher")] {
      expect person.put("/people/{id_of(person)}/role", `{"role":"admin"}`).status() == 403
    }

    admin = logged_in("admin")
    expect admin.put("/people/{id_of(admin)}/role", `{"role":"agent"}`).text_at("error")
      == "own_role"
    expect admin.put("/people/nobody/role", `{"role":"agent"}`).status() == 404
  })
}
