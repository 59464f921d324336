import server/scenarios { anonymous }
import ./main { play }
import ./people { invited }

with scenarios

test "only a director adds a project" {
  play(() => {
    ((dana, _), (lena, lena_id)) = (invited("Dana", :director), invited("Lena"))
    adding = Server.projects.add(Setup { name: "Atlas", lead_id: lena_id })
    expect lena.send(adding) fails e and e.kind is :forbidden
    expect anonymous().send(adding) fails e and e.kind is :signed_out
    _ = dana.send(adding)
  })
}

test "each mistake in a new project is explained" {
  play(() => {
    (dana, id) = invited("Dana", :director)
    _ = dana.send(Server.projects.add(Setup { name: "Atlas", lead_id: id }))

    expect dana.send(Server.projects.add(Setup { name: " ATLAS", lead_id: id })) fails e
      and e.message == "Another project has that name."
    expect dana.send(Server.projects.add(Setup { name: "B", lead_id: none })) fails e
      and e.message == "Choose a lead."
    expect dana.send(Server.projects.add(Setup {
      name: "B",
      lead_id: id,
      member_ids: [id],
    })) fails e and e.message == "The lead can't also be one of the members."

    expect dana.send(Server.projects.add(Setup {
      name: "B",
      lead_id: id,
      member_ids: ["x"],
    })) fails e and e.message == "One of those people no longer has an account."
  })
}
