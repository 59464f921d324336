import server/scenarios { anonymous, wait }
import ../share/colors { Color }
import ./board
import ./check_in
import ./main { play }
import ./office { Office, first_week }
import ./people { invited, send_invitation }

with scenarios

test "only a director adds a project" {
  play(() => {
    ((dana, _), (lena, lena_id)) = (invited("Dana", :director), invited("Lena"))
    adding = Server.projects.add(Setup { name: "Atlas", lead_id: lena_id })
    expect lena.send(adding) fails e and e.kind is :forbidden
    expect anonymous().send(adding) fails e and e.kind is :signed_out
    _ = dana.send(adding)
  })
}

test "each mistake in a new project is explained" {
  play(() => {
    (dana, id) = invited("Dana", :director)
    _ = dana.send(Server.projects.add(Setup { name: "Atlas", lead_id: id }))

    expect dana.send(Server.projects.add(Setup { name: " ATLAS", lead_id: id })) fails e
      and e.message == "Another project has that name."
    expect dana.send(Server.projects.add(Setup { name: "B", lead_id: none })) fails e
      and e.message == "Choose a lead."
    expect dana.send(Server.projects.add(Setup {
      name: "B",
      lead_id: id,
      member_ids: [id],
    })) fails e and e.message == "The lead can't also be one of the members."

    expect dana.send(Server.projects.add(Setup {
      name: "B",
      lead_id: id,
      member_ids: ["x"],
    })) fails e and e.message == "One of those people no longer has an account."

    expect dana.send(Server.projects.add(Setup { name: "B", lead_id: "x" })) fails e
      and e.message == "One of those people no longer has an account."
  })
}

test "of several mistakes the first is explained, and a project's own name isn't taken" {
  play(() => {
    (acme, atlas, _) = Office.with_projects()
    acme.disable("Fay")
    fay_id = acme.id_of("Fay")
    expect acme.dana.send(Server.projects.add(Setup { name: "atlas", lead_id: none })) fails e
      and e.message == "Another project has that name."
    cedar = Setup { name: "Cedar", lead_id: fay_id, member_ids: [fay_id] }
    expect acme.dana.send(Server.projects.add(cedar)) fails e
      and e.message == "The lead can't also be one of the members."

    acme.rename(atlas, "ATLAS")
    expect acme.saved_setup(atlas).name == "ATLAS"
  })
}

test "someone who is listed twice is one member" {
  play(() => {
    acme = Office()
    doubled = Setup { ..acme.setup("Atlas"), member_ids: acme.member_ids + acme.member_ids }
    atlas = acme.dana.send(Server.projects.add(doubled))
    expect acme.saved_setup(atlas) == acme.setup("Atlas")
  })
}

test "a lead can't change or archive their own project" {
  play(() => {
    acme = Office()
    atlas = acme.add_project("Atlas")
    change = Edit.of(acme.setup("Atlas"), acme.setup("Beacon"))
    expect acme.lena.send(Server.projects.update(atlas, change)) fails e and e.kind is :forbidden
    expect acme.lena.send(Server.projects.set_archived(atlas, true)) fails e
      and e.kind is :forbidden
  })
}

test "someone who is taken off a team loses sight of it at the close, and their reply counts" {
  play(() => {
    acme = Office()
    atlas = acme.add_project("Atlas")
    acme.reply(atlas, [:red, :red, :green, :green])
    without_ann = Setup { ..acme.setup("Atlas"), member_ids: acme.member_ids[1..] }
    _ = acme.dana.send(Server.projects.update(atlas, Edit.of(acme.setup("Atlas"), without_ann)))

    expect acme.members[0].send(Server.board.report(atlas)).name == "Atlas"
    acme.close()
    expect acme.members[0].send(Server.board.report(atlas)) fails e and e.kind is :not_found
    expect acme.reply(atlas, [:green]) fails e and e.kind is :not_found
    expect acme.history(atlas)[0].team == :red
  })
}

test "a director who makes themselves lead takes over only once the last lead's color is out" {
  play(() => {
    acme = Office()
    (atlas, (eve, eve_id)) = (acme.add_project("Atlas"), invited("Eve", :director))
    acme.declare(atlas, :red)
    led_by_eve = Setup { ..acme.setup("Atlas"), lead_id: eve_id }
    _ = eve.send(Server.projects.update(atlas, Edit.of(acme.setup("Atlas"), led_by_eve)))
    expect eve.send(Server.check_in.mine()).questions.is_empty()
    acme.close()
    expect eve.send(Server.check_in.mine()).questions[0].declaration is none
    expect acme.history(atlas)[0].lead == :red
  })
}

test "an archived project takes no replies and gets no result, until it's restored" {
  play(() => {
    acme = Office()
    (atlas, _) = (acme.add_project("Atlas"), acme.add_project("Beacon"))
    acme.dana.send(Server.projects.set_archived(atlas, true))
    expect acme.reply(atlas, [:red]) fails e and e.message == "That project has been archived."
    acme.close()
    expect acme.history(atlas).is_empty()

    acme.dana.send(Server.projects.set_archived(atlas, false))
    acme.reply(atlas, [:red])
    acme.close()
    expect acme.history(atlas).map(it => it.reply_count) == [1]
  })
}

test "after a spell with no active project, the team is asked about the current week" {
  is_restored = each(false, true)
  play(() => {
    var acme = Office()
    atlas = acme.add_project("Atlas")
    acme.dana.send(Server.projects.set_archived(atlas, true))
    wait(24h * 28)
    if is_restored { acme.dana.send(Server.projects.set_archived(atlas, false)) }
    id = if is_restored { atlas } else { acme.add_project("Beacon") }

    acme.play_weeks([(id, "GA", "AA")])
    expect acme.dana.send(Server.board.troubles())[0].trouble.verdict == :team_first(1)
    expect acme.history(id)[0].week == first_week + 4
  })
}

test "archiving the only project by mistake loses nothing, even if its week is overdue" {
  (lead, reply_count) = each((some(Color.green), 0), (none, 1))
  play(() => {
    acme = Office()
    atlas = acme.add_project("Atlas")
    if lead is some(color) { acme.declare(atlas, color) } else { acme.reply(atlas, [:red]) }
    wait(24h * 14)
    for is_archived in [true, false] {
      acme.dana.send(Server.projects.set_archived(atlas, is_archived))
    }

    acme.close()
    expect acme.history(atlas).map(it => (it.week, it.lead, it.reply_count))
      == [(first_week, lead, reply_count)]
  })
}

test "an invitation isn't withdrawn while its person is on a project" {
  is_lead = each(true, false)
  play(() => {
    (dana, dana_id) = invited("Dana", :director)
    ned_id = send_invitation(dana, "Ned")
    _ = dana.send(
      Server.projects.add(
        if is_lead {
          Setup { name: "Atlas", lead_id: ned_id }
        } else {
          Setup { name: "Atlas", lead_id: dana_id, member_ids: [ned_id] }
        }
      )
    )
    expect dana.send(Server.people.withdraw(ned_id)) fails e
      and e.message == "Take them off Atlas first."
  })
}
