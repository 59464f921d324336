// Scenes in which someone else changes a project's team while Dana has its form open.
import random
import sim
import test_tabs { BrowserTab, css }
import server/scenarios { wait }
import ./account { signed_in }
import ./main { play }
import ./office { Office }
import ./people { send_invitation }
import ./project_forms { pick, remove }
import ./setups { Setup }

with scenarios, test_tabs

fn news(tab: BrowserTab) -> List<Text> { tab.texts(css(".meanwhile li")) }

test "the form names each member who was added or taken off meanwhile" {
  delay = each(0s, 5s)  // With none, the server refuses the save before the page has heard.
  (choice, members) = each(("Use theirs", "Ann Bo Ed Fay"), ("Keep mine", "Ann Bo Cy Ed Di"))
  play(() => {
    (acme, _, beacon) = Office.with_projects()
    tab = acme.dana.open_tab("/projects/{beacon}/edit")
    pick(tab, "Members", "Di")
    expect tab.count(css(".meanwhile")) == 0

    other = signed_in("admin").open_tab("/projects/{beacon}/edit")
    pick(other, "Members", "Fay")
    remove(other, "Cy")
    other.click("Save")
    wait(delay)
    tab.click("Save")
    expect acme.names_on(beacon) == "Lena: Ann Bo Ed Fay"
    expect news(tab) == [
      "Fay was added to the members.",
      "Cy was taken off the members.",
      "Saving what's in this form would take Fay off the project.",
    ]

    for button in [choice, "Save"] { tab.click(button) }
    expect acme.names_on(beacon) == "Lena: {members}"
  })
}

test "the form names the lead who was saved meanwhile, and doesn't show their id" {
  delay = each(0s, 5s)
  (choice, lead) = each(("Keep mine", "Fay"), ("Use theirs", "Ed"))
  play(() => {
    (acme, atlas, _) = Office.with_projects()
    ed_id = acme.id_of("Ed")
    tab = acme.dana.open_tab("/projects/{atlas}/edit")
    pick(tab, "Lead", "Fay")
    acme.set_team(atlas, ed_id, acme.member_ids[..4])
    wait(delay)
    tab.click("Save")
    expect not tab.screen().contains(ed_id)
    expect news(tab) == [
      "The lead is now Ed.",
      "Ed was taken off the members.",
      "Saving what's in this form would take Ed off the project.",
    ]

    for button in [choice, "Save"] { tab.click(button) }
    expect acme.names_on(atlas) == "{lead}: Ann Bo Cy Di"
  })
}

test "the form names someone who came and went, even once their invitation is withdrawn" {
  play(() => {
    (acme, atlas, _) = Office.with_projects()
    tab = acme.dana.open_tab("/projects/{atlas}/edit")
    gus_id = send_invitation(acme.dana, "Gus")
    acme.set_team(atlas, acme.lena_id, acme.member_ids + [gus_id])
    wait(5s)
    expect news(tab) == ["Gus was added to the members."]

    acme.set_team(atlas, acme.lena_id, acme.member_ids)
    acme.dana.send(Server.people.withdraw(gus_id))
    wait(5s)
    expect news(tab) == ["Gus was taken off the members."]
  })
}

test "the form gives the address of someone who shares their name" {
  play(() => {
    (acme, atlas, _) = Office.with_projects()
    tab = acme.dana.open_tab("/projects/{atlas}/edit")
    namesake = acme.dana.send(Server.people.invite("Ann", "ann.lee@example.com", :member))
    acme.set_team(atlas, acme.lena_id, acme.member_ids[..3] + [namesake])
    wait(5s)
    expect news(tab) == [
      "Ann (ann.lee@example.com) was added to the members.",
      "Di and Ed were taken off the members.",
    ]
  })
}

test "the form names and keeps newcomers whom its list of people doesn't have yet" {
  play(() => {
    (acme, atlas, _) = Office.with_projects()
    tab = acme.dana.open_tab("/projects/{atlas}/edit")
    tab.set_network(:lost_reply(50), only: "people/list")
    acme.set_team(atlas, send_invitation(acme.dana, "Gus"), [send_invitation(acme.dana, "Hal")])
    wait(5s)
    expect tab.value("Lead") == "Gus"
    pick(tab, "Members", "Fay")
    tab.set_network(:ok)
    tab.click("Save")
    expect acme.names_on(atlas) == "Gus: Hal Fay"
  })
}

test "a director's own save is no news, however slowly the next screen comes" {
  play(() => {
    (acme, _, beacon) = Office.with_projects()
    tab = acme.dana.open_tab("/projects/{beacon}/edit")
    pick(tab, "Members", "Di")
    tab.set_network(:late_reply(5s), only: "board/report")
    tab.click("Save")
    expect tab.texts(css("h1")) == ["Edit project"] and news(tab).is_empty()
  })
}

const names: [Str] = ["Lena", "Ann", "Bo", "Cy", "Di", "Ed", "Fay"]

fn is_on(setup: Setup, id: Str) -> Bool { setup.lead_id == id or setup.member_ids.has(id) }

fn is_named(told: [Text], name: Str) -> Bool { told.any(it => it.contains(name)) }

test "whatever two directors do, a save takes off nobody unseen, and the form shows no id" (
  seed: sim.Seed,
) {
  set_time_limit(2m)
  play(() => {
    (acme, _, beacon) = Office.with_projects()
    fay_id = acme.id_of("Fay")
    (ids, address) = ([acme.lena_id] + acme.member_ids + [fay_id], "/projects/{beacon}/edit")
    var rng = random.new(seed)
    if rng.below(2) == 0 { acme.reply(beacon, [:red]) }

    tab = acme.dana.open_tab(address)
    var opened = acme.saved_setup(beacon)
    var removed_by_hand = Set<Text>()
    for _ in 0..40 {
      saved = acme.saved_setup(beacon)
      (at, told) = (rng.below(names.size), news(tab))
      (id, name) = (ids[at], names[at])
      label = "{name} ({name.lower_ascii()}@example.com)"
      (lead_label, has_chip) = (tab.value("Lead"), tab.is_visible("Remove: {label}"))
      match rng.below(9) {
        0..=1 if has_chip => {
          remove(tab, name)
          removed_by_hand.add(name)
        }
        0..=1 if lead_label != label => pick(tab, "Members", name)
        2 if not has_chip => {
          pick(tab, "Lead", name)
          removed_by_hand.add(lead_label.cut(' ').0)
        }
        3..=4 => {
          lead_id = if rng.below(3) == 0 { id } else { saved.lead_id else never }
          members = ids.filter(it => it != lead_id and saved.member_ids.has(it) != (it == id))
          acme.set_team(beacon, lead_id, members)
          if not is_on(saved, id) { removed_by_hand.swap_remove(name) }
          if rng.below(2) == 0 { wait(5s) }
        }
        5..=8 if tab.count(css("button", text: "Keep mine")) == 1 and rng.below(4) > 0 =>
          tab.click(["Keep mine", "Keep mine", "Use theirs"][rng.below(3)])
        5..=8 => {
          tab.click("Save")
          now = acme.saved_setup(beacon)
          for i, person in ids {
            if is_on(saved, person) and not is_on(now, person) {
              expect removed_by_hand.has(names[i]) or is_named(told, names[i])
            }
          }

          if tab.count(css("button", text: "Keep mine")) > 0 {
            wait(5s)  // The page may have asked about one change, with another on its way.
            asked = news(tab)
            for i, person in ids {
              is_news = saved.member_ids.has(person) != opened.member_ids.has(person)
                or (saved.lead_id == person and opened.lead_id != person)
              if is_news { expect is_named(asked, names[i]) }
            }
          }

          if tab.address() != address {
            tab.click("Edit project")
            (opened, removed_by_hand) = (now, Set())
          }
        }
        else => {}
      }

      screen = tab.screen()
      expect ids.all(it => not screen.contains(it))
    }
  })
}
