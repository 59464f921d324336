// Tells a director how a project's team has changed since they opened its form. The form itself
// only says that it has, which isn't enough to choose between "Keep mine" and "Use theirs".
import locale
import ../../src/lineups { Lineup, Named }
import ../../src/people { Person }

// `chosen_ids` are the lead and the members that the form has now.
pub view TeamNews(saved: Lineup, chosen_ids: List<Text>, everyone: [Person]) {
  // The form may have started from any of these, since it follows a field until that's edited.
  var earlier: List<Lineup> = []
  live lines = changes(@earlier, saved, everyone)

  task remember {
    restart on saved

    @earlier.push(saved)
  }

  if not @lines.is_empty() {
    dropped = without([saved.lead] + saved.members, chosen_ids)
    <div class="alert meanwhile" role="status">
      <div>
        <strong>"The team has changed since you opened this form."</strong>
        <ul>
          for line in @lines { <li>{line}</li> }
          if not dropped.is_empty() {
            <li>
              "Saving what's in this form would take {names(dropped, everyone)} off the project."
            </li>
          }
        </ul>
      </div>
    </div>
  }
}

fn changes(earlier: [Lineup], saved: Lineup, everyone: [Person]) -> List<Text> {
  var lines = List<Text>()
  if earlier.any(it => it.lead.id != saved.lead.id) {
    lines.push("The lead is now {names([saved.lead], everyone)}.")
  }

  added = earlier.flat_map(was => without(saved.members, was.members.map(it => it.id)))
  taken_off = earlier.flat_map(was => without(was.members, saved.members.map(it => it.id)))
  for (listed, what) in [(added, "added to"), (taken_off, "taken off")] {
    people = Map.of(listed, it => (it.id, it)).values()
    if people.is_empty() { continue }
    verb = if people.size == 1 { "was" } else { "were" }
    lines.push("{names(people, everyone)} {verb} {what} the members.")
  }

  lines
}

fn without(people: [Named], ids: [Text]) -> List<Named> {
  left_out = Set.of(ids)
  people.filter(it => not left_out.has(it.id))
}

// Someone who shares their name is told apart by their address.
fn names(people: [Named], everyone: [Person]) -> Text {
  locale.list(people.map(person => {
    namesakes = everyone.filter(it => it.name == person.name)
    match namesakes.first_where(it => it.id == person.id) {
      some(own) if namesakes.size > 1 => "{own.name} ({own.email})"
      else => copy person.name
    }
  }))
}
