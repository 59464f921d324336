// The people and the projects that most scenes begin with.
import calls { Edit }
import time
import server/scenarios { TestClient, checkpoint, day, move_clock }
import ../share/colors { Color }
import ../share/history { ClosedWeek, color_of }
import ../share/weeks { Week }
import ../share/worries { Ticks }
import ./account { signed_in }
import ./board
import ./check_in { DeclarationForm }
import ./closing
import ./disabling
import ./people { ask_and_disable, invited }
import ./projects { Settings }
import ./setups { Setup }
import ./state { Goal, Note, ProjectName }

// A scene starts on Monday, March 1, 2027.
pub const first_week: Week = 2983

pub fn start_of(week: Week) -> Moment {
  (time.parse("2027-03-01T00:00:00Z") else never) + day * 7 * (week - first_week)
}

pub fn scene_time() -> Moment { Moment.checked_from_ms(checkpoint().at) else never }

// Moves the server's date on to `moment`, unless that has passed.
pub fn skip_to(moment: Moment) {
  if moment > scene_time() { move_clock(moment - scene_time()) }
}

// Dana is a director. Lena leads each project, and Ann, Bo, Cy and Di are its members.
pub data Office {
  dana: TestClient,
  lena: TestClient,
  lena_id: Text,
  members: List<TestClient>,
  member_ids: List<Text>,
}

pub fn Office.new() -> Office {
  ((dana, _), (lena, lena_id)) = (invited("Dana", :director), invited("Lena"))
  team = ["Ann", "Bo", "Cy", "Di"].map(name => invited(name))
  Office { dana, lena, lena_id, members: team.map(it => it.0), member_ids: team.map(it => it.1) }
}

// Lena leads Atlas, whose members are Ann, Bo, Cy, Di and Ed, and Beacon, which has all but Di.
// Fay is on no project. Returns the office, and the ids of Atlas and Beacon.
pub fn Office.with_projects() -> (Office, Text, Text) {
  var acme = Office()
  acme.hire("Ed")
  _ = invited("Fay")
  member_ids = acme.member_ids[..3] + acme.member_ids[4..]
  beacon = acme.dana.send(Server.projects.add(Setup { ..acme.setup("Beacon"), member_ids }))
  atlas = acme.add_project("Atlas")
  (acme, atlas, beacon)
}

// Adds someone to `members`, so they're on each project that's added from now on.
pub fn Office.hire(edit self, name: Str) {
  (member, id) = invited(name)
  @members.push(member)
  @member_ids.push(id)
}

pub fn Office.id_of(self, name: Str) -> Text { people.id_of(@dana, name) }

pub fn Office.setup(self, name: ProjectName) -> Setup {
  Setup { name, lead_id: @lena_id, member_ids: @member_ids }
}

pub fn Office.add_project(self, name: ProjectName) -> Text {
  @dana.send(Server.projects.add(@setup(name)))
}

// Ann leads Cedar, whose members are Lena and Bo.
pub fn Office.add_cedar(self) -> Text {
  (lead_id, member_ids) = (@member_ids[0], [@lena_id, @member_ids[1]])
  @dana.send(Server.projects.add(Setup { name: "Cedar", lead_id, member_ids }))
}

// Returns the lead's name, and then the members'.
pub fn Office.names_on(self, project_id: Str) -> Text {
  report = @dana.send(Server.board.report(project_id))
  "{report.lead_name}: {report.member_names.join(" ")}"
}

// Returns what the project's form would start with.
pub fn read_setup(director: TestClient, project_id: Str) -> Setup {
  Settings { name, goal, team, .. } = director.send(Server.projects.settings(project_id))
  Setup { name, goal, lead_id: team.lead.id, member_ids: team.members.map(it => it.id) }
}

pub fn Office.saved_setup(self, project_id: Str) -> Setup { read_setup(@dana, project_id) }

// Dana reads a project's setup, changes it and saves it. Returns what the server saved.
fn Office.edit_setup(self, project_id: Str, changed: fn(Setup) -> Setup) -> Setup {
  was = @saved_setup(project_id)
  @dana.send(Server.projects.update(project_id, Edit.of(was, changed(was))))
}

pub fn Office.set_team(self, project_id: Str, lead_id: Str, member_ids: [Text]) {
  _ = @edit_setup(project_id, was => Setup { ..was, lead_id, member_ids })
}

pub fn Office.rename(self, project_id: Str, name: ProjectName) {
  _ = @edit_setup(project_id, was => Setup { ..was, name })
}

// This also checks that nothing else in the setup changes.
pub fn Office.set_goal(self, project_id: Str, goal: Goal) {
  wanted = Setup { ..@saved_setup(project_id), goal }
  expect @edit_setup(project_id, _ => wanted) == wanted
}

pub fn Office.disable(self, name: Str) { ask_and_disable(@dana, @id_of(name)) }
pub fn Office.enable(self, name: Str) { @dana.send(Server.disabling.enable(@id_of(name))) }

pub fn Office.week(self) -> Week { @dana.send(Server.check_in.mine()).week }

pub fn Office.declare(self, project_id: Str, color: Color, note: Note = "") {
  change = Edit.of(none, some(DeclarationForm { color, note }))
  _ = @lena.send(Server.check_in.declare(project_id, @week(), change))
}

// The members reply in turn, until the colors run out.
pub fn Office.reply(self, project_id: Str, replies: [Color]) {
  week = @week()
  for i, color in replies {
    @members[i].send(Server.check_in.reply(project_id, week, color))
  }
}

// The same, but each member sends `color` with their own worries.
pub fn Office.tick(self, project_id: Str, ticks: [Ticks], color: Color = :amber) {
  week = @week()
  for i, ticked in ticks {
    @members[i].send(Server.check_in.reply(project_id, week, color, ticked))
  }
}

// Closes the open week, as soon as it has begun.
pub fn Office.close(self) {
  week = @week()
  skip_to(start_of(week))
  @dana.send(Server.closing.close(week))
}

// A session lasts for 30 days, so everyone signs in again.
pub fn Office.return_at(edit self, moment: Moment) {
  skip_to(moment)
  @dana = signed_in("Dana")
  @lena = signed_in("Lena")
  for edit member in @members { member = signed_in(member.name) }
}

pub fn Office.history(self, project_id: Str) -> List<ClosedWeek> {
  @dana.send(Server.board.report(project_id)).weeks
}

// Plays a week for each letter, and closes it on its Friday. A story has a project's id, the lead's
// colors and the team's, as in (atlas, "GG-", "AR-"). At a dash the lead says nothing, or only
// three reply.
pub fn Office.play_weeks(edit self, stories: [(Str, Str, Str)]) {
  for i in 0..stories[0].1.size {
    @return_at(start_of(@week()) + day * 4)
    for (project_id, lead, team) in stories {
      if color_of(lead[i]) is some(color) { @declare(project_id, color) }
      match color_of(team[i]) {
        some(color) => @reply(project_id, [:green, color, :green, color])
        none => @reply(project_id, [:red, :red, :red])
      }
    }

    @close()
  }
}

pub const no_worries: [Ticks] = [[], [], [], []]

// Plays one week with a reply for each of `ticks`, and closes it on its Friday.
pub fn Office.play_ticks(edit self, project_id: Str, ticks: [Ticks], lead: Color = :green) {
  @return_at(start_of(@week()) + day * 4)
  @declare(project_id, lead)
  @tick(project_id, ticks)
  @close()
}
