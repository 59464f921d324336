// What the server saves. Rows are held in memory, and each change is synced to a log on disk before
// the reply is sent. rules.stet has the rules that every change must follow.
part clearing
part declarations
part replies
part rules
part unsealing

import unicode
import server/backend { User }
import server/members
import server/private_rows { Private }
import server/saved_state
import server/store
import ../share/colors { Color }
import ../share/project_names
import ../share/subjects { Subject }
import ../share/weeks { Week }
import ../share/worries { Ticks, Worry }
import ./roles { Role }

// A form shows the message that follows each `where`.
pub type UserName = Text
  where not it.is_blank() and it.char_count() <= 100, "Enter a name of up to 100 characters."

pub type ProjectName = Text
  where not it.is_blank() and it.char_count() <= 60, "Enter a name of up to 60 characters."

pub type Goal = Text where it.char_count() <= 160, "Keep the goal to 160 characters."
pub type Note = Text where it.char_count() <= 280, "Keep the note to 280 characters."

pub type FollowUpText = Text
  where not it.is_blank() and it.char_count() <= 280,
    "Write 1 to 280 characters, and not just spaces."

pub data Team { lead_id: Text, member_ids: List<Text> } where not member_ids.has(lead_id)

pub data Project {
  name: ProjectName,
  goal: Goal,
  lead_id: Text,
  member_ids: List<Text>,
  is_archived: Bool = false,

  // These changes came after the week's first color, so they wait for the close.
  next_team: Team? = none,
  is_archiving: Bool = false,
} where not member_ids.has(lead_id)

pub fn Project.team(self) -> Team { Team { lead_id: @lead_id, member_ids: @member_ids } }

pub fn Project.has_waiting_change(self) -> Bool { @next_team is not none or @is_archiving }

pub fn Project.after_close(self) -> Project {
  team = @next_team else @team()
  Project {
    ..self,
    lead_id: team.lead_id,
    member_ids: team.member_ids,
    is_archived: @is_archived or @is_archiving,
    next_team: none,
    is_archiving: false,
  }
}

pub data ProjectIndexes { unique_name: store.Index<Text>, visible_name: store.Index<Text> }

pub ProjectIndexes is store.Indexes<Text, Project> {
  fn add_keys(edit self, _id: Text, project: Project) {
    // Nothing looks this up. It has the store refuse a name that differs from another only by case,
    // even if a mutation forgets to check.
    @unique_name.add_unique(unicode.name_key(project.name))

    // A new name is checked against this, which also ignores what doesn't show. It can't be unique,
    // since earlier releases saved names that only look the same.
    @visible_name.add(project_names.key_of(project.name))
  }
}

// A member's word on one week. Each part is sealed by itself, so that the rules can count replies
// without the right to open one.
data Reply { color: Private<Color>, worries: List<Private<Worry>> }

// Earlier releases saved just the color.
pub Reply is store.Row {
  version = 2
  fn upgrade(take color: Private<Color>) -> Reply { Reply { color, worries: [] } }
}

// A lead's official word on one week.
pub data Declaration { color: Color, note: Note = "" }

// Who was asked, whether or not they replied. These are names, since an account can be withdrawn.
pub data Roster { lead_name: Text, member_names: List<Text> }

// What the close of a week revealed about one project.
pub data WeekResult {
  declaration: Declaration?,
  team: Color?,
  reply_count: Int,
  team_size: Int,

  // Results from earlier releases have none. It's frozen so that the board needn't copy the names.
  asked: Frozen<Roster>? = none,

  worries: List<Worry> = [],
}

pub type Progress =
  | open(good_weeks: Int)
  | cleared(week: Week)
  | dropped(director_id: Text, reason: FollowUpText)

// What a director has said will be done about a worry or the gap.
pub data FollowUp {
  subject: Subject,
  text: FollowUpText,
  opener_id: Text,
  opened_at: Moment,
  progress: Progress,
}

pub fn FollowUp.is_open(self) -> Bool { @progress is :open(_) }

pub data FollowUpIndexes { open: store.Index<Text>, open_subject: store.Index<(Text, Text)> }

pub FollowUpIndexes is store.Indexes<(Text, Text), FollowUp> {
  fn add_keys(edit self, key: (Text, Text), follow_up: FollowUp) {
    if not follow_up.is_open() { return }
    @open.add(key.0)
    @open_subject.add_unique((key.0, follow_up.subject.label()))
  }
}

pub type State {
  pub open_week: Week = 0,  // The first project sets this.
  pub reminded_at: Moment? = none,

  // By user id. Show these to others, and not email addresses.
  pub names: store.Table<Text, UserName> = store.Table(),

  // By invitee, the admin who made them a director or an admin. It means nothing once they accept.
  pub role_setters: store.Table<Text, Text> = store.Table(),

  pub projects: store.Table<Text, Project, store.InMemory, ProjectIndexes> = store.Table(),

  // By week and project. Each is owned by the lead who made it.
  declarations: store.Table<(Week, Text), Private<Declaration>> = store.Table(),

  // By week, project and member.
  replies: store.Table<(Week, Text, Text), Reply> = store.Table(),

  // By project and week.
  pub results: store.Table<(Text, Week), WeekResult> = store.Table(),

  // By project and id, which puts the oldest first.
  pub follow_ups: store.Table<(Text, Text), FollowUp, store.InMemory, FollowUpIndexes> =
    store.Table(),
}

pub State is store.Tables

// Whether the project has a reply or a declaration for the open week.
pub fn State.has_color(self, project_id: Str) -> Bool {
  @has_any_declaration(project_id) or @reply_count(project_id) > 0
}

// Returns the project's open follow-ups, each with its key.
pub fn State.open_follow_ups(self, project_id: Str) -> List<((Text, Text), FollowUp)> {
  claim every row in result {
    @follow_ups.row((project_id, row.0.1)) == row.1 and row.1.progress is :open(_)
  }

  claim every id: Text {
    if @follow_ups.row((project_id, id)) is some(it) and it.progress is :open(_) {
      any row in result { row.0.1 == id }
    }
  }

  @follow_ups.all_with_key(it => it.open, project_id).to_list()
}

pub const database = saved_state.Database<State>.new()

// Users sign in with an email address that they've shown is theirs. Their session is in a cookie.
pub const store_options: saved_state.Options = saved_state.Options {
  members: members.Options {
    token_transport: :cookie,
    names: :confirmed_emails,
    top_role: Role.admin.rank(),  // An admin who leaves can then be removed by another.
  },
}
