// Proofs that no screen gives away a color or a worry before the close, or who has replied. Nothing
// calls these functions. Each asks any query twice, with only a secret changed, and claims that the
// answers match.
import server/backend { Staff, Tx, User }
import server/members { Members }
import ../share/colors { Color }
import ../share/ranking { Standing }
import ../share/worries { Ticks }
import ./account
import ./board
import ./check_in
import ./closing
import ./disabling
import ./projects
import ./state { Declaration, State }
import ./waiting_changes

// secrecy.tests fails if the server has a query that's missing here.
pub table Query | route: Str {
  my_name       | "account/my_name"
  standings     | "board/standings"
  troubles      | "board/troubles"
  archive       | "board/archive"
  report        | "board/report"
  check_in      | "check_in/mine"
  open_week     | "closing/open_week"
  settings      | "projects/settings"
  departure     | "disabling/departure"
  team_change   | "waiting_changes/team_change"
}

// A query, and any arguments that it may need.
pub data Call { query: Query, staff: Staff, accounts: Members, id: Text }

type Answer =
  | my_name(Text)
  | standings(List<Standing>)
  | troubles(List<board.ProjectTrouble>)
  | archive(List<board.Archived>)
  | report(board.Report)
  | check_in(check_in.CheckIn)
  | open_week(closing.OpenWeek)
  | settings(projects.Settings)
  | departure(disabling.Departure)
  | team_change(waiting_changes.TeamChange?)

// `tx` is any member's, and `user` is anyone at all, including that member.
pub fn reply_is_hidden(
  edit db: State,
  user: User,
  asked: Call,
  tx: Tx,
  project_id: Str,
  other_color: Color,
  other_worries: Ticks,
) -> ProofOnly<Bool> fails nothing {
  claim result

  if not db.has_replied(project_id, tx.user_id) { return proof_only(true) }
  before = outcome(() => ask(db, user, asked))
  db.put_reply(tx, db.open_week, project_id, other_color, other_worries)
  after = outcome(() => ask(db, user, asked))
  proof_only(identical(before, after))
}

// `user` is anyone but the lead who made the declaration.
pub fn declaration_is_hidden(
  edit db: State,
  user: User,
  asked: Call,
  lead: User,
  project_id: Str,
  other: Declaration,
) -> ProofOnly<Bool> fails nothing {
  claim result

  if db.own_declaration(lead, project_id) is none or lead.id == user.id { return proof_only(true) }
  before = outcome(() => ask(db, user, asked))
  db.put_declaration(lead, db.open_week, project_id, other)
  after = outcome(() => ask(db, user, asked))
  proof_only(identical(before, after))
}

// All that a query tells of the replies is how many each project has, and whether the user's is in.
pub fn who_replied_is_hidden(db: State, other: State, user: User, asked: Call) -> ProofOnly<Bool>
    fails nothing {
  proved require db.differs_only_in_repliers(other, user.id)
  claim result

  first = outcome(() => ask(db, user, asked))
  second = outcome(() => ask(other, user, asked))
  proof_only(identical(first, second))
}

fn ask(db: State, user: User, asked: Call) -> Answer {
  Call { query, staff, accounts, id } = asked
  match query {
    :my_name => :my_name(account.my_name(user, db))
    :standings => :standings(board.standings(user, db))
    :troubles => :troubles(board.troubles(user, db))
    :archive => :archive(board.archive(user, db))
    :report => :report(board.report(user, db, id))
    :check_in => :check_in(check_in.mine(user, db))
    :open_week => :open_week(closing.open_week(staff, db))
    :settings => :settings(projects.settings(staff, db, id))
    :departure => :departure(disabling.departure(staff, db, id))
    :team_change => :team_change(waiting_changes.change_in(staff, db, accounts, id))
  }
}

// A refusal could give a color away too, so it's compared like any other answer.
type Outcome<E> = answered(Answer) | refused(E)

fn outcome<E>(call: fn() -> Answer fails E) -> Outcome<E> {
  :answered(call() catch refusal { return :refused(refusal) })
}
