// A team as the page is sent it, so that the page never has an id without its name.
import ./account
import ./state { State, Team }

pub data Named { id: Text, name: Text }
pub data Lineup { lead: Named, members: List<Named> }

pub fn lineup_of(db: State, team: Team) -> Lineup {
  Lineup { lead: named(db, team.lead_id), members: team.member_ids.map(id => named(db, id)) }
}

fn named(db: State, id: Str) -> Named { Named { id, name: account.name_of(db, id) } }
