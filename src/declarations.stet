// The leads' declarations. Their table is hidden from other modules, which could otherwise find a
// sealed color by comparing its row with a guess.
part of state

pub fn State.put_declaration(
  edit self,
  lead: User,
  week: Week,
  project_id: Str,
  sent: Declaration,
) {
  @declarations.put((week, project_id), Private(lead.id, sent))
}

pub fn State.has_any_declaration(self, project_id: Str) -> Bool {
  @declarations.has((@open_week, project_id))
}

pub fn State.has_declaration_by(self, project_id: Str, lead_id: Str) -> Bool {
  @declarations.get((@open_week, project_id))?.owner == lead_id
}

// Until the close, a declaration can be read only by the lead who made it.
pub fn State.own_declaration(self, user: User, project_id: Str) -> Declaration? {
  claim (result is not none) == (@declarations.row((@open_week, project_id))?.owner == user.id)

  sealed = try @declarations.get((@open_week, project_id))
  try sealed.read(private_rows.read_as(user.id))
}

// Whether this is `before` with one declaration saved, and nothing else changed.
pub spec fn State.adds_declaration(
  self,
  before: State,
  key: (Week, Text),
  lead_id: Str,
  sent: Declaration,
) -> Bool {
  @declarations.row(key) == Private(lead_id, sent)
    and @declarations.differs_only_at(before.declarations, key)
    and identical(self, State { ..before, declarations: @declarations })
}
