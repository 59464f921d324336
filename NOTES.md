# Notes

## Open questions
Both are about data that an earlier release left. Each has the answer that the app gives today.

1. **What if a team was changed after a color, in the week that's open at the upgrade?** Every sealed color counts, even an archived project's, and the result's lead is whoever declared. But someone who replied and was then taken off isn't named, since that would tell who replied. And a lead who was put in after a declaration can still replace it. These are the only exceptions to the rule that every color counts and comes from someone named.
2. **What about weeks that were already closed early?** They stay closed, since a result never changes. The open week may then be some way off, and can't be closed until its Monday.

## Rules that always hold
### Who may see and do what
- A visitor sees no project. Nor does someone who has joined, until a director puts them on one.
- A member sees their own projects, and replies for them.
- A lead sees their own projects, and declares their color. A project has one lead, who isn't also one of its members.
- A director sees every project. Only a director adds or changes a project, or closes a week.
- An admin is a director who also gives out roles.

### Replies
- No screen shows a member's color: not to the lead, a director, an admin or the member.
- Everyone on a project can see how many have replied, and nobody can see who.
- Nobody replies for someone else, or for a project that they aren't a member of.
- Nobody is counted twice in a team's answer. A second reply replaces the first.
- Every color that's accepted, and not replaced by its own sender, counts in its week's result, and comes from the lead or a member that the result names.
- From a project's first color of a week until the close, its lead and members don't change, and it stays active.
- A reply or a declaration that arrives after its week has closed is refused. It's never counted toward the next week.

### Closing
- No week is closed before it begins, on its Monday at 00:00 UTC.
- The team's answer appears only after the close, and only with at least four replies.
- The team's answer is the middle reply. When there are two, the gloomier one stands.
- Closing a week records every active project, and removes the individual replies. With no active project, there's nothing to close.
- A closed week is never reopened, and its results never change.

### The board
- Projects are ranked by how many weeks running the lead has been more cheerful than the team.

## Other rules
- One week is open at a time, for all projects. It's named after its Monday, in UTC, and stays open until it's closed, however late that is.
- Adding or restoring a project while none is active skips ahead to the current week, unless a color is still sealed for the open one.
- Closing a week opens the next at once for check-ins, even before its Monday. After a late close the app skips to the current week, or from Friday on to the coming one.
- In a closed week with no declaration, the project's last declared color stands, whoever declared it. It counts like a declared one for the run, the board's order and its totals, in past weeks too. It's marked as carried over and has no note, and the lead is still asked and reminded.
- A week with too few replies, or before the project's first declaration, neither adds to a run nor ends it.
- Projects with equal runs share a rank. The one with the wider gap in its latest result is listed first, and after that they go by name.
- Trouble is a week in which the lead declares a gloomier color than the last one declared, so a first color never is. It and its verdicts go by declared colors alone.
- The team saw trouble first if its answer was already that gloomy, and stayed so up to the week before. It keeps the credit if it cheers up in that very week, or has had too few replies ever since its warning.
- A team's head start counts the project's results, from the first of its unbroken answers that were that gloomy up to, but not including, the week of trouble. A calendar week with no result adds nothing. A week with too few replies doesn't break them, and only those since the lead was last that gloomy count.
- With no head start, the lead was first if the team's answer that week is less gloomy. If it's as gloomy, they turned together, provided that the team had an answer at the close before. Otherwise there's no verdict.
- A lead or a member sees ranks and totals among their own projects only.
- Once a project has a color for the open week, a change of its lead or members waits until the close has recorded the result, and so does archiving it. Until then, who sees it, sends a color or is reminded stays as it was.
- Only directors see a change that's waiting, and they can alter it or take it back. The last one saved stands, and saving the week's own people, in any order, takes it back.
- With no color in, changes apply at once. So, always, do a project's name and goal, restoring it, and disabling someone.
- An invitation can't be withdrawn while its person is on a project, or is waiting to join one.
- A member's check-in names that week's members.
- A result names that week's lead and members, as they were called at the close. That's who was asked, and never who replied. Results from earlier releases have no names.
- Before the close, only the lead who declared a color can see it.
- A lead may add a note, which is revealed with their color. Members can't, since their words would give them away.
- An archived project leaves the board, takes no replies and gets no result at the close. Its history stays, and it can be restored.
- A director can have a reminder mailed to everyone who hasn't checked in, at most once an hour, and isn't told who got it. If the mail is held up, each person gets one copy, and none if their color is no longer needed, or the relay has been down for three days.
- A director can invite, disable or enable anyone who isn't a director or an admin. Someone who is disabled stays on their teams, and counts toward their size.
- No two projects have the same name, whatever the case of its letters.
