# Notes

## Open questions
None.

## Rules that always hold
### Who may see and do what
- A visitor sees no project. Nor does someone who has joined, until a director puts them on one.
- A member sees their own projects, and replies for them.
- A lead sees their own projects, and declares their color. A project has one lead, who isn't also one of its members.
- A director sees every project. Only a director adds or changes a project, closes a week, or opens or drops a follow-up.
- Whoever may open a project sees its follow-ups, and nobody else does.
- An admin is a director who also gives out roles.
- Once an admin is disabled or demoted, no invitation whose role they were the last to set makes a director or an admin. The only exception is under Data from earlier releases.
- Disabling someone changes nobody else's place on any project.
- Saving a project's form, or confirming "Disable", takes someone off a project only if the director was shown that.
- No director can add a disabled person to a project, or make them its lead.

### Replies
- No screen shows a member's color: not to the lead, a director, an admin or the member.
- No screen, answer, mail or log gives a member's sealed worries, even to that member, or how many ticked one. All that comes out is each result's list, after the close.
- Everyone on a project can see how many have replied, and nobody can see who.
- Nobody replies for someone else, or for a project that they aren't a member of.
- Nobody is counted twice in a team's answer. A second reply replaces the first.
- Every color that's accepted, and not replaced by its own sender, counts in its week's result, and comes from the lead or a member that the result names. The only exceptions are under Data from earlier releases.
- From a project's first color of a week until the close, its lead and members don't change, and it stays active.
- A reply or a declaration that arrives after its week has closed is refused. It's never counted toward the next week.

### Closing
- No week is closed before it begins, on its Monday at 00:00 UTC.
- The team's answer appears only after the close, and only with at least four replies.
- The team's answer is the middle reply. When there are two, the gloomier one stands.
- A result shows a worry just when at least four replied, and at least two, and at least a third of them, ticked it.
- Closing a week records every active project, and removes the individual replies. With no active project, there's nothing to close.
- A closed week is never reopened, and its results never change.

### The board
- Projects are ranked by how many weeks running the lead has been more cheerful than the team.
- A team's head start is never shorter because its lead went straight from green to red than if the lead had declared amber that week.

### Follow-ups
- A follow-up is cleared only by two good results, and is never reworded, deleted or reopened.
- A project has at most one open follow-up for each subject.

## Other rules
- One week is open at a time, for all projects. It's named after its Monday, in UTC, and stays open until it's closed, however late that is.
- Adding or restoring a project while none is active skips ahead to the current week, unless a color is still sealed for the open one.
- Closing a week opens the next at once for check-ins, even before its Monday. After a late close the app skips to the current week, or from Friday on to the coming one.
- In a closed week with no declaration, the project's last declared color stands, whoever declared it. It counts like a declared one for the run, the board's order and its totals, in past weeks too. It's marked as carried over and has no note, and the lead is still asked and reminded.
- A week with too few replies, or before the project's first declaration, neither adds to a run nor ends it.
- Projects with equal runs share a rank. The one with the wider gap in its latest result is listed first, and after that they go by name.
- Trouble is a week in which the lead declares a gloomier color than the last one declared, so a first color never is. It and its verdicts go by declared colors alone.
- The team saw trouble first if its answer was already that gloomy, and stayed so up to the week before. It keeps the credit if it cheers up in that very week, or has had too few replies ever since its warning.
- A team's head start counts the project's results, from the first of its unbroken answers that were that gloomy up to, but not including, the week of trouble. A calendar week with no result adds nothing. A week with too few replies doesn't break them, and only those since the lead was last that gloomy count.
- When the last color declared was green and the lead declares red, the team gets the longer of its head starts for red and for amber, in past weeks too. It's still one case of trouble, and red.
- With no head start, the lead was first if the team's answer that week is less gloomy. If it's as gloomy, they turned together, provided that the team had an answer at the close before. Otherwise there's no verdict.
- A chart that doesn't fit starts at its latest week, and says to scroll for earlier ones.
- A lead or a member sees ranks and totals among their own projects only.
- Once a project has a color for the open week, a change of its lead or members waits until the close has recorded the result, and so does archiving it. Until then, who sees it, sends a color or is reminded stays as it was.
- Only directors see a change that's waiting, and they can alter it or take it back. The last one saved stands, and saving the week's own people, in any order, takes it back. The exceptions are under Disabling.
- If a project's team changes while its form is open, the form names the lead who was saved meanwhile, each member who was added or taken off, and whoever saving it would take off the project. It adds the address of someone who shares their name, and never shows an account's id.
- With no color in, changes apply at once. So, always, do a project's name and goal, and restoring it.
- An invitation can't be withdrawn while its person is on a project, or is waiting to join one.
- A member's check-in names that week's members.
- A result names that week's lead and members, as they were called at the close. That's who was asked, and never who replied. The history keeps them behind a button in each row.
- Before the close, only the lead who declared a color can see it.
- A lead may add a note, which is revealed with their color. Members can't, since their words would give them away.
- An archived project leaves the board, takes no replies and gets no result at the close. Its history stays, and it can be restored.
- A director can have a reminder mailed to everyone who hasn't checked in, at most once an hour, and isn't told who got it. If the mail is held up, each person gets one copy, and none if their color is no longer needed, or the relay has been down for three days.
- A director can invite, disable or enable anyone who isn't a director or an admin.
- When an admin is disabled or demoted, each invitee who hasn't accepted, and whose role that admin was the last to set, becomes a member at once. Inviting someone again sets their role too. Their link and their places on projects stay, and enabling or promoting that admin again doesn't undo it.
- No project can be given another's name, even an archived one's. Names are the same if they differ only by case, by invisible characters, or by the kind or number of spaces around their words. Accents count.
- A name with a line break is refused, with the reason, and so is one with nothing visible in it.
- Order by name ignores accents, and all that doesn't make names differ. Names that then tie go oldest first.

### Disabling
- Disabling someone signs them out at once, and takes them off every project that they're a member of, active or archived, or are due to join as one, however few that leaves.
- If such a project has a color for the open week, whoever sent it, their leaving is a change that waits for the close, along with any other. A reply that they've sent still counts.
- A project that they lead, or are due to lead, keeps them until a director chooses someone else.
- "Disable" asks first. It names the projects that they'll leave, which of those wait for the close, and those that will need a new lead, archived or not, each in order of name, or says that there are none. One whose next lead is already chosen counts as one that they'll leave.
- If what it said is no longer true when the director confirms, nothing changes, and they're asked again with what's true now. A change that leaves it true doesn't stop them.
- Enabling them puts them back on no project, and doesn't stop them leaving one at the close.
- A project can be saved with a disabled person only in the seat that they'd have after the close anyway. So a disabled lead can't be made a member, and once a disabled person's leaving waits, it can't be taken back.
- "Keep this week's team" takes back the rest of a change, and isn't offered if there's nothing else. It's refused if it would bring back a disabled lead.

### Worries
- With any color, a member may tick up to two of Schedule, Scope, Quality, Staffing, Dependencies and Direction. A reply with more, with one twice, or with anything else is refused whole, and an earlier one stands. Leads tick none.
- Worries are part of their reply, so they're sealed, replaced, refused and removed with it.
- Worries are always listed in that order, and never with a count of ticks.
- A worry's streak is how many results running have shown it. A result with too few replies neither adds to it nor ends it, and nor does a week with no result. Any other result without it ends it.
- The board and the project's page show each worry that has a streak, and say that those are the team's worries. The history shows each result's worries.

### Following up
- A director can open a follow-up on an active project, even one that's waiting to be archived. Its subject is a worry that has a streak, or "The gap" if the project has a run. Either may be on hold. Anything else is refused, with the reason.
- What will be done, and the reason for dropping it, each take 1 to 280 characters, and can't be blank.
- Only results recorded after it was opened count toward it, which includes that of the week that was open then.
- A result with a team's answer is good if it doesn't show that worry or, for the gap, if the lead isn't more cheerful, by a declared or carried color. Otherwise it's bad. Too few replies is neither.
- Two good results with no bad one between them clear it, as of the second one's week. Nobody can clear it by hand.
- Any director can drop an open one, even on an archived project. Cleared or dropped is final, though its subject can get a new follow-up.
- Archiving leaves it open, and restoring carries on where it was.
- The project's page lists its follow-ups, newest first, with when each was opened in the reader's time zone. The lead's and members' check-ins show the open ones.
- The board marks a project "Needs a follow-up" when its run or any streak is 3 or more, and it has none open on any subject. Everyone who sees its row sees the mark.

### Data from earlier releases
- Older results have no worries, and the oldest have no names. A reply that an earlier release sealed counts, with no worries.
- If such a release changed a team after a color in the open week, every sealed color counts, even an archived project's, and the result's lead is whoever declared. But someone who replied and was then taken off isn't named, since that would tell who replied. And a lead who was put in after a declaration can still replace it.
- People whom such a release disabled stay on their teams, and join any that they were due to, until a director takes them off.
- Such a release didn't record who set an invitee's role, so they keep it whoever is disabled or demoted, unless it has been set again since.
- A project whose name has a line break, or differs from another's only invisibly, still opens, and can be saved under exactly that name.
- Weeks that were closed early stay closed. The open week may then be some way off, and can't be closed until its Monday.
