# Notes

## Rules that always hold
### Who may see and do what
- A project and its follow-ups are seen only by its lead, its members and the directors. An admin is a director who also gives out roles.
- A project has one lead, who declares its color and isn't also a member. Only its members reply, and each only for themselves.
- Only a director adds or changes a project, closes a week, or opens or drops a follow-up.
- Once an admin is disabled or demoted, no invitation whose role they were the last to set makes a director or an admin, unless it's from an earlier release.
- Saving a project's form, or confirming "Disable", takes someone off a project only if the director was shown that.
- Disabling someone changes nobody else's place on any project, and no director can add a disabled person to one or make them its lead.

### Replies
- No screen, answer, mail or log gives a member's color or worries, even to that member, or how many ticked a worry. Everyone on a project can see how many have replied, and nobody can see who.
- Every color that's accepted counts once in its week's result, unless its sender replaces it, and comes from the lead or a member that the result names. The only exceptions are from earlier releases.
- From a project's first color of a week until the close, its lead and members don't change, and it stays active.
- A reply or a declaration that arrives after its week has closed is refused, and never counts toward the next.

### Closing
- No week is closed before it begins, on its Monday at 00:00 UTC.
- The team's answer appears only after the close, and only with at least four replies. It's the middle reply, or the gloomier of the two in the middle.
- A result shows a worry just when at least four replied, and at least two, and at least a third of them, ticked it.
- Closing a week records every active project, and removes the individual replies. With no active project, there's nothing to close.
- A closed week is never reopened, and its results never change.

### The board and follow-ups
- Projects are ranked by how many weeks running the lead has been more cheerful than the team.
- A team's head start is never shorter because its lead went straight from green to red than if the lead had declared amber that week.
- A follow-up is cleared only by two good results, and is never reworded, deleted or reopened. A project has at most one open for each subject.

## Other rules
### Weeks and check-ins
- One week is open at a time, for all projects. It's named after its Monday, in UTC, and stays open until it's closed, however late that is.
- After a late close the app skips to the current week, or from Friday on to the coming one. Adding or restoring a project while none is active skips to the current week, unless a color is still sealed.
- A lead may add a note to their color, and only they see either before the close. Members can't add one, since their words would give them away.
- With any color, a member may tick up to two of Schedule, Scope, Quality, Staffing, Dependencies and Direction, which are always listed in that order. They're part of the reply. One with more, with one twice or with anything else is refused whole, and an earlier one stands.
- A member's check-in names that week's members. A result names its lead and members as they were called at the close, behind a button in its row of the history.
- A director can have a reminder mailed to everyone who hasn't checked in, at most once an hour, and isn't told who got it. If the mail is held up, each person gets one copy, and none if their color is no longer needed, or the relay has been down for three days.

### Runs and streaks
- In a closed week with no declaration, the project's last declared color stands, whoever declared it. It counts for the run, the board's order and its totals, is marked as carried over, and has no note.
- A week with too few replies, or before the project's first declaration, neither adds to a run nor ends it.
- A worry's streak is how many results running have shown it. A week with too few replies, or with no result, neither adds to it nor ends it. The board and the project's page show each streak as the team's worry, and the history shows each result's worries.
- Equal runs share a rank. The one with the wider gap in its latest result is listed first, and after that they go by name. A lead or a member sees ranks and totals among their own projects only.

### Trouble
- Trouble is a week in which the lead declares a gloomier color than the last one declared, so a first color never is. It and its verdicts go by declared colors alone.
- The team saw it first if it has a head start. That counts the project's results before the week of trouble, from the first of the team's unbroken answers that were that gloomy, and only since the lead last was. Too few replies don't break those answers, and the team may cheer up in the week of trouble itself. A jump from green to red is one case of trouble, which is red, with the longer of the head starts for red and for amber.
- With no head start, the lead was first if the team's answer that week is less gloomy. If it's as gloomy, they turned together, provided that the team had an answer at the close before. Otherwise there's no verdict.
- A chart that doesn't fit starts at its latest week, and says to scroll for earlier ones.

### Changing a project
- Once a project has a color for the open week, archiving it or changing its lead or members waits until the close has recorded the result. Otherwise changes apply at once, as do its name, its goal and restoring it.
- Only directors see a change that's waiting, and the last one saved stands. "Keep this week's team", or saving that team in any order, takes it back. That can't keep a disabled member who is leaving, so the button undoes just the rest, if there's any. It's refused if it would bring back a disabled lead.
- If a team changes while its form is open, the form names the new lead, each member who was added or taken off, and whoever saving would take off. It adds the address of someone who shares their name, and never shows an account's id.
- An archived project leaves the board, takes no replies and gets no result. Its history and its open follow-ups stay, and it can be restored.
- A name is refused, with the reason, if it has a line break or nothing visible, or is another project's, even an archived one's. Names are the same if they differ only by case, by invisible characters, or by the kind or number of spaces around their words. Order by name ignores accents as well, and puts the oldest of a tie first.

### People
- A director can invite, disable or enable anyone who isn't a director or an admin. An admin can also demote or disable another admin.
- An invitation can't be withdrawn while its person is on a project, or is waiting to join one.
- When an admin is disabled or demoted, each invitee whose role they were the last to set becomes a member at once, and keeps their link and their projects. Enabling or promoting that admin again doesn't undo it.
- Disabling someone signs them out, and takes them off every project that they're a member of or due to join as one, even an archived one. Where a color is in, that waits for the close, and any reply of theirs counts. A project that they lead, or are due to lead, keeps them until a director chooses someone else. Enabling them undoes none of their leaving.
- "Disable" first names the projects that they'll leave, which of those wait for the close, and those that will need a new lead, each in order of name, or says that there are none. One whose next lead is already chosen counts as one that they'll leave. If that's no longer true when the director confirms, and only then, nothing changes and they're asked again.
- A project can be saved with a disabled person only in the seat that they'd have after the close anyway, so a disabled lead can't be made a member.

### Follow-ups
- A director can open one on an active project, even one that's waiting to be archived. Its subject is a worry that has a streak, or "The gap" if the project has a run, and either may be on hold. Anything else is refused, with the reason.
- Any director can drop an open one, even on an archived project. What will be done, and the reason for dropping it, each take 1 to 280 characters, and can't be blank.
- Each result that's recorded after it was opened is good if it doesn't show that worry or, for the gap, if the lead's declared or carried color isn't more cheerful. Otherwise it's bad, and too few replies is neither. Two good results with no bad one between them clear it, as of the second one's week. Once it's cleared or dropped, its subject can get a new one.
- The project's page lists its follow-ups, newest first, with when each was opened in the reader's time zone. The lead's and members' check-ins show the open ones.
- The board marks a project "Needs a follow-up", for everyone who sees its row, when its run or any streak is 3 or more and it has none open on any subject.

### Data from earlier releases
- Older results and replies have no worries, and the oldest results have no names.
- If such a release changed a team after a color in the open week, every sealed color counts, even an archived project's, and the result's lead is whoever declared. But someone who replied and was then taken off isn't named, since that would tell who replied. And a lead who was put in after a declaration can still replace it.
- People whom such a release disabled stay on their teams, and join any that they were due to, until a director takes them off.
- Such a release didn't record who set an invitee's role, so they keep it whoever is disabled or demoted, unless it has been set again since.
- A project whose name would now be refused can still be saved under exactly that name.
- If such a release closed weeks early, the open week may be some way off.
