# Green on the Outside

A project health board. Each week a project's lead declares it green, amber or red, and its members each send a sealed color. When a director closes the week, the team's middle answer appears beside the lead's. The board ranks projects by how many weeks running the lead has been more cheerful, and charts show whether the team saw past trouble first. NOTES.md has the rules.

With their color, a member may tick up to two **worries**, such as Staffing. A result shows one if at least four replied, and at least two, and at least a third, ticked it. The board says for how many results running it has.

A director can open a **follow-up** on such a worry, or on the gap between the lead and the team, saying what will be done. The team sees it when they check in. Two results without that worry or gap, and with no bad one between them, clear it. Otherwise it stays open until a director drops it and says why. The board marks a project that has none open after three weeks of a worry or a gap.

When someone leaves, a director **disables** them under People. That asks first, and names the projects that it affects, and asks again if those have changed by the time it's confirmed. It signs them out, and takes them off every project that they're a member of or due to join, even an archived one. Where a color is already in, the team is fixed for the week, so they leave at the close. A project that they lead keeps them until a director chooses someone else. Nobody can add them to a project while they're disabled, and enabling them puts them back on none.

A project can't take another's **name**, even with a change of case, extra spaces or invisible characters. But letters that merely look alike still differ, so "Atlas" can be added again with a Cyrillic А.

## Starting it
    ADMIN_EMAIL=you@example.com ADMIN_PASSWORD=choose-a-password stet run --watch

That needs Node 22.15 or later. Sign in at http://127.0.0.1:8081, invite a lead and four members under People, and add a project. Their invitations are printed in place of being mailed. `stet prove` and `stet test` check the code, and the tests of layout need Chromium.

The admin is a director who also gives out roles, and can demote or disable another admin. Anyone can join, but sees no project until a director puts them on one. To allow only invitations, change share/joining.stet.

When an admin is disabled or demoted, each invitee whose role they were the last to set becomes a member. That has two limits. An account that has been accepted stays as it is, even if it's that admin's own spare. So does an invitation whose role was set before the app recorded who set it. So look through the directors and admins under People when an admin leaves.

## What's proved
The proofs are about the server's own code. They take Stet's word for its store and for who is signed in, and say nothing of the page or of timing. Where a rule says that nothing can happen, it covers every change to the saved data, whichever request or job makes it. The end of NOTES.md has the exceptions for data from earlier releases.

**Checking in** (src/check_in.stet, src/rules.stet)
- A reply is accepted just when it's from a member of an active project, and is for the open week. It's saved with the color and the worries that were sent, in place of that member's last one, and nothing else changes.
- The same goes for the lead's declaration and its note, unless their screen was out of date. Telling whether it was is only tested.
- A late reply or declaration is refused, and changes nothing.
- A member's check-in says that their reply is in just when it is.
- Nothing saves a reply unless it's a member's own for the open week, or a declaration unless it's the lead's. Nothing deletes one before the close.
- From a project's first color of a week until the close, nothing changes its lead or its members, or archives it.

**Closing** (src/closing.stet, src/rules.stet)
- A director's close is accepted just when it's for the open week, that week has begun, and a project is active. One that's refused changes nothing. Nothing ends a week before its Monday.
- Every project that's active or has a color then gets a result, and no other does. The result has the lead's declaration and the number of replies. With at least four replies, the team's answer is the middle one, or the gloomier of the two in the middle. With fewer, there's no answer.
- A result shows a worry just when at least four replied, and at least two, and at least a third of them, ticked it. Its worries are always in the same order.
- A result names that week's lead and all of its members, whether or not they replied.
- The close applies every change of team, and any archiving, that was waiting for it. That what waits is what the director asked for is only tested.
- The close removes that week's replies and declarations. It opens a later week, which is the current one or the coming one.
- After a spell with no active project and no sealed color, adding or restoring a project never leaves a past week open.
- A result is only saved as its week closes, and never changes. Only a director changes a project or moves the week on, and it never moves back.

**Disabling** (src/people.stet, src/projects.stet, src/rules.stet)
- Disabling someone leaves them a member of no project from the close on, even one that they were due to join. They stop being a member at once where no color is in and no change of team is waiting.
- It changes no project's lead, and nobody else's membership, now or from the close. Nor does it change a result, or a project's name, goal or archiving. Enabling someone changes no project, and nor does an attempt that's refused.
- A request to disable someone says what the director was shown. It changes a project only if that named it as one that they'll leave, and leaves them leading one from the close on only if that named it as needing a new lead. That the page sends what it showed, and asks again just when that's out of date, is only tested.
- While someone is disabled, nothing gives them a place on a project, as lead or member, that they didn't have and weren't due to take. Nor does anything call off their leaving one.
- These proofs cover just the projects. It's only tested that a director can disable someone, that it signs them out, and that a project which still has them can be saved.

**Follow-ups** (src/follow_ups.stet, src/clearing.stet, src/rules.stet)
- A director's follow-up with a valid text is accepted just when its project is active, its subject has a streak or a run, and none is open on that subject. It's saved with the subject and the text that were sent, and starts with no good weeks.
- A director's drop with a valid reason is accepted just when the follow-up is open, and saves that reason. Only a director opens or drops one, and in their own name.
- Each close counts a project's result toward every follow-up that's open on it. A result without that worry or gap is good, and the second good one clears the follow-up, as of that week. A result with it starts the count again. Too few replies, or no result, leave the count alone. Nothing else clears a follow-up or changes its count.
- Nothing rewords or deletes a follow-up, or changes one that's cleared or dropped.

**The board** (src/board.stet, share/)
- A project's history has the colors, the worries, the note and the counts of each of its saved results, in order, and no others. A week with no declaration carries the last color declared, if there is one.
- A project's run on the board is how many weeks running its lead has been more cheerful than its team, counted from that whole history, as NOTES.md says.
- A worry's streak is how many results running have shown it. The board has just the worries that have one. It marks a project as needing a follow-up just when its run or a streak is 3 or more, and it has none open.
- The board is in order of run, then of the latest gap, and then of name. Equal runs share the rank of the first of them, and a project with no run has no rank. That the page shows this rank, and that the order of names ignores case and accents, is only tested.
- The list of past trouble has just the weeks in which a lead declared a gloomier color than the last one declared, each with the verdict and the head start that NOTES.md gives. A head start counts results, whatever their dates, and takes no account of a color that was carried over.
- A team's head start is never shorter because its lead went straight from green to red than if the lead had declared amber that week.

**Who sees what** (src/access.stet, src/secrecy.stet)
- A project opens for its lead, its members and the directors, and for nobody else. The board, the archive and past trouble cover just the projects that someone may open. Their check-in has just the active ones that they're on, and a director's week has every active one.
- The page reads from the server by queries. All that a query can tell of the open week's replies is how many each project has, and whether the asker's is in. So none gives away a member's sealed color or worries, even to that member, or how many ticked one, or who else has replied. Nor does one give away a lead's sealed color or note, except to that lead.
- That proof leaves out three queries: the list of people, and the two that give the asker's role. It also ends at the close, since a result can give a member's color or worries away. See "What it can't hide", below.

## What's checked
- The compiler checks that only the close and a lead's own check-in can unseal a color or a worry, and that only a member's own check-in and the reminders ask who has replied (src/main.stet). That covers new routes too, but not a new method of State that reads its hidden tables.
- It also checks that a role is only set, and an account only disabled, by the functions that look after invitees' roles. That they do so is only tested.
- Types refuse a reply with more than two worries, one twice or an unknown one, and a follow-up's text or reason that's blank or too long. The store refuses a second open follow-up on a subject, whichever mutation saves it.
- That only a director sets someone else's name is checked on every change, and not proved. The proved rules in src/rules.stet are checked then too.

## What's only tested
- That src/secrecy.stet lists every query, by comparing it with the server's routes.
- That neither those three queries nor any mutation gives away a sealed color or worry, or who replied.
- That a director's routes refuse everyone else, and that only an admin gives out roles.
- That a disabled or demoted admin's invitees become members, and nobody else's role changes. src/invitations.tests compares every role with a plain model, and races an admin's leaving with their giving roles.
- The names that the queries return, the open week's counts, what a lead is shown of their own declaration, and who is reminded. src/model.tests compares those with a plain model, as teams change, people are disabled, days pass and the server restarts. Of the names, it compares just a check-in's, a result's and a project's team.
- That "Disable" names no other projects, and which of them wait for the close, which the model covers too, and their order. That someone whom an earlier release disabled stays on their teams.
- Which names of projects are refused, and that older ones can still be saved. src/project_names.tests draws many spellings of each name.
- Which follow-ups a project's page and a check-in are sent, in what order and with what names, and that no other answer has one. The model covers the lists and their order, and works out how each stands from the whole history.
- That a reply from before there were worries counts, with none.
- That a change applies at once when no color is in, that the last one saved is the one that waits, and taking it back.
- Just which week opens next, setting up projects and accounts, and that no color or worry reaches the log or the mail.
- Races, lost messages and crashes. Four replies, a declaration and the close are sent in all 720 orders, and race with a second close in about 200 simulated runs. A change of team and archiving race with a project's first colors too, as do two directors who open the same follow-up, a drop with the close, and disabling someone with their reply and with adding them to a team.
- That a project's form names what someone else has changed in its team, and that a save takes off nobody whom the director neither removed nor was told of. src/two_directors.tests draws both directors' steps.
- Everything that the page shows. Every link is followed as each kind of user, and the screens are fitted to a phone with their longest texts.

## What it can't hide
A red answer means that at least half of the replies were red. If four replies give green, a member who sent another color knows that the other three sent green. People who pool their own replies may be able to work out another's. Someone who watches the count go up may guess who has just replied, and a full count says that everyone has.

A worry that shows had at least two ticks, and at least a third of the replies. So with four replies, a member who didn't tick it knows that at least two of the other three did. One that's missing from four to six replies had at most one tick, so a member who ticked it knows that they were alone. A full list can settle the counts: four worries from four replies had exactly two ticks each. People who compare their ticks, or weeks with different members, may work out someone else's. Streaks and follow-ups tell nothing more, since they come from the results alone.

A director can still pack a team with accounts of their own before its first color of the week, and so read one member's color and worries exactly. The check-in and the result name those accounts, though two accounts can have the same name. A director can also disable members at any time, which keeps them from replying, and so can steer an answer or prevent one. Before the week's first color, that also takes them off the team, so its check-in and result don't name them.

Whoever runs the server can read replies from its disk or its backups, even after the close. Its log and its mail show who replied, though not with what color.

## The code
src/ is the server, site/ is the page, and share/ has the calculations that both use. Start at src/state.stet, src/rules.stet and src/access.stet.

The page uses Stet's look, data table, combobox, dialogs, menus, popovers, toasts, tooltips, avatars and icons. The charts are drawn by hand, since Stet has no part for them. It leaves out tabs, since each screen has an address of its own, and extra/sortable, since nobody chooses the board's order. Follow-ups are cards and not a table, since they're prose and appear in the check-in too.

## Putting it online
Stet's pages are experimental, and `stet doc KNOWN.pages` lists their known bugs.

For a hosting service, run `stet release --verify --target x86_64-linux-gnu` and then `stet deploy docker`, which adds a Dockerfile and out/backup. Ship everything in out/, and give it these settings. `stet doc DEPLOY BACKUPS` has the rest.
- HOST=0.0.0.0 serves other machines, and PORT is 8080 by default. HOSTS lists the names that people call it by, separated by commas, such as notes.example.com or a router's nas.lan or nas.fritz.box. The server refuses any other, apart from an address or a local name such as localhost.
- STET_BEHIND_PROXY=https says that a proxy in front of it handles TLS. With no proxy, as on a local network, set it to `none`. Passwords and cookies then travel unencrypted.
- DATA is the folder that it saves in, which has to be on a disk that lasts. After the first start, set DATA_THERE=1, so that it won't start empty if that disk is missing. Back it up with `out/backup --from FOLDER --to NEW_FOLDER`, and never with cp.
- ADMIN_EMAIL and ADMIN_PASSWORD add an admin. Use an address that's yours, since its mail can reset the password. If no admin can sign in, a new address adds another.
- SMTP is the mail relay's HOST:PORT, and SMTP_LOGIN is user:password@HOST if it needs a login. MAIL_FROM is the sender's address, and SITE_URL is where a mail's links lead.

Take a backup before upgrading from a release that didn't record who set an invitee's role, since going back to one needs it. The end of NOTES.md says what becomes of older data.
