# Green on the Outside

A project can look green from outside while its team knows that it's red. This web app shows when that's happening, and for how long.

Each week, a project's lead declares it green, amber or red, and each member sends a color that no screen ever shows. When a director closes the week, the team's middle answer appears beside the lead's color. The board ranks the projects by their **run**, which is how many weeks running the lead has been more cheerful than the team. A chart shows whether the team saw past trouble first.

Members can also tick **worries**, such as Staffing, and a director can open a **follow-up** to say what will be done. NOTES.md has the exact rules.

## Your first week
You need Stet, and Node 22.15 or later. Start the server from this folder:

    ADMIN_EMAIL=you@example.com ADMIN_PASSWORD=choose-a-password stet run

1. Open http://127.0.0.1:8080, and sign in with that address and password. You're the admin, who is a director and also gives out roles.
2. Under **People**, press **Invite someone**. Invite Lena, Ann, Bo, Cy and Di, as lena@example.com and so on. Until you set up mail, the server prints each person's link in your terminal.
3. On the **Board**, press **New project**. Name it Atlas, choose Lena as its lead and the other four as its members, and press **Add project**.
4. Take each person's turn in a private window. Open their link, set a password, and sign in with it. Then go to **Check in**, and send what the table shows. Lena presses **Declare**, and the others press **Seal my reply**.

   | Person | Color | Worry |
   |-|-|-|
   | Lena | Green | |
   | Ann | Green | |
   | Bo | Amber | |
   | Cy | Red | Staffing |
   | Di | Red | Staffing |

5. Back in your own window, **This week** says that "4 of 4" have replied. Press **Close the week**, and then **Close and reveal**.

The board now ranks Atlas **1**, with a run of **1 week**. Its lead said **Green**, and its team said **Red**, because the two middle replies were amber and red, and the gloomier one stands. It also shows the worry "Staffing, 1 week". Click Atlas to see its chart and history. The next week takes colors at once, and can be closed from its Monday.

## What's proved
`stet prove` proves these of the server's code, for every input. The proofs trust Stet's store and sign-in, and say nothing of the page or of timing. The end of NOTES.md has the exceptions for older data.

- **Checking in.** A reply is accepted just when it's from a member of an active project, for the open week, and it's saved as it was sent. Only the lead can declare. A late color changes nothing, and a team is fixed from its first color until the close.
- **Closing.** Only a director closes a week, and never before its Monday. Each active project gets a result with the lead's declaration. With at least four replies, it also has the middle one and the worries that enough of them share. The replies are removed, and the result never changes.
- **The board.** Runs, streaks of worries, the order by run, and who saw trouble first all follow from the saved results as NOTES.md says.
- **Follow-ups.** Only a director opens or drops one, only two good results clear one, and nothing rewords or deletes one.
- **Disabling.** Disabling someone leaves them a member of no project from the close on. It changes nobody else's place, and only the projects that the request named. While they're disabled, nothing gives them a new place.
- **Who sees what.** A project opens only for its lead, its members and the directors. Before the close, no query gives away a member's color or worries, or who else has replied, or a lead's color to anyone else. That leaves out three queries about accounts, and the one line that reads the store for a waiting change of team.

The compiler also checks that only the close and a lead's own check-in call the code that unseals a color.

## What's only tested
`stet test` covers the rest, and needs Chromium for the tests of layout. That includes:
- everything that the page shows and sends, including the first week above;
- accounts, roles, invitations and reminders, and that a director's routes refuse everyone else;
- the checks on a project's form, which change of team waits, and taking it back;
- that the proof above misses no other query, and that no other route, log or mail gives away a sealed color or worry;
- races, lost messages and crashes.

## Limits
- A team of under four gets no answer, so its run stays on hold, and "Disable" doesn't warn of that.
- A lead who has never declared is never ranked, unless there's an earlier lead's color to carry over.
- The board doesn't mark a disabled lead, whose last color is still carried over.
- Inviting someone again gives them the form's role, which starts at member.
- A project's form that has a withdrawn invitee picked is refused until another member is picked.
- Two projects can't have the same name, but letters that merely look alike still differ. So "Atlas" can be added again with a Cyrillic А.
- When an admin is disabled or demoted, the invitees whose role they set become members. But an account that has been accepted stays as it is, even if it's that admin's own spare. So does an invitation whose role was set before the app recorded who set it. So look through the directors and admins under People when an admin leaves.

## What it can't hide
A red answer means that at least half of the replies were red. If four replies give green, a member who sent another color knows that the other three sent green. People who pool their own replies may be able to work out another's. Someone who watches the count go up may guess who has just replied, and a full count says that everyone has.

A worry that shows had at least two ticks, and at least a third of the replies. So with four replies, a member who didn't tick it knows that at least two of the other three did. One that's missing from four to six replies had at most one tick, so a member who ticked it knows that they were alone. A full list can settle the counts: four worries from four replies had exactly two ticks each. People who compare their ticks, or weeks with different members, may work out someone else's. Streaks and follow-ups tell nothing more, since they come from the results alone.

A director can still pack a team with accounts of their own before its first color of the week, and so read one member's color and worries exactly. The check-in and the result name those accounts, though two accounts can have the same name. A director can also disable members at any time, which keeps them from replying, and so can steer an answer or prevent one. Before the week's first color, that also takes them off the team, so its check-in and result don't name them.

Whoever runs the server can read replies from its disk or its backups, even after the close. Its log and its mail show who replied, though not with what color.

## The code
src/ is the server, site/ is the page, and share/ has the calculations that both use. AGENTS.md says where to start. `stet run --watch` serves the app at http://127.0.0.1:8081, and takes each edit as you save it.

The page uses Stet's look, data table, combobox, dialogs, menus, popovers, toasts, tooltips, avatars and icons. The charts are drawn by hand, since Stet has no part for them. It leaves out tabs, since each screen has an address of its own, and extra/sortable, since nobody chooses the board's order. Follow-ups are cards and not a table, since they're prose and appear in the check-in too.

## Putting it online
Stet's pages are experimental, and `stet doc KNOWN.pages` lists their known bugs.

For a hosting service, run `stet release --verify --target x86_64-linux-gnu` and then `stet deploy docker`, which adds a Dockerfile and out/backup. Ship everything in out/, and give it these settings. `stet doc DEPLOY BACKUPS` has the rest.
- HOST=0.0.0.0 serves other machines, and PORT is 8080 by default. HOSTS lists the names that people call it by, separated by commas, such as notes.example.com or a router's nas.lan or nas.fritz.box. The server refuses any other, apart from an address or a local name such as localhost.
- STET_BEHIND_PROXY=https says that a proxy in front of it handles TLS. With no proxy, as on a local network, set it to `none`. Passwords and cookies then travel unencrypted.
- DATA is the folder that it saves in, which has to be on a disk that lasts. After the first start, set DATA_THERE=1, so that it won't start empty if that disk is missing. Back it up with `out/backup --from FOLDER --to NEW_FOLDER`, and never with cp.
- ADMIN_EMAIL and ADMIN_PASSWORD add an admin. Use an address that's yours, since its mail can reset the password. If no admin can sign in, a new address adds another.
- SMTP is the mail relay's HOST:PORT, and SMTP_LOGIN is user:password@HOST if it needs a login. MAIL_FROM is the sender's address, and SITE_URL is where a mail's links lead.

Anyone can join, but sees no project until a director puts them on one. To allow only invitations, change share/joining.stet.

Take a backup before upgrading from a release that didn't record who set an invitee's role, since going back to one needs it. The end of NOTES.md says what becomes of older data.
