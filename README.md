# Green on the Outside

A project health board. Each week a project's lead declares it green, amber or red, and its members each send a sealed color. When a director closes the week, the team's middle answer appears beside the lead's. The board ranks projects by how many weeks running the lead has been more cheerful, and charts show whether the team saw past trouble first. NOTES.md has the rules.

## Starting it
    ADMIN_EMAIL=you@example.com ADMIN_PASSWORD=choose-a-password stet run --watch

That needs Node 22.15 or later. Sign in at http://127.0.0.1:8081, invite a lead and four members under People, and add a project. Their invitations are printed in place of being mailed. `stet prove` and `stet test` check the code.

The admin is a director who also gives out roles, and can demote or disable another admin. Anyone can join, but sees no project until a director puts them on one. To allow only invitations, change share/joining.stet.

## What's proved
- Changing a member's sealed color changes no answer to any query about projects, whoever asks. The same goes for a lead's color and note, for everyone but that lead (src/secrecy.stet, which lists those queries by hand).
- Given some replies, the team's answer is the middle one, or the gloomier of two, and there's none for fewer than four (share/colors.stet).
- No mutation saves a reply unless it's a member's own for the open week, or a declaration unless it's the lead's. None throws one out before the close (src/rules.stet).
- A result is only saved as its week closes, and never changes. It has a team's answer just when that project had at least four replies. Only a director changes a project or moves the week on, and it never moves back (src/rules.stet).
- Given a project's history, its run is counted as NOTES.md says. Ranking puts the longest run first, and drops no project (share/history.stet, share/ranking.stet).
- A team's warning starts at a week in which it really gave that color or a gloomier one, and no later answer before the trouble took it back (share/trouble.stet).
- The check for opening a project lets through its lead, its members and the directors, and nobody else (src/access.stet).

## What's only tested
- That the close gives every active project a result with the right colors, and that the right history feeds the board. That it removes the replies is checked on every change.
- That neither the close nor any other call gives away a member's color, or who replied.
- That each query uses the check above, and that lists have only the projects that someone may see.
- Finding trouble and the other verdicts on it, ties on the board, dates, reminders and accounts.
- Late replies, races, lost messages and crashes.
- Everything that the page shows.

## What it can't hide
A red answer means that at least half of the replies were red. People who pool their own replies may be able to work out another's, and so could a director who fills a team with accounts of their own. Someone who watches the count go up may guess who has just replied.

Whoever runs the server can read replies from its disk or its backups, even after the close. Its log and its mail show who replied, though not with what color.

## The code
src/ is the server, site/ is the page, and share/ has the calculations that both use. Start at src/state.stet, src/rules.stet and src/access.stet.

The page uses Stet's look, data table, combobox, dialogs, menus, toasts, tooltips, avatars and icons. The charts are drawn by hand, since Stet has no part for them. It leaves out tabs, since each screen has an address of its own, and extra/sortable, since nobody chooses the board's order.

## Putting it online
Stet's pages are experimental, and `stet doc KNOWN.pages` lists their known bugs.

For a hosting service, run `stet release --verify --target x86_64-linux-gnu` and then `stet deploy docker`, which adds a Dockerfile and out/backup. Ship everything in out/, and give it these settings. `stet doc DEPLOY BACKUPS` has the rest.
- HOST=0.0.0.0 serves other machines, and PORT is 8080 by default. HOSTS lists the names that people call it by, separated by commas, such as notes.example.com or a router's nas.lan or nas.fritz.box. The server refuses any other, apart from an address or a local name such as localhost.
- STET_BEHIND_PROXY=https says that a proxy in front of it handles TLS. With no proxy, as on a local network, set it to `none`. Passwords and cookies then travel unencrypted.
- DATA is the folder that it saves in, which has to be on a disk that lasts. After the first start, set DATA_THERE=1, so that it won't start empty if that disk is missing. Back it up with `out/backup --from FOLDER --to NEW_FOLDER`, and never with cp.
- ADMIN_EMAIL and ADMIN_PASSWORD add an admin. Use an address that's yours, since its mail can reset the password. If no admin can sign in, a new address adds another.
- SMTP is the mail relay's HOST:PORT, and SMTP_LOGIN is user:password@HOST if it needs a login. MAIL_FROM is the sender's address, and SITE_URL is where a mail's links lead.
