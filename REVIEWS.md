# Reviews

## 2027-01-08, at 6d4aa51
I found two small bugs, which both take two directors working at once. I found no wrong result, lost reply, leaked color or panic.

### What I tried
- **On the built server:** a visitor, a stranger, a member and a lead on the directors' routes; a repeated reply; weeks at the ends of their range; replies racing two closes; admins disabling or demoting each other at once; odd names; kills and restarts; a second server on the same data, and a store cut short, which both refuse to start. I upgraded data from the first release with its teams changed mid-week. With 5,000 people on 501 projects, no call that I timed took over 50 ms.
- **On the page:** Back, reloads, lost and late messages, and the close, each with a color picked; two directors in one form, and a lead in two tabs; disabling invitees, leads and leads-to-be; 60 projects; 31 weeks of history; and far time zones.

### Bugs
1. **"Disable" can act on projects that its question didn't name.**
   - Input: in the ticket's office, Dana chooses "Disable" for Fay, and reads "They're on no project." While that's open, the admin makes Fay the lead of Atlas, and adds her to Beacon. A minute later, Dana confirms.
   - Right answer: Dana is told that Fay will leave Beacon and that Atlas will need a new lead, before it happens. NOTES.md says that "Disable" names those projects, and enabling doesn't undo it.
   - What it did: the question still said "They're on no project." Fay was disabled and taken off Beacon, and Atlas was left with a disabled lead. Nothing on Dana's screen said so.
2. **When two directors choose different leads, the form shows an account's id in place of a name.**
   - Input: Dana opens Atlas's form and picks Fay as its lead. The admin saves Ed as its lead. Dana presses Save.
   - Right answer: the form says that the lead is now Ed, since she has to choose between the two.
   - What it did: "This changed to “m0668a13e15795088e70e1b3437e380da” while you were editing", with "Keep mine" and "Use theirs". Both buttons work.

### For the owner to decide
README.md or NOTES.md allows each of these. I tried them, and each could hurt someone.
1. **A director can read one member's color.** Dana invites three addresses of her own, and makes them Ann's only teammates. They reply green, green and red, and the team's answer is then Ann's color, whichever she sent. A worry that one of them ticked shows if Ann ticked it too. The only warning is the list of names, which Dana chose.
2. **A director can change an answer by disabling someone, and the result doesn't show it.** Green, green, red, red and Ed's green give green. With Ed disabled before the first color, it's red, "4 of 4", without his name. After three replies, disabling the other two members left no answer at all.
3. **A disabled lead's last color stands indefinitely, and nothing says that they've gone.** Lena declared green and was disabled, and the team then said red three times. Atlas ranked first, "Led by Lena", with a run of 3 and "Needs a follow-up". The board, This week and Atlas's page don't mark her as disabled.
4. **A team gets credit for warning of a color that the lead already had.** The lead says amber, nothing, green and amber. The team says amber, amber, too few and amber. That's "2 weeks early", though its only warning came in the week that the chart draws as the lead's amber, carried over. Had the lead declared that amber again, there would be no head start.
5. **Disabling doesn't take a member off at once if a color is in,** which is the open question in NOTES.md. The result still counts and names them, as in "3 of 5". If they're enabled again that week, they can still open the project and reply.
6. **The server's log has the account of everyone who replied, and when.** README.md adds that its disk and backups keep the colors after the close, which I didn't try to decode. The app's guide says just that its disk can be read.

## 2027-01-08, at ec5bfdc
This review looked where the one above didn't. I found three small bugs, and no wrong result, lost reply, leaked color or panic. The code hasn't changed, so the bugs above still stand.

### What I tried
- **Accounts:** inviting someone twice, or over a director's head; joining with an invited or taken address; a disabled person's sign-in, old session and mailed links; ADMIN_EMAIL naming someone who is disabled, invited or a member; and another person's idempotency key.
- **Mail, on the built server:** 200 reminders through a relay that refused, deferred or hung on 20 of them, and with a restart partway. Everyone else got one copy, and an invitation wasn't held up.
- **A shared browser, in Chromium:** signing out and going Back, with a color picked in other tabs; and someone else signing in after a session ended, or after a lead left a note unsent.
- **On the page:** the follow-up dialog with a reload, a lost answer and a demotion; a late reply overtaken by its replacement; a row that changes page while "Disable" asks; the pickers; 260 weeks of history; dark, high-contrast and print views; and 1,800 random steps as an admin, a lead and a member.
- **Not tried:** backing up and restoring, since `stet deploy docker` needs a tool that this copy of Stet lacks. `stet release` passes, but `--verify` lacks its tool too.

### Bugs
1. **When two directors each add a member, one can undo the other's without being shown it.** This is like bug 2 above, but for the members.
   - Input: in the ticket's office, Dana opens Beacon's form and picks Di. The admin adds Fay to Beacon, and saves. Dana presses Save, "Keep mine" and Save.
   - Right answer: Beacon gets both, or Dana is told that Fay was added. She's asked to check the change and choose, so she has to be able to see it.
   - What it did: it said just "This changed while you were editing", and Fay's name was nowhere on the screen. Beacon ended with Ann, Bo, Cy, Ed and Di, so Fay was taken off, and neither director was told.
2. **A project's form is refused over a person whom it no longer lists.**
   - Input: Dana invites Gus, and picks Ann and Gus as a new project's members. In another tab she withdraws his invitation. She goes back, and presses "Add project". The form for editing a project does the same.
   - Right answer: it saves the members that it lists, or names Gus and lets her remove him.
   - What it did: it listed only Ann, and said "One of those people no longer has an account" at every press, though she and the lead both have one. Picking another member got past it, but nothing says so.
3. **A name that starts with an accented letter is listed after Z.**
   - Input: Ann is on Atlas, Écho and Zephyr, and Dana chooses "Disable" for her.
   - Right answer: Atlas, Écho and Zephyr. The ticket and NOTES.md say "in order of name", and This week lists them that way.
   - What it did: "They'll leave Atlas, Zephyr, and Écho." The board puts tied projects in that order too.

### For the owner to decide
NOTES.md allows the first three, and says nothing of the others. I tried each.
1. **A lead who jumps from green to red gets the credit, though the team warned for weeks.** The lead said green five times while the team said amber. The lead then said red, and the team amber again. The chart says "Lead first", and "The team saw trouble first in 0 of 1 case". By the rules, a lead who had said amber would have given the team a head start of five weeks.
2. **A lead who never declares is never ranked.** A team said red six weeks running, with no declaration and no worry ticked. The board shows its red, but the project has no rank or "Needs a follow-up", and no follow-up is offered on it.
3. **Disabling one of four members freezes a project's run and follow-ups.** Atlas had a run of 3 when Di was disabled. For eight weeks its lead then said red, and all three members green. It still ranked first, "on hold", and its follow-up had no good weeks. This week said "0 of 3, needs 4 more". "Disable" doesn't warn that a team will be too small to answer.
4. **A disabled admin's invitations still work.** An admin invited another address as an admin, and was then disabled. That link still made a working admin. "Disable" doesn't mention invitations, and People doesn't say who sent one.
5. **Inviting someone again resets their role.** That's the only way to renew an expired link, and the form starts at "member". Gus was invited as a director, and his second invitation made him a member, with no word that it had changed.
