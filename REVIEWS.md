# Reviews

## 2027-01-08, at 6d4aa51
I found two small bugs, which both take two directors working at once. I found no wrong result, lost reply, leaked color or panic.

### What I tried
- **On the built server:** a visitor, a stranger, a member and a lead on the directors' routes; a repeated reply; weeks at the ends of their range; replies racing two closes; admins disabling or demoting each other at once; odd names; kills and restarts; a second server on the same data, and a store cut short, which both refuse to start. I upgraded data from the first release with its teams changed mid-week. With 5,000 people on 501 projects, no call that I timed took over 50 ms.
- **On the page:** Back, reloads, lost and late messages, and the close, each with a color picked; two directors in one form, and a lead in two tabs; disabling invitees, leads and leads-to-be; 60 projects; 31 weeks of history; and far time zones.

### Bugs
1. **"Disable" can act on projects that its question didn't name.**
   - Input: in the ticket's office, Dana chooses "Disable" for Fay, and reads "They're on no project." While that's open, the admin makes Fay the lead of Atlas, and adds her to Beacon. A minute later, Dana confirms.
   - Right answer: Dana is told that Fay will leave Beacon and that Atlas will need a new lead, before it happens. NOTES.md says that "Disable" names those projects, and enabling doesn't undo it.
   - What it did: the question still said "They're on no project." Fay was disabled and taken off Beacon, and Atlas was left with a disabled lead. Nothing on Dana's screen said so.
2. **When two directors choose different leads, the form shows an account's id in place of a name.**
   - Input: Dana opens Atlas's form and picks Fay as its lead. The admin saves Ed as its lead. Dana presses Save.
   - Right answer: the form says that the lead is now Ed, since she has to choose between the two.
   - What it did: "This changed to “m0668a13e15795088e70e1b3437e380da” while you were editing", with "Keep mine" and "Use theirs". Both buttons work.

### For the owner to decide
README.md or NOTES.md allows each of these. I tried them, and each could hurt someone.
1. **A director can read one member's color.** Dana invites three addresses of her own, and makes them Ann's only teammates. They reply green, green and red, and the team's answer is then Ann's color, whichever she sent. A worry that one of them ticked shows if Ann ticked it too. The only warning is the list of names, which Dana chose.
2. **A director can change an answer by disabling someone, and the result doesn't show it.** Green, green, red, red and Ed's green give green. With Ed disabled before the first color, it's red, "4 of 4", without his name. After three replies, disabling the other two members left no answer at all.
3. **A disabled lead's last color stands indefinitely, and nothing says that they've gone.** Lena declared green and was disabled, and the team then said red three times. Atlas ranked first, "Led by Lena", with a run of 3 and "Needs a follow-up". The board, This week and Atlas's page don't mark her as disabled.
4. **A team gets credit for warning of a color that the lead already had.** The lead says amber, nothing, green and amber. The team says amber, amber, too few and amber. That's "2 weeks early", though its only warning came in the week that the chart draws as the lead's amber, carried over. Had the lead declared that amber again, there would be no head start.
5. **Disabling doesn't take a member off at once if a color is in,** which is the open question in NOTES.md. The result still counts and names them, as in "3 of 5". If they're enabled again that week, they can still open the project and reply.
6. **The server's log has the account of everyone who replied, and when.** README.md adds that its disk and backups keep the colors after the close, which I didn't try to decode. The app's guide says just that its disk can be read.
