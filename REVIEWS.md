# Reviews

Since these reviews, the first one's four bugs have been fixed, and so have the revived invitation and the kept reply whose question has changed. The second one's two bugs, with long names, are still open.

## 2027-01-09, at f3cc105

I found four bugs, none of them in the removal of a backer, the totals or who may see what.

### What I tried

- **On the built server:** 6,200 random steps at two meetings at a time against a model of my own, with kills and restarts, comparing each refusal, the totals, the statuses and the spreadsheet. 150 races of a removal against a backing, a question and a reply. 31 odd register files, odd addresses, odd text through the mail and the spreadsheet, and a stranger's download.
- **In Chromium:** 3,000 questions and a register of 23,000, where no screen took over 5 s. Shares typed in English, German and French. Copying a kept text, and a phone's width.
- **In scenes:** a removal that's stale, late, repeated or refused. A dissolved group's text with two tabs, a closed tab, a new heading, a lost reply and two groups of one name. The group's judging screen, and the three orders of both lists.

### Bugs

**1. A reply that was begun on a question's page drops off the secretary's list when the question is withdrawn.**
- Input: Ann asks "Fees?". Sam opens the question's page, types a reply, and clicks "Your list", where the form has his text. Ann withdraws the question.
- Right: his text is at the bottom of the list, to copy or discard, as it is if he begins it there. NOTES.md says that the list and the page have the same draft, that it's kept until it's published or discarded, and that a draft on the list that has lost its form is shown.
- Seen: the text goes from the list without a word. If he had typed more on the list, a notice quotes it, but that's gone after a reload. The device still has it, at the withdrawn question's address, but neither the list, the board, the report nor Meetings shows it or links there.

**2. Someone who joins with a letter beyond ASCII in their address can never be verified.**
- Input: join as `josé@example.com` or `x@bücher.example`, with the mailed code. Ines clicks "Verify" beside that address, under "Joined, and waiting to be verified", types 5 shares and clicks "Add to the register".
- Right: they're put on the register, or else they're told as they join that the address won't do. Their own screen tells them to give the inspector the address that they joined with.
- Seen: the join succeeds, and Ines is told "This must be an email address, such as ann@example.com." They stay on the waiting list, and can't take part. `a/b@example.com` is refused in the same way.

**3. Copying a dissolved group's text loses its blank lines and indents.**
- Input: Sam types `Pay rose.\n\nDebt fell:\n   a. Loans\n   b. Bonds` for the group "Money", and Fund takes "Debt?" out. In Chromium, Sam selects the kept text, copies it, and pastes it into his reply to "Debt?".
- Right: what he typed. Copying is the only way to use that text (the ticket's case 7), a published reply shows its spacing, and it can't be changed afterward.
- Seen: `Pay rose.\nDebt fell:\na. Loans\nb. Bonds`. The screen shows a gap between the paragraphs, but the copy has none.

**4. A link in a dissolved group's text runs off the screen.**
- Input: at a width of 390, Sam's text for a group has `https://www.example.com/content/dam/investors/2027/Tern_Line_Annual_Report_and_Accounts_2026.pdf`, and the group dissolves.
- Right: it wraps, as it did in the form, and as long words do in the cards and the report.
- Seen: it runs out of its box, and the list is 740 pixels wide until he discards the text.

### For the owner to decide

I saw each of these. They may be meant, but could hurt someone.

- **One early reply keeps a seller on the register.** Once Sam has replied to "Debt?", Bo can't be taken off, though the ticket excepts only askers. Bo then still judges, and his no sent that reply back over Fund's yes. This is the open question in NOTES.md.
- **Importing a file again undoes a removal.** Ines imports the four, takes Bo off, and imports the same file, as she may when it has grown. Bo is back with 200 shares, and she's only given the number that were added. A holder who is on no other register also reappears under "Joined, and waiting to be verified" as soon as they're taken off, with nothing to say that they were.
- **Someone who was entered by mistake still gets their invitation,** if it's waiting to be sent when they're taken off. All 20 did, after an import of 3,000.
- **A large import holds up password resets.** After an import of 23,000, a reset link came behind all of the invitations, which took 62 s with a relay that answers at once. A slower relay would take longer, while a reply's time to judge may be an hour.
- **An inspector can revive an expired invitation to be an admin.** Ines enters Zed, and an admin makes him an admin before he accepts. After the week is up, her "Send the invitation again" mails a link that signs him in as one. "Get a new link" refuses to renew such an invitation.
- **An inspector can clear a holder's backings unnoticed,** by taking them off and entering them again. No mail went out. README.md says so.
- **The board and the secretary's list fail sooner than README.md said.** They loaded with 12,000 questions of the largest size, and got a 507 with 16,000, which takes 80 shareholders. Only their askers can withdraw those.
- **A group's totals give away a holding.** "Bonus?" with 600 shares and "Debt?" with 4,600 make a group of 5,000, so the one person who backs both holds 200. README.md says so.
- **Two things that are already settled as trusted can turn a result.** Ann says yes, is made an admin and disables the other two backers, and the question is answered at its deadline. Setting the server's clock back reopens a result that was final.

## 2027-01-09, a second review, at 19c3597

I looked where the review above didn't, and found two small bugs, both in how a long name is drawn. I found no wrong total or result, and no lost data. The code hasn't changed since that review, so its four bugs are still open.

### What I tried

All of it was on the built server, with Chromium and a mail relay of my own.

- **Many backers:** 3,000 accounts backing 20 questions, alone and as one group, with 60,000 notes, and overall shares beyond 2^53. Two imports of 67,000 lines, and a restart.
- **Mail:** a relay that puts off, refuses or hangs on one address, runs out of quota, or is down across a kill. Only hanging on twelve mails at once held up other people's, for over 100 s.
- **Typing:** a reply while the list reorders, and while its question is reworded, its group changes or another secretary replies. Several notes on a group's screen through reloads, a note at its limit, a double click, and two people on one device.
- **Accounts and meetings:** joining, disabling an invitee, a change of role under an open tab, and restarts with other values of ADMIN_EMAIL. Times in a skipped or repeated hour, in other zones and in the year 9999. Odd addresses of screens.
- **The data:** a log that was cut short, and a second server on the same folder. Both were refused.

### Bugs

**1. A long word in an asker's name makes everyone's board wider than a phone.**
- Input: Ines enters a holder under the name `investor.relations@greatermanchesterpensionfund.example.com`, and they ask a question. Ann opens the board, or that question, at a width of 390.
- Right: the name wraps, as a long word in a question or a heading does. A name may be any 100 characters.
- Seen: "Asked by …" runs out of its card. The board is 504 pixels wide and the question's page 508, so both scroll sideways.

**2. A holder with a long name gets a broken header on a tablet.**
- Input: Ines enters `State Street Nominees Limited as custodian for the Greater Manchester Pension Fund`, which has 82 characters. They open the board at a width of 820.
- Right: the header fits, as it does at 768 and at 1,024, with the name shortened or wrapped.
- Seen: the name runs off the screen, and the page is 919 pixels wide. "Did That Answer It" is squeezed into four lines, which spill out of the header, with the first cut off. A name of 99 characters also overflows at 1,024, and one of 60 fits.

### For the owner to decide

I saw each of these. They may be meant, but could hurt someone.

- **A kept reply can be published under a question that has changed its meaning.** Sam types "Yes." for "Will the dividend be paid?" and closes the tab. Ann rewords it to "Will the dividend be cut?". When he's back, "Yes." is in the form under the new words, with nothing to say that they've changed, and it's published for good. Had his tab stayed open, he'd have been stopped and told.
- **Nobody can remove an abusive question.** The secretary, the inspector and an admin are all refused. Disabling its asker leaves it on the board and in the spreadsheet, and once someone backs it, not even its asker can withdraw it. NOTES.md says so.
- **A note can be traced to its writer, though the form says that it's read "without your name".** Bo asks a question, which shows that he holds 200 shares. On another, he's the only one to say no, so his note stands beside a tally that leaves just 200 shares against. An inspector needs no such luck: correcting Cy from 300 shares to 301 showed which side Cy was on. README.md says so, and the form warns about the verdict.
- **An asker's name can't be corrected.** "Jhon Smith" asks a question, and so can't be taken off and entered again. The register has no way to edit a name, and importing "John Smith" adds nobody and changes nothing.
- **The spreadsheet puts all of a reply's notes in one cell.** 3,000 notes of one sentence made a cell of 292,889 characters. Excel's cells hold 32,767, which is some 340 such notes, though I had no Excel to try it in. One note of two lines also looks like two notes, and each `- item` line of a reply becomes `'- item`.
- **Being entered for a second meeting ends a first invitation.** Zed gets two mails with the same words, neither of which names a company or a meeting. The first says that its link lasts a week, but it's already refused as "used or expired". The second works.
- **An inspector isn't told that an invitation was refused.** The relay answered "no such user" for a mistyped address, and the mail was given up. The register still says "Invited", as it does for everyone who is just slow, and the address can't be changed once the meeting starts.
- **An admin who invites a holder again can make them an inspector by mistake.** The form under People starts at "Inspector". Given the address of someone on a register who hasn't accepted, it changes their role, and says only that the invitation is on its way.
- **"Take John Smith off the register?" doesn't say which one,** when two holders have that name. The right row went, but a slip would cost the other their backings.
- **A backer who has been given another role is still mailed a call to judge.** The page then has no form and doesn't say why, and judging can't end early, since it waits for them.
- **Screens with very many notes are slow,** since each has them all. With 60,000 notes of 100 characters, a group's screen and the secretary's list took 4 to 5 s. At 1,000 characters they were 60 MB and took 14 s, and each key in a reply took a quarter of a second.
