# Did That Answer It

A question board for a company's annual meeting. An inspector verifies everyone's shares, shareholders ask and back questions, and the company secretary replies once each has had its time to be backed. The backers then judge each reply. It takes more than half of those judging, both by people and by shares, to count a question as answered, and one that fails goes back to the top of the secretary's list for one more reply. The secretary can group similar questions and reply to them once, and each is still judged by its own backers.

NOTES.md has the rules, and any question that's still open. REVIEWS.md has what the reviews have found.

## Starting it

    ADMIN_EMAIL=you@example.com ADMIN_PASSWORD=a-password stet run --watch

Open http://127.0.0.1:8081 and sign in. That needs Node 22.15 or later. Until there's a mail relay, each mail is printed in the terminal, with its link or code.

1. Under People, invite an inspector and a company secretary.
2. As the inspector, set up a meeting and enter its shareholders, by hand or from a CSV file. Each is emailed an invitation, unless they've already joined, and can get a new link by themselves if that expires. Until the meeting starts, you can take someone off again, along with their backings, unless they've asked a question or back one that has a reply.
3. Shareholders ask and back, and the secretary replies from their list. A first reply has to wait for the meeting's time to back, so to try that at once, set it to None. The secretary can also group similar questions there, and write one reply to the group. Backers get an email when there's a reply to judge.
4. The Report has the results, and a spreadsheet of them.

**An email address has to be plain ASCII,** to join, to be invited or to go on a register. Before its @ it can have up to 64 letters, digits and any of ``. + - _ ' # $ & * = ^ ` { | } ~``, with no dot first. After it comes a domain name with a dot in it, and the whole has up to 254 characters. So josé@example.com, x@bücher.example and a/b@example.com are refused, and their owners need another address. An account that already has such an address can still sign in and reset its password, but can't be put on a register.

## What's proved

`stet prove` shows that every change to the saved data keeps these rules, including a kind of change that's added later. Each is also checked at every save.

**Meetings and registers**

- Only an inspector or an admin sets up or changes a meeting. No meeting is deleted, and its start isn't moved once it has started.
- Only an inspector who isn't on a register changes who is on it, their shares or their name there, and only before its meeting starts. Nobody's account is renamed while they're on a register.
- Nobody who is off a meeting's register has a backing or a verdict there.
- A backing weighs the shares on its meeting's register, and so does a verdict while its reply is being judged.

**Questions and backing**

- Only a shareholder on the register asks or backs, and only in their own name. Nobody asks after questions have closed, or adds a question that would leave them with more than 200 at that meeting.
- A question always has its asker's backing, and stays at its meeting.
- Only its asker changes or withdraws a question, and not while someone else backs it or once it has a reply.
- A new or reworded question gets just the time to back that its meeting then says. Nothing else moves that time, and no first reply comes before it has passed.
- Nobody removes someone else's backing, except by taking them off that meeting's register. Once a question has a reply, no backer is added or removed.

**Replies and verdicts**

- Only the secretary replies. A question gets a second reply only if its first has failed, and never a third.
- A reply is published under its author's name. It's never changed or removed, and nor is the name on it, even if an earlier release saved it.
- Each reply starts open for judging, with no verdicts, and with just the time to judge that its meeting says.
- Only a question's backers give verdicts on it, each for themselves, and never on their own reply. No verdict is added, changed or removed once judging is over.

**Groups**

- Only the secretary makes a group, adds to it or changes its heading. Only the secretary or its asker takes a question out, which also ends a group of two.
- A question can't be grouped if it has a reply or is from another meeting, or once its asker has taken it out. One that's reworded or withdrawn leaves its group.
- A group's questions all get the same first reply, with the same deadline, or none of them gets one. The group never changes after that.

`stet prove` also shows that:

- **A result follows the counts.** A question is answered just when judging of its latest reply is over, and more than half of those judging said so by both headcount and shares. So one large holder can't pass a reply over anyone's no, a crowd can't pass one against most of the shares, and silence never passes. Either can fail a reply, though. Waiting never changes a result that's final. A question's card is given that status, its latest tally, and any time that it's waiting for. Listing and drawing the cards are only tested.
- **The register gets what the inspector gave.** A new line has the entry's shares, and a corrected one has the number that was typed. Reading a file, choosing which of its lines to skip, and finding the account for an address are only tested.
- **A removal is all or nothing.** It takes that person's line and all of their backings at that meeting, and changes no other line, backing, question, group, reply or verdict. One that's refused changes nothing. It's accepted just when the inspector may change the register, the holding is still the one that the inspector was shown, and its holder has no question there and backs none that has a reply. The words of each refusal, and that no mail goes out, are only tested.
- **A backer can't tamper with verdicts.** Whatever role they've been given since, nobody who backs a question can change another's verdict on it, or give their own any weight but their backing's. One who is made an admin can still turn the result, by disabling the others before they judge.
- **The headcounts are right.** Each shareholder counts once on a register, and each backer once on a question. Each verdict counts once, on its own side and for its own reply alone. Adding up the shares, a group's totals and the report's overall satisfaction are only tested.
- **Grouping changes nothing else.** Making, changing or dissolving a group leaves every question, backing, reply and verdict as it was. A group's reply is saved on just the questions that the secretary sent it for, and only if those are still worded as the secretary read them. Each is then judged under the rules above, like any other. A verdict is saved on its own question alone.
- **Dodged questions return to the top.** The secretary's list has just the meeting's questions that have no reply, or whose only reply has failed. Sorting that list or the board loses no question, and puts those that were sent back first. Questions of one status follow the reader's choice of backers, shares or newest, and those in a waiting group go by the group's figures. Working out those figures, gathering a group into one entry, drawing the lists and the order of the other statuses are only tested.
- **What's allowed is accepted.** A first reply to a question that's in no group is accepted from the secretary from the moment that the time to back has passed, and a second as soon as the first has failed, if the question's wording is the one that they read. While a reply is being judged, a verdict is accepted from every backer who is still a shareholder, apart from the reply's author. Each is written as it was sent. An asker who is on the register can take their question out of its group until the reply. For asking, backing and a group's reply, it's proved that everyone who may is given permission, and only tested that the change is then saved. That the secretary's changes to a group are accepted is only tested.
- **Only an admin renews the invitation of anyone who isn't a shareholder.** Just three functions can start an invitation's week. One takes an admin, and the inspector's and "Get a new link" go through only for a shareholder's account or, for the inspector, a new address. The refusal's words, that it mails nothing, and that a lost link which is sent again ends with its first week, are only tested.
- **Percentages don't mislead.** Their rounding gives 0, 50 or 100 only for exactly that, and never crosses half. Drawing them is only tested.

The compiler checks that only seven functions in src/access.stet, and the rules, can look inside a saved holding, backing or verdict, apart from the indexes that add up the totals. That guards the shares and the notes, but any of the server's code can still find who backed a question, and who said yes or no. That it shows those to nobody is only tested.

### Where the proofs stop

- They take the store's word for how its tables and indexes work, and the server library's for who is signed in. They're about calls that return, so a crash or a full disk can still refuse a valid request.
- They take the totals of shares as given. The store's index adds those up, and a proof can't relate its sums to the rows. So the result by shares is proved on both sides of that step, and not through it. An index stops at 2^56 shares, and a check at every save keeps each register far below that.
- They go by the server's clock. Setting it back can reopen a register or the judging of a reply, and so change a result that was final. Setting it ahead cuts a time to back short.
- Apart from whose invitation is renewed, they don't cover accounts. That only an admin gives a role or disables someone is left to the server library, and tested.
- They're about this release's changes. A new release tests the rows that it finds against `State.invariants`, and doesn't start if they don't fit together. That covers the weights of backings, but not those of verdicts.

## What's only checked or tested

- That nobody but an inspector or an admin sets someone else's name, that no register grows past a quadrillion shares, that a group has 2 to 20 questions, and that the saved times of an invitation's renewals are ten minutes apart, are checked at every save, and aren't proved. The lengths of texts, and that a "no" says what was missing, are checked as each request is read.
- The totals of shares are compared with a plain list, after generated edits and on a thousand of the largest holdings.
- Who gets a fresh invitation, how often it's mailed and how long it lasts are tested, on every kind of invitee.
- That joining and an admin's invitation take just the addresses that a register does is tested, on addresses of many shapes. test/data_with_odd_addresses.py signs in to older accounts that have others.
- The warning that a kept reply's question has changed is tested against a plain model, on generated runs of typing, rewording and leaving. That a reply which has lost its form is on the secretary's list is tested for each way of losing it, and copying it is tested in Chromium.
- Who may see what is tested, on every route. So is that no reply from the server tells two equal shareholders apart, by their backings, their notes, or which of them said yes.
- Totals, deadlines, the time to back, corrections, removals, groups and their totals, the secretary's list and the report's totals are tested against a plain model of the spec, on four questions at two meetings.
- The screens, the drafts that a device keeps, the spreadsheet, the import and the mail are tested, as are races, lost replies, crashes and restarts. test/large_meeting.py runs a register of 24,000 on the built server, a shareholder who tries to flood the board, the removal of one who backs every question, and the largest groups. test/data_before_time_to_back.py and test/data_before_groups.py start it on earlier releases' data, which has to show the names and results that it did.

## What it doesn't promise

- **Asking a question shows your holding,** however many take part. A new question has its asker's name beside the shares that back it, and at first those are theirs alone. The form says so.
- **It isn't a secret ballot.** No other name is shown beside a backing or a verdict, but the totals are exact and live. Anyone who watches them sees the size of each holding that joins or judges, and can put a name to one that they know, such as an asker's. The verdict form says so. The saved data records who gave each.
- **A group's totals show how its questions' backers overlap,** with no need to watch. If two questions have 300 and 500 shares and their group has 600, those who back both hold 200, and the headcounts say how many they are. If that's one person, it's their exact holding, which names them to anyone who knows it. If a question has only its asker, the totals show whether that named person backs another in the group. The secretary chooses the groups and can change them at will, so they can put that test to any waiting question that hasn't been taken out.
- **An inspector can find out more.** They know every holding. Until the meeting starts, they can also correct one, or take its holder off, and see which totals move. They're told if someone whom they try to remove backs a question that has a reply, which names that question if it's the only one.
- **Inspectors and admins are trusted.** An inspector decides who is a shareholder. An admin gives the roles, and can demote or disable anyone, including another admin. Either can change a result that way (NOTES.md). An inspector can also clear someone's backings by taking them off and entering them again, and that person isn't told.
- **A draft isn't on the server.** An unpublished reply is only in the browser that it was typed in, where it stays through a sign-out. It's erased once its form hasn't been opened for six months (NOTES.md).
- **The board is sent whole.** It loads 12,000 questions of the largest size, but not 16,000, which takes 80 shareholders at their limit. The same goes for the secretary's list.

## Working on it

    stet test       # checks the code and runs its tests; --scripts also starts the built server
    stet prove      # proves the claims
    stet accept     # records the stored types, after they change

Start with share/judging.stet, which decides a reply. src/state.stet has the data and lists its rules, src/rules.stet and src/invariants.stet test them, and src/access.stet says who may see and do what. The other files in src/ export what the screens in site/src/ call.

The page uses Stet's look, data_table, drafts, uploads, icons, dialog, toasts, tabs, menus, and combobox for picking a group's questions. It leaves these:

- drafts' own list of the texts that have lost their forms, since it draws each line by itself, so that a copy loses the blank ones. site/src/lost_drafts.stet takes its place.
- data_table for the board and the secretary's list, whose cards hold prose, meters and forms in a fixed order of status.
- tabs for a meeting's sections, which are links with addresses of their own.
- sortable, since a group's questions have no order to choose, and may be far apart in a long list.
- combobox for the register, since the inspector enters new addresses and doesn't pick from a list.
- diff_view, since a second reply is judged afresh and isn't a revision of the first.
- tooltips and shortcuts, since the screens explain themselves in words and have few commands.

## Putting it online
Stet's pages are experimental, and `stet doc KNOWN.pages` lists their known bugs.

For a hosting service, run `stet release --verify --target x86_64-linux-gnu` and then `stet deploy docker`, which adds a Dockerfile and out/backup. Ship everything in out/, and give it these settings. `stet doc DEPLOY BACKUPS` has the rest.
- HOST=0.0.0.0 serves other machines, and PORT is 8080 by default. HOSTS lists the names that people call it by, separated by commas, such as notes.example.com or a router's nas.lan or nas.fritz.box. The server refuses any other, apart from an address or a local name such as localhost.
- STET_BEHIND_PROXY=https says that a proxy in front of it handles TLS. With no proxy, as on a local network, set it to `none`. Passwords and cookies then travel unencrypted.
- DATA is the folder that it saves in, which has to be on a disk that lasts. After the first start, set DATA_THERE=1, so that it won't start empty if that disk is missing. Back it up with `out/backup --from FOLDER --to NEW_FOLDER`, and never with cp. Do that before an upgrade, since an older release won't start on data that uses a newer one's fields.
- ADMIN_EMAIL and ADMIN_PASSWORD add an admin. Use an address that's yours, since its mail can reset the password. If no admin can sign in, a new address adds another.
- Invitations, codes to join and calls to judge go by mail, so the app needs a relay. SMTP is the mail relay's HOST:PORT, and SMTP_LOGIN is user:password@HOST if it needs a login. MAIL_FROM is the sender's address, and SITE_URL is where a mail's links lead.
