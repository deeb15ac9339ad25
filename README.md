# Did That Answer It

A question board for a company's annual meeting. An inspector verifies everyone's shares, shareholders ask and back questions, and the company secretary replies. The backers then judge each reply. It takes more than half of those judging, both by people and by shares, to count a question as answered, and one that fails goes back to the top of the secretary's list for one more reply.

NOTES.md has the rules, and the questions that the spec left open.

## Starting it

    ADMIN_EMAIL=you@example.com ADMIN_PASSWORD=a-password stet run --watch

Open http://127.0.0.1:8081 and sign in. That needs Node 22.15 or later. Until there's a mail relay, each mail is printed in the terminal, with its link or code.

1. Under People, invite an inspector and a company secretary.
2. As the inspector, set up a meeting and enter its shareholders, by hand or from a CSV file. Each is emailed an invitation, unless they've already joined.
3. Shareholders ask and back, and the secretary replies from their list. Backers get an email when there's a reply to judge.
4. The Report has the results, and a spreadsheet of them.

## What's proved

`stet prove` shows that no mutation can do any of these, including one that's added later. Each is also checked at every save.

- Set up or change a meeting as anyone but an inspector or an admin, or move its start once it has started.
- Change a register as anyone but an inspector, or once its meeting has started.
- Ask or back in someone else's name, or as anyone but a shareholder on the register, or ask after questions have closed.
- Change or withdraw someone else's question, or one that has a second backer or a reply.
- Add or remove a backer once the question has a reply.
- Reply as anyone but the secretary, change a reply, write a second unless the first has failed, or write a third.
- Give a verdict for someone else, on a question that one didn't back, or on one's own reply.
- Add, change or remove a verdict once judging is over.

It also shows that:

- Given the counts, a question is answered just when judging of its latest reply is over, and more than half of those judging said so by both headcount and shares. So one large holder can't outvote anyone, a crowd can't outvote most of the shares, and silence never passes. Adding up the counts is only tested.
- While a reply is being judged, the check on who may judge lets in every backer whose holding is found, apart from the reply's author. Finding the holding and saving the verdict are only tested.
- The rounding of percentages gives 0, 50 or 100 only for exactly that, and never crosses half. Drawing them is only tested.

The compiler checks that only five functions in src/access.stet, and the rules, can look inside a saved holding, backing or verdict, apart from the indexes that add up the totals.

## What's only checked or tested

- That a backing or a verdict weighs what the register says is checked at every save, and isn't proved.
- Who may see what is tested, on every route. So is that no reply from the server tells two equal shareholders' backings or notes apart.
- Totals, deadlines and judging each reply afresh are tested against a plain model of the spec.
- The screens, the order of the lists, the report, the import and the mail are tested, as are races, lost replies, crashes and restarts. test/large_meeting.py runs a register of 24,000 on the built server.

## What it doesn't promise

- **It isn't a secret ballot.** No name is shown beside a backing or a verdict, but the totals are exact and live. Where few take part, or to an inspector who knows the holdings, they can give away who holds what and who said what. The saved data records who gave each.
- **Inspectors and admins are trusted.** An inspector decides who is a shareholder. An admin gives the roles, and can demote or disable anyone, including another admin.

## Working on it

    stet test       # checks the code and runs its tests; --scripts also starts the built server
    stet prove      # proves the claims
    stet accept     # records the stored types, after they change

Start with share/judging.stet, which decides a reply. src/state.stet has the data and lists its rules, src/rules.stet tests them, and src/access.stet says who may see and do what. The other files in src/ export what the screens in site/src/ call.

The page uses Stet's look, data_table, uploads, icons, dialog, toasts, tabs and menus. It leaves these:

- data_table for the board and the secretary's list, whose cards hold prose, meters and forms in a fixed order of status.
- tabs for a meeting's sections, which are links with addresses of their own.
- combobox, since the inspector enters new addresses and doesn't pick from a list.
- diff_view, since a second reply is judged afresh and isn't a revision of the first.
- tooltips and shortcuts, since the screens explain themselves in words and have few commands.

## Putting it online
Stet's pages are experimental, and `stet doc KNOWN.pages` lists their known bugs.

For a hosting service, run `stet release --verify --target x86_64-linux-gnu` and then `stet deploy docker`, which adds a Dockerfile and out/backup. Ship everything in out/, and give it these settings. `stet doc DEPLOY BACKUPS` has the rest.
- HOST=0.0.0.0 serves other machines, and PORT is 8080 by default. HOSTS lists the names that people call it by, separated by commas, such as notes.example.com or a router's nas.lan or nas.fritz.box. The server refuses any other, apart from an address or a local name such as localhost.
- STET_BEHIND_PROXY=https says that a proxy in front of it handles TLS. With no proxy, as on a local network, set it to `none`. Passwords and cookies then travel unencrypted.
- DATA is the folder that it saves in, which has to be on a disk that lasts. After the first start, set DATA_THERE=1, so that it won't start empty if that disk is missing. Back it up with `out/backup --from FOLDER --to NEW_FOLDER`, and never with cp.
- ADMIN_EMAIL and ADMIN_PASSWORD add an admin. Use an address that's yours, since its mail can reset the password. If no admin can sign in, a new address adds another.
- Invitations, codes to join and calls to judge go by mail, so the app needs a relay. SMTP is the mail relay's HOST:PORT, and SMTP_LOGIN is user:password@HOST if it needs a login. MAIL_FROM is the sender's address, and SITE_URL is where a mail's links lead.
