# Did That Answer It

This is a question board for a company's annual meeting. An inspector verifies everyone's shares, shareholders ask and back questions, and the company secretary replies. A question's backers then judge the reply, and it counts as answered only if more than half of those judging say so, both by people and by shares. A question whose reply fails goes back to the top of the secretary's list for one more. NOTES.md has the rules.

## An example

Start the server in this folder, which needs Stet and Node 22.15 or later:

    ADMIN_EMAIL=admin@example.com ADMIN_PASSWORD=a-password stet run

It saves in data/, and prints each mail in the terminal. To be someone who has been invited, open the link in their mail, choose a password and sign in. To change to someone else, sign out from the menu at the top right.

1. Open http://127.0.0.1:8080, and sign in as admin@example.com with a-password. Under People, invite Ines at ines@example.com as an inspector, and Sam at sam@example.com as the company secretary.
2. As Ines, click "Set up a meeting". Give it a company and a name, and choose next week for both times. Set "Time to back each question" to None, or else Sam will have to wait a day to reply.
3. Click "Add a shareholder" three times, for Ann at ann@example.com with 100 shares, Bo at bo@example.com with 200, and Fund at fund@example.com with 4400. The register now has "3 shareholders, 4,700 shares".
4. As Ann, ask "Why was the bonus paid?". As Bo and then as Fund, click "Back it". The question is now "Backed by 4,700 shares (100%)".
5. As Sam, click "Reply", and publish "The board approved it."
6. As Ann and then as Bo, click "Judge the reply", and say that it answered the question. As Fund, say that it didn't, and that "The reason." was missing.

Every backer has now judged, so the question's page gives the result:

    By people   2 of 3         66.7%
    By shares   300 of 4,700    6.4%
    It failed by shares. It needed more than half of both.

Sam's list says "1 sent back, 0 waiting for a first reply", and has the question at the top, with Fund's note and a form for the second reply.

At a real meeting, the inspector can import the register from a CSV file, and the secretary can group similar questions and reply to them once. The Report has the results, and a spreadsheet of them.

## What's proved

`stet prove` shows that every change to the saved data keeps these rules, including a kind of change that's added later. Each is also checked at every save.

- **Meetings and registers.** Only an inspector or an admin sets up or changes a meeting. None is deleted, or has its start moved once it has started. Only an inspector who isn't on a register changes it, and only before the start. Nobody's account is renamed while they're on a register.
- **Weights.** Nobody who is off a register has a backing or a verdict at that meeting. A backing weighs what the register says, and so does a verdict while its reply is being judged.
- **Questions.** Only a shareholder on the register asks or backs, in their own name. Nobody asks after questions close, or while they have 200 at that meeting. A question stays at its meeting, with its asker's backing. Only its asker changes or withdraws it, and not while another backs it or once it has a reply.
- **Backing.** Each wording gets just its meeting's time to back, and no first reply comes sooner. Nobody removes another's backing, except by taking them off the register. A question's backers don't change once it has a reply.
- **Replies.** Only the secretary replies, under their own name, and neither the reply nor that name ever changes. A question gets a second reply only if its first has failed, and never a third. Each starts with no verdicts, and with just its meeting's time to judge.
- **Verdicts.** Only a question's backers judge, each for themselves, and never their own reply. No verdict changes once judging is over.
- **Groups.** Only the secretary makes or changes a group, unless an asker leaves it. A question can't join one if it has a reply, is from another meeting or was taken out by its asker, and it leaves if it's reworded or withdrawn. A group's questions all get the same first reply or none does, and the group never changes after that.

It also shows these things:

- **A result follows the counts.** A question is answered just when judging of its latest reply is over, and more than half of those judging said yes, by people and by shares. Silence never passes, and waiting never changes a final result. A question's card is given that status and tally, but listing and drawing the cards are only tested.
- **The headcounts are right.** Each shareholder, backer and verdict counts once, and a verdict only for its own side and reply. Adding up shares, a group's totals and overall satisfaction is only tested.
- **The register gets the shares that the inspector gave.** Reading a file, skipping its lines and finding an address's account are only tested.
- **A removal is all or nothing.** It takes that person's line and backings at the meeting, and nothing else. It's accepted just when NOTES.md allows it, if the holding is still the one that was shown. The words of each refusal are only tested.
- **A backer can't change another's verdict,** or give their own any weight but their backing's, whatever role they've been given since.
- **Grouping changes no question, backing, reply or verdict.** A group's reply is saved on just the questions that the secretary read, and a verdict on its own question alone.
- **Dodged questions return to the top.** The secretary's list has just the questions that are owed a reply. Sorting it or the board loses none, puts those that were sent back first, and follows the reader's order within a status. The order of the other statuses, and gathering a group into one entry, are only tested.
- **What's allowed is accepted,** if it's a reply to a single question, a verdict, or an asker's leaving a group. Whoever may ask, back or reply to a group is given permission, but that those are then saved is only tested, as are the secretary's changes to a group.
- **Only an admin renews the invitation of anyone who isn't a shareholder.** How often a link is mailed, how long it lasts, and that only an admin gives a role or disables someone, are only tested.
- **A percentage is rounded to 0, 50 or 100 only if it's exactly that,** and never across half. Drawing it is only tested.

The compiler checks that only the rules, the indexes and seven functions in src/access.stet can read the shares and notes in a saved holding, backing or verdict. Any of the server's code can still find who backed a question, and who said yes or no.

The proofs stop at these places:

- They take the store's word for its tables and its sums of shares, and the server library's for who is signed in. They're about calls that return, so a crash or a full disk can still refuse a valid request.
- They go by the server's clock. Setting it back can reopen a register or a final result, and setting it ahead cuts a time to back short.
- They're about this release's changes. A new release won't start on rows that don't fit together, but that test leaves out the weights of verdicts.

## What's only checked or tested

Four rules are checked at every save, and aren't proved: only an inspector or an admin sets another's name, a register has at most a quadrillion shares, a group has 2 to 20 questions, and an invitation's renewals are ten minutes apart. The lengths of texts, and that a "no" says what was missing, are checked as each request is read.

Everything else is only tested, including who may see what, the screens, kept drafts, addresses, the spreadsheet, the import and the mail. So are races, lost replies, crashes and restarts. src/model.tests compares totals, deadlines and results with a plain model of the spec, and src/access.tests looks for leaks on every route. The scripts in test/ run the built server on a register of 24,000, and on earlier releases' data.

## Limits

**It isn't a secret ballot.** The totals are exact and live, and the saved data records who gave each backing and verdict.

- Asking a question shows your holding, since at first only your shares back it. Anyone who watches the totals sees the size of each holding that joins or judges, and can name one that they know. The forms for asking and judging warn of this.
- A group's totals show how its questions' backers overlap, which can give away one person's holding, or that an asker backs another question. The secretary can choose groups in order to find that out.
- An inspector knows every holding, and until the meeting starts can change one to see which totals move. A refused removal tells them that its holder backs a question that has a reply.

**Inspectors and admins are trusted.** Either can change a result, one by deciding who is a shareholder, and the other by demoting or disabling anyone, even another admin. An inspector can clear someone's backings unnoticed, by taking them off and entering them again.

**An email address has to be plain ASCII,** to join, to be invited or to go on a register. It has up to 254 characters, and a domain with a dot in it. Before its @ it can have up to 64 letters, digits and any of ``. + - _ ' # $ & * = ^ ` { | } ~``, with no dot first. An older account with any other address can still sign in and reset its password. Chromium respells an accented domain in the sign-in and register forms, so an account that has one can't sign in from there.

These are the other limits:

- An unpublished reply is only in the browser that it was typed in, which erases it once its form hasn't been opened for six months.
- The board and the secretary's list are sent whole. They load 12,000 questions of the largest size, but not 16,000.
- A very long name can widen the board on a phone, or break the header on a tablet.
- A reply's notes share one cell of the spreadsheet, which can pass Excel's 32,767 characters.
- Importing a file again puts back anyone who was taken off, and taking someone off doesn't stop an invitation that's waiting to be sent.
- A password reset waits behind a large import's invitations, and nobody is told of an invitation that the relay refused.
- Each new invitation ends the last, and an admin's also gives the role that's on its form.
- A backer who has been given another role is still mailed a call to judge.

## Working on it

    stet run --watch   # serves it at http://127.0.0.1:8081, and follows your edits
    stet test          # runs the tests; --scripts also starts the built server
    stet prove         # proves the claims
    stet accept        # records the stored types, after they change

Start with share/judging.stet, which decides a reply. AGENTS.md says where the rest is.

The page uses Stet's look, data_table, drafts, uploads, icons, dialog, toasts, tabs, menus and combobox. It leaves these parts:

- It has its own list of lost drafts, since a copy from the one in drafts loses blank lines.
- The board and the secretary's list aren't data_tables, since their cards hold prose, meters and forms in a fixed order.
- A meeting's sections aren't tabs, since each has an address, and the register has no combobox, since its addresses are new.
- It needs no sortable, diff_view, tooltips or shortcuts. A group's questions have no order to choose, a second reply isn't a revision, and the screens explain their few commands in words.

## Putting it online

Stet's pages are experimental, and `stet doc KNOWN.pages` lists their known bugs. Run `stet release --verify --target x86_64-linux-gnu` and then `stet deploy docker`, which adds a Dockerfile and out/backup. Ship everything in out/, with these settings. `stet doc DEPLOY BACKUPS` has the rest.

- HOST=0.0.0.0 serves other machines, and PORT is 8080 by default. HOSTS lists the names that people call it by, separated by commas. The server refuses any other, apart from an address or a local name.
- STET_BEHIND_PROXY=https says that a proxy handles TLS. With no proxy, set it to `none`, and passwords and cookies then travel unencrypted.
- DATA is the folder that it saves in, on a disk that lasts. After the first start, set DATA_THERE=1, so that it won't start empty if that disk is missing. Back it up with `out/backup --from FOLDER --to NEW_FOLDER`, and never with cp. Do that before an upgrade, since an older release won't start on a newer one's fields.
- ADMIN_EMAIL and ADMIN_PASSWORD add an admin. Use an address that's yours, since its mail can reset the password. If no admin can sign in, a new address adds another.
- SMTP is the mail relay's HOST:PORT, and SMTP_LOGIN is user:password@HOST if it needs a login. MAIL_FROM is the sender's address, and SITE_URL is where a mail's links lead. Nobody can join or be invited without them.
