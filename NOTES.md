# Notes

## Rules that must always hold

Each account has one role.

| Who | May see | May do |
|-|-|-|
| A shareholder | The meetings whose register they're on, with their questions, replies and totals, and their own shares and verdicts | Ask, back and judge, and take their own question out of a group |
| The company secretary | Every meeting, with its questions, replies and totals | Reply, and group questions |
| An inspector | The same, and the registers | Set up meetings, and keep their registers |
| An admin | What the secretary sees, and the accounts | Set up meetings, invite people, give roles and disable accounts |
| Someone who has joined, but is on no register | Nothing but their own account | Wait for the inspector |

1. Only an inspector enters, corrects or removes someone's shares, and only before the meeting starts. Nobody changes a register that they are on. Once a meeting has started, its start can't be moved and nobody on its register is renamed there. No meeting is deleted.
2. Only a shareholder on a meeting's register asks, backs or judges there, in their own name, and nobody who is off it counts in any total. Taking someone off takes all of their backings at that meeting and no others, or changes nothing.
3. Nobody's question is reworded or withdrawn by anyone else, or while someone else backs it, or once the company has replied. Whoever asks a question backs it, and can't stop.
4. No question gets its first reply before its time to back has passed, whatever is changed in the meeting afterward. Backing stays open until that reply comes, and a question's backers don't change after it.
5. Only the company secretary replies, and a published reply is never changed or removed, and nor is the name on it. Its backers get the meeting's whole time to judge it, unless they all finish sooner.
6. Only a question's backers judge, each once for each reply, and only while that reply is being judged. Nobody judges a reply that they wrote, and whoever says no says what was missing.
7. A backing or a verdict weighs just what the inspector verified. A result that's final never changes, so long as the server's clock isn't set back.
8. A question counts as answered only when more than half of those judging say so, both by headcount and by shares. Exactly half isn't enough.
9. A question whose first reply fails goes back to the top of the secretary's list for one more, on which no earlier verdict counts. No other question gets a second reply, and none gets a third.
10. Nobody but an inspector is shown who holds how many shares, and nobody at all is shown who backed a question or gave a verdict, apart from the asker's name. The exact totals can give those away (README.md).
11. Only the secretary makes or changes a group, apart from an asker whose own question leaves it. A group has 2 to 20 questions of one meeting, and a question is in one at most. None joins once it or the group has a reply, or once its asker has taken it out of one.
12. A group's reply is published on all of its questions or on none, and the group never changes after that. Grouping never changes a question's words, its backers, who may judge it or how its result is counted, and no verdict on one question counts for another.
13. A reply that's being written stays within the secretary's reach on that device, just as it was typed, until it's published or discarded, or its form hasn't been opened for six months. They're warned before publishing it if its question has changed since it was begun.
14. Only an admin renews the invitation of anyone who isn't a shareholder.

## Other rules that a user would notice

### Accounts and invitations

- A shareholder is known by their email address, and is shown under the name on that meeting's register. Their account takes the name from their first register, and keeps it while they're on any.
- Entering someone on a register mails them an invitation, unless they've already joined. An invitation lasts a week, and an invited person who tries to join is pointed to "Get a new link".
- That form mails a fresh invitation to a shareholder who is on a register, hasn't accepted and isn't disabled, even after the meeting has started, and renews no other. It does so at most once in ten minutes, not counting what an inspector or an admin sends, and shows the same words for every address.
- An inspector can send an invitation again until it's accepted. For anyone who isn't a shareholder, they're told instead that an admin has to invite them. An admin can't withdraw the invitation of anyone who is on a register.
- An address that README.md rules out is refused before anything is mailed. An older account that has one can use a link that it was already sent.
- An admin may disable someone or change their role even while a reply is being judged. The remaining backers then decide, and the report doesn't say so.

### Meetings and registers

- A meeting's times can only be set to the future. The time to judge is 1 hour, 1 day, 3 days or 1 week. The time to back is none, 1 hour, 1 day or 3 days, and a new meeting's form starts at 1 day. Changing either affects only later replies, or questions that are posted or reworded later.
- A holding is a whole number from 1 to a trillion. Correcting one moves its backings, and its verdicts on replies that are still being judged.
- An inspector who is on a register is told that another must change it. They can read it and send its invitations again, and their earlier backings and verdicts count.
- Someone who has a question on the board, or backs one that has a reply, can't be taken off the register, and the inspector is told which it is. For anyone else, the confirmation says in the same words that any backings go too. They lose sight of that meeting, get no mail about it, and have no backings if they're entered again.
- An import is all or nothing, and takes a UTF-8 CSV file of up to 1 MB and some 55,000 lines. It skips someone who is already entered with the same shares, whatever name it has for them, and refuses different shares or an address that comes twice. Shares may have commas between thousands only in a file that's separated by commas, since elsewhere that may be a decimal mark.

### Questions, replies and verdicts

- A question has up to 300 characters, its background 2,000, a reply 5,000, and a note of what was missing 1,000.
- Withdrawing a question makes room for another among a shareholder's 200. Nobody else can remove one, even if it's abusive.
- No question is asked or reworded after the meeting's questions close, while backing, replying and judging go on. Anyone but its asker may take their backing away until the reply.
- The time to back runs from when a question was posted or last reworded, so an asker can go on putting the reply off. Saving the same words again isn't a rewording. A second reply never waits.
- While a question waits, the board, its page and the secretary's list say when a reply may first come. The secretary can write meanwhile, and publishing becomes available without a reload.
- A reply is shown under the name that its author's account had when it was published, and each backer is mailed a call to judge it.
- A backer may change their verdict until judging ends. The tally and what was missing are shown as they come in, to everyone who can see the meeting. A screen shows identical notes on one question's reply once, with their count, and the spreadsheet has every note.
- The board lists questions that were sent back, then those waiting, being judged, not answered and answered. Within each, the most backers come first, unless the reader chooses shares or newest. A tie by backers or by shares goes by the other, and then to the oldest.
- A search finds the questions that have all of its words, in their text, background, asker's name or group's heading. The board shows two lines of a question's background, unless it's in a waiting group. A question says that it was asked "just now" for its first minute.
- Overall satisfaction adds up the verdicts on every reply whose judging is over, first and second alike. It isn't a test, so it has no tick or cross.

### Groups

- A group has a heading of 1 to 100 characters, which is shown as the company's. Until its reply, the secretary can add questions, take them out, change the heading or dissolve it, even after questions close. A group that's left with one question dissolves.
- A question that leaves its group by being reworded can be grouped again, unless its asker has taken it out of one.
- The board and the secretary's list show a waiting group as one entry, with every question in full, oldest first. Its totals count each shareholder once, and it ranks by those, or for "Newest" by its newest question. A search or a filter that finds one of its questions shows them all. The counts beside the filters and statuses are of questions.
- The secretary writes a group's reply on their list, and a grouped question takes no first reply by itself. The reply waits for the last of its questions' times to back, which is the time that the screens give. It's refused, with its text kept, if the questions or their words aren't the ones that the secretary was shown.
- It becomes each question's first reply, with the same deadline. Each is then listed by itself, labeled with the heading, and one that fails is sent back alone.
- A grouped question's page gives the heading and links to the others, and the spreadsheet's last column, "Group", has the heading, whether or not there's a reply.
- A backer gets one mail for a group's reply, which lists the questions that they backed. It leads to one screen, with a form right under each.

### Kept drafts

- A question or a reply that's being written is kept on the device for that account, even through a sign-out, until it's sent, canceled or discarded. The secretary's list and a question's page have the same draft, which outlasts any group that the question is put in.
- A reply's form and its confirmation warn if the question's words or background, or a group's questions or their words, aren't those that it was begun for. It can still be published. A change that was undone while the form wasn't open gives no warning.
- The warning stays until the reply is published or discarded, even if its field is emptied or the old words come back. It covers any other reply to that question that's begun in another tab meanwhile.
- A text that has lost its form is shown to copy or discard, with its lines and spacing as they were typed, and wraps to fit the screen. A reply is at the bottom of its own meeting's list, and no other's, wherever it was begun. If a dissolved group's text is among them, they're all at the top, with words that say that its group is gone.

### What earlier releases saved

- A meeting that was saved without a time to back has none, and a reply that was saved without a name keeps the one that it showed at the upgrade.
- A draft from before there were warnings counts as begun when it's next edited. A group's draft from before they went to the top doesn't move the others there.
