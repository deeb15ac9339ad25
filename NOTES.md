# Notes

## Rules that must always hold

Each account has one role.

| Who | May see | May do |
|-|-|-|
| A shareholder | The meetings whose register they're on, with their questions, replies and totals, and their own shares and verdicts | Ask, back and judge, and take their own question out of a group |
| The company secretary | Every meeting, with its questions, replies and totals | Reply, and group questions |
| An inspector | The same, and the registers | Set up meetings, and keep their registers |
| An admin | What the secretary sees, and the accounts | Set up meetings, invite people, give roles and disable accounts |
| Someone who has joined, but is on no register | Nothing but their own account | Wait for the inspector |

1. Only an inspector enters, corrects or removes someone's shares, and only before the meeting starts. Nobody changes a register that they are on. Once a meeting has started, its start can't be moved and nobody on its register is renamed there. No meeting is deleted.
2. Only a shareholder on a meeting's register asks, backs or judges there, and only in their own name. The secretary, inspectors and admins never do.
3. Nobody's question is reworded or withdrawn by anyone else, or while someone else backs it, or once the company has replied. Whoever asks a question backs it, and can't stop.
4. No question gets its first reply before its time to back has passed, whatever is changed in the meeting afterward. Backing stays open until that reply comes, and a question's backers don't change after it.
5. Only the company secretary replies, and a published reply is never changed or removed, and nor is the name on it. Its backers get the meeting's whole time to judge it, unless they all finish sooner.
6. Only those who backed a question before its first reply may judge, each once for each reply, and only while that reply is being judged. Nobody judges a reply that they wrote.
7. A backing or a verdict weighs just what the inspector verified. A result that's final never changes, so long as the server's clock, which is trusted, isn't set back.
8. A question counts as answered only when more than half of those judging say so, both by headcount and by shares. Exactly half isn't enough.
9. A question whose first reply fails either test goes back to the top of the secretary's list, for one more reply. No other question gets a second reply, and none gets a third.
10. Each reply is judged afresh. No verdict on the first counts for the second.
11. Whoever says that a reply didn't answer the question says what was missing.
12. Nobody but an inspector is shown who holds how many shares, and nobody at all is shown who backed a question or gave a verdict, apart from the asker's name. Totals are shown exactly, so they can give those away, and a new question's always gives away its asker's holding (README.md).
13. Only the secretary makes or changes a group, apart from an asker whose own question leaves it. A group has 2 to 20 questions of one meeting, and a question is in one group at most. No question joins one once either has a reply, and a group that has its reply never changes.
14. Grouping never changes a question's words, its backers, who may judge it or how its result is counted. No verdict on one question counts for another.
15. A group's reply is published on all of its questions or on none, and on none before its time to back has passed.
16. A question that its asker has taken out of a group is never in one again.
17. Nobody who is off a meeting's register counts in any of its totals.
18. Taking someone off a register takes all of their backings at that meeting, or changes nothing. It never touches anyone else's, or theirs at another meeting.
19. The secretary is warned before publishing a reply whose question has changed since it was begun.
20. Only an admin renews the invitation of anyone who isn't a shareholder.
21. A reply that's being written stays within the secretary's reach on that device, just as it was typed, until it's published or discarded, or its form hasn't been opened for six months.

## Other rules that a user would notice

- Each meeting has its own register. A shareholder is known by their email address, and is shown under the name that the inspector entered for that meeting. Their account takes the name from their first register, and keeps it while they're on any. A reply is shown under the name that its author's account had when it was published. One from before those names were saved keeps the name that it showed at the upgrade.
- A holding is a whole number from 1 to a trillion, and a register has up to a quadrillion shares in all. Correcting a holding moves its backings, and its verdicts on replies that are still being judged.
- An inspector who is on a meeting's register is told that another inspector must change it. They can still read it, send its invitations again and keep other registers, and their earlier backings and verdicts still count.
- Someone who has asked a question that's still on the board, or who backs one that has a reply, can't be taken off the register, and the inspector is told which of those it is. An admin can't withdraw the invitation of anyone who is on a register.
- Anyone else can be taken off, and the confirmation says that any backings go too, in the same words for everyone. They lose sight of that meeting, and get no mail about it. If they're entered again, they start with no backings. A question that's left with only its asker can be reworded or withdrawn again.
- Joining and an admin's invitation refuse any address that a register would (README.md), before anything is mailed. An older account with such an address can still sign in, reset its password or use a link that it has, but can't be verified or invited again.
- An invitation lasts a week. "Get a new link" mails a fresh one, which ends the last, to any shareholder who is on a register, hasn't accepted and isn't disabled, even after the meeting has started. It does so at most once in ten minutes, not counting what an inspector or an admin sends, and shows the same words for every address. It renews no other invitation, even that of someone on a register who has been given another role. An invited person who tries to join is pointed to that form.
- An inspector's "Send the invitation again" is refused for anyone who isn't a shareholder, whether or not their invitation has expired, and says that an admin has to invite them. Nothing is mailed, and their link stays as it was.
- An import is all or nothing, and takes a UTF-8 CSV file of up to 1 MB and some 55,000 lines. It skips someone who is already entered with the same shares, whatever name it has for them, and refuses different shares or an address that comes twice. Shares may have commas between thousands only in a file that's separated by commas, since elsewhere that may be a decimal mark.
- A meeting's times can only be set to the future.
- A shareholder may have up to 200 questions at one meeting. Withdrawing one makes room for another. Only its asker can withdraw a question, so nobody can remove an abusive one.
- No question is asked or reworded after the meeting's questions close. Backing, replying and judging have no such deadline.
- A question that's being written is kept on the device, for that account, until it's saved, canceled or discarded. It outlasts a sign-out.
- Anyone but a question's asker may take their backing away until the reply.
- The time to back is none, 1 hour, 1 day or 3 days, and is set and changed along with the time to judge. The form for a new meeting starts at 1 day. A meeting that was saved without one has none.
- A first reply is refused until that long after the question was posted or last reworded, and accepted from that moment on. An asker may go on putting the reply off by rewording, for as long as they may reword. Saving the same words again isn't a rewording. Changing the setting affects only questions that are posted or reworded afterward, so a rewording under a lower setting can end a wait sooner. A second reply never waits.
- While a question waits, the board, its page and the secretary's list say when a reply may first come, and it keeps its usual place in each list. The secretary can write meanwhile, and publishing becomes available without a reload.
- A reply that's being written is kept on the device as a question is, until it's published or discarded. The secretary's list and the question's page have the same draft.
- Its form and its confirmation warn if the question's words or background, or a group's questions or their words, aren't those that it was begun for. It can still be published. A new heading or a change in backing gives no warning, and nor does a change that was undone while the form wasn't open.
- The warning stays until the reply is published or discarded, even if its field is emptied or the old words come back, and covers any other reply to that question that's begun in another tab meanwhile. A reply from before the release that added the warning counts as begun when it's next edited.
- A kept reply that has lost its form is on its own meeting's list, and no other's, to copy or discard, wherever it was begun. It's at the bottom, unless a dissolved group's text is at the top (below).
- Any kept text that has lost its form, a question's too, is shown and copied with its lines and spacing as they were typed, and wraps to fit the screen.
- The time to judge is 1 hour, 1 day, 3 days or 1 week. Changing it affects only later replies.
- Judging ends at its deadline, or when every backer has judged. A reply that nobody judges fails.
- A backer may change their verdict until judging ends. The tally and what was missing are shown as they come in, to everyone who can see the meeting. A screen shows identical notes on one question's reply once, with their count. The spreadsheet has every note.
- An asker's holding and the live totals are shown, and the forms for asking and judging warn of what those give away.
- Admins are trusted to disable people and change roles at any time, even while a reply is being judged. The remaining backers then decide, and the report doesn't say so.
- The board lists questions that were sent back, then those waiting, being judged, not answered and answered. Within each, the most backers come first, unless the reader chooses shares or newest.
- Overall satisfaction adds up the verdicts on every reply whose judging is over, first and second alike. It isn't a test, so it has no tick or cross.
- A question says that it was asked "just now" for its first minute.
- A question has up to 300 characters, its background 2,000, a reply 5,000, and a note of what was missing 1,000.

### Groups

- A group has a heading of 1 to 100 characters, which is shown as the company's. Until its reply, the secretary can add questions, take them out, change the heading or dissolve it, even after questions close. A group that's left with one question dissolves.
- Until then, an asker can take their own question out, for good, even if it's reworded later. A question that's reworded or withdrawn leaves its group too, and a reworded one can be grouped again.
- The board and the secretary's list show a waiting group as one entry, with its totals and every question in full, oldest first. The totals count each shareholder and their shares once. It ranks among the waiting questions by those totals, or for "Newest" by its newest question.
- A search or a filter that finds one question of a waiting group shows the whole group. A search looks at the heading too. The counts beside the filters and statuses are of questions.
- The secretary writes a group's reply on their list. If the group dissolves, its draft is shown at the top of that list, with words that say that its group is gone, to copy or discard. Any other reply that has lost its form is then shown with it. That includes a group's from before the release that moved them up, which is otherwise at the bottom too. A grouped question takes no first reply by itself, and any draft for it is kept.
- A group's reply is refused until every question's time to back has passed, and that's the time that the lists and its questions' pages give. It's also refused, with its text kept, if the questions or their words aren't the ones that the secretary was shown.
- It becomes each question's first reply, with the same deadline. From then on each is listed by itself, labeled with the heading, and is judged and reported as if the reply were its own. One that fails is sent back alone, and its second reply is its own.
- A grouped question's page gives the heading, and links to the others.
- A backer gets one mail for a group's reply, which lists its questions that they backed, and leads to one screen where they judge each, with each form right under its question.
- The spreadsheet's last column, "Group", has the heading on each row of a grouped question, whether or not the group has its reply.
