# Notes

## Open questions
- **What if the faulty sentence is one that was reworded?** A customer from before has it in its old words, so step 3 of an edited line's correction would tell nobody, which breaks rule 2. Taken as rule 2 wins: the line goes to the agent if the faulty part has a sentence that a rewording put in, and the customer has one that a rewording took out of that line. Which became which isn't guessed.
- **What if a line had the faulty sentence twice, and one was reworded?** Step 4 would correct whichever the customer has, though the faulty one may have been removed, which breaks rule 9. Taken as rule 9 wins, so the line goes to the agent.
- **Should a rewording be refused if it moves a sentence to another line?** Taken as no, since the ticket lists what's refused. If the sentence is then corrected, the agent is asked only where both lines were sent, and it either moved word for word or left its old line with fewer sentences. README.md says to move a sentence with a correction.
- **Does "as since corrected" include rewordings?** Taken as no, since nobody was sent one, and a line that wasn't reworded is corrected as before. They do count if the faulty part has a sentence that a rewording put in, since the agent may then have mended the other line by hand, and rule 9 applies.

## Rules that must always hold
1. I never get a correction for a line that was removed before my reply was sent.
2. If I was sent a faulty sentence, I get its correction once, or the agent who wrote to me is asked to.
3. An automatic correction to an edited line, or to one that was reworded since I got it, replaces only whole sentences that I have word for word. Every other character stays as I had it.
4. My details appear in a correction exactly as they were filled in, and nobody else's do.
5. A message never changes once it's sent.
6. Several corrections to one line that I haven't read appear as one, with the latest wording.
7. Only I and the help desk can see my conversations.
8. If I was sent a faulty command with my own detail beside one of its words, I get the correction or my agent is asked to send it. README.md has the exact rule.
9. I never get an automatic correction for a sentence that was removed before sending, or that my agent changed.
10. If a line near a repeated one was changed or removed, only an agent corrects that repeated line. README.md has the exact rule.
11. Every open review is in the own list of the admin or of a current agent.
12. However much I've written, I still get my corrections.
13. A rewording never sends me a message, or gives my agent a review.

## Other rules
- Only a space or a tab counts as a space in a sentence or a word. Capitals, letters and digits are those of any script.
- Occurrences that overlap count as two. For `merged`, one that a letter or digit touches doesn't count at all.
- A review from the same correction isn't an earlier one, but one from another passage's correction that reached the line first is.
- What was drafted for a reply from before sentences were corrected is told from when it and its passages' versions were saved. It can't be told if one was saved in the same millisecond as the reply, or if the stored data shows that the clock was set back.
- A sentence is no longer one that "my agent changed" once the passage has caught up with it, so a later correction to it can be automatic.
- "As since corrected" means every wording that a correction has given another line since the reply, including what the same correction gives it.
- A rewording gets `not_one_line` only if a correction wouldn't have been refused. One line break at the end of its text is ignored, as in a correction.
- A reworded line counts as edited in earlier replies for good, even if it's reworded back, or only a blank was changed. Its details still count as having gone out in a kept line.
- If a correction split a line, rewording any of its parts makes that whole line of the reply count as edited.
- The agent names a reply's passages, and the details that they filled in.
- A reply from an outdated version of a passage is refused with 409, and so is a correction or a rewording of one.
- Changing a line's indentation or case is an edit.
- If a line was drafted several times and fewer copies were sent, its correction goes to the agent, since it's unclear which was removed.
- Copies of a line pair up in order. A copy goes to the agent if neither of the lines next to it is as drafted, or if the lines between it and the nearest ones that were drafted once were reordered.
- A once-drafted line that was sent twice counts as sent unchanged, so a repeated line is still kept if one of the two is where it belongs.
- A copy that can't be told apart isn't kept, so it can count as an edit of other lines too.
- A detail is "whole" in either case, and ends at punctuation. So for the user `ann`, `-u ann.lee` goes to the agent too, and so does `-uann`.
- A line of the agent's own that resembles a corrected one goes to the agent too, as it may be a copy.
- A detail is used automatically only if it went out in a line that was kept, or if the line was edited and the faulty part has that blank, filled in. The same text from another blank, or in the passage's own words, doesn't count.
- "The same line" is one line of one reply. A customer who was sent it in two replies gets a correction for each.
- Unread corrections that appear as one have the latest one's reason and place in the conversation, so message numbers can skip. One that goes back to the first wording is still shown.
- Fetching a conversation doesn't mark it as read.
- Any agent may settle any review. A later correction to the line replaces an open review, or closes it if the customer's wording is right again.
- A list of reviews is grouped by who wrote the reply, and has each one's oldest first. If a second admin is added, both get the reviews of those who were dismissed.
- The join code is checked before the name and password, so a stranger gets 403 and can't use joining to learn which names are taken.
- A customer's idempotency keys don't count toward their limit. The server library keeps up to 100,000 for each account for a day.
- Nothing is deleted: there's no route to remove an account, a conversation or a passage.
