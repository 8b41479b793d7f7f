# Notes

## Rules that must always hold
1. I never get an automatic correction for a line or a sentence that was removed before my reply was sent, or for a sentence that my agent changed. My agent is asked about a removed line only if I have one of its faulty sentences word for word.
2. If I was sent a faulty sentence, or a faulty command with my own detail beside one of its words, I get its correction once, or the agent who wrote to me is asked to send it. That holds however much I've written. If a line of my reply has the sentence word for word, that very line is corrected or shown to my agent, unless it's already right, or was kept from another passage line that still says it.
3. An automatic correction to an edited line, or to one that was reworded since I got it, replaces only whole sentences that I have word for word, and every other character stays as I had it. No automatic correction runs two of my sentences together.
4. My details appear in a correction exactly as they were filled in, and nobody else's do.
5. A message never changes once it's sent.
6. Several corrections to one line that I haven't read appear as one, with the latest wording.
7. Only I and the help desk can see my conversations.
8. If a line near a repeated one was changed or removed, only an agent corrects that repeated line.
9. Every open review is in the own list of the admin or of a current agent.
10. A rewording never sends me a message, or gives my agent a review.

## Other rules
- Only a space or a tab counts as a space in a sentence or a word. Capitals, letters and digits are those of any script.
- Occurrences that overlap count as two. For `merged`, one that a letter or digit touches doesn't count at all.
- A review from the same correction isn't an earlier one, but one from another passage's correction that reached the line first is.
- What was drafted for a reply from before sentences were corrected is told from when it and its passages' versions were saved. It can't be told if one was saved in the same millisecond as the reply, or if the stored data shows that the clock was set back.
- A sentence is no longer one that "my agent changed" once the passage has caught up with it, so a later correction to it can be automatic.
- "As since corrected" means every wording that a correction has given another line since the reply, including what the same correction gives it. Rewordings count only if the faulty part has a sentence that a rewording put in.
- Strays are looked for in the wording that the customer had before the correction reached their reply, so what it sends them isn't one. They aren't looked for in a reply that an older release had begun to correct.
- A line with a stray is reviewed even if it already has the whole new wording, as `module load gcc/13` has the faulty `module load gcc`.
- A kept line is let off a stray only if its own passage line has the sentence with no letter or digit touching it. For another passage, that's its version when the correction was saved, or a later one that has already reached the reply.
- If a reply names a passage twice, a faulty sentence that's the same in both gives a line one review, and none more if the line counts for the corrected one in either.
- A kept line in which a stray was found stays `other_wording` in later reviews. If the corrected line is a part of one that was split, it counts for just that part.
- A rewording gets `not_one_line` only if a correction wouldn't have been refused. One line break at the end of its text is ignored, as in a correction.
- A reworded line counts as edited in earlier replies for good, even if it's reworded back, or only a blank was changed. Its details still count as having gone out in a kept line.
- If a correction split a line, rewording any of its parts makes that whole line of the reply count as edited.
- A reply from an outdated version of a passage is refused with 409, and so is a correction or a rewording of one.
- Changing a line's indentation or case is an edit.
- If a line was drafted several times and fewer copies were sent, its correction goes to the agent, since it's unclear which was removed.
- Copies of a line pair up in order. A copy goes to the agent if neither of the lines next to it is as drafted, or if the lines between it and the nearest ones that were drafted once were reordered.
- A once-drafted line that was sent twice counts as sent unchanged, so a repeated line is still kept if one of the two is where it belongs.
- A copy that can't be told apart isn't kept, so it can count as an edit of other lines too.
- A detail is "whole" in either case, and ends at punctuation. So for the user `ann`, `-u ann.lee` goes to the agent too, and so does `-uann`.
- A line of the agent's own that resembles a corrected one goes to the agent too, as it may be a copy.
- A detail is used automatically only if it went out in a line that was kept, or if the line was edited and the faulty part has that blank, filled in. The same text from another blank, or in the passage's own words, doesn't count.
- "The same line" is one line of one reply. A customer who was sent it in two replies gets a correction for each.
- Unread corrections that appear as one have the latest one's reason and place in the conversation, so message numbers can skip. One that goes back to the first wording is still shown.
- Fetching a conversation doesn't mark it as read.
- Any agent may settle any review. A later correction to the line replaces an open review, or closes it if the customer's wording is right again.
- A list of reviews is grouped by who wrote the reply, and has each one's oldest first. If a second admin is added, both get the reviews of those who were dismissed.
- The join code is checked before the name and password, so a stranger gets 403 and can't use joining to learn which names are taken.
- A customer's idempotency keys don't count toward their limit. The server library keeps up to 100,000 for each account for a day.
- Nothing is deleted: there's no route to remove an account, a conversation or a passage.
