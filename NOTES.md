# Notes

## Open questions
- **What if the line that tells copies apart was itself sent twice?** Taken as sent unchanged, so a repeated line is still kept if one of the two is where it belongs.
- **What if the lines that tell two passages apart are repeated too,** as when each passage is named twice? Taken as the rule reads, so only lines that were drafted once count. If the agent then swaps those passages and rewords every heading, a correction can still land on the other's identical line.
- **Should a customer's idempotency keys count toward their limit?** Taken as no, since only subjects and texts do. The server library keeps up to 100,000 keys for each account for a day, which is 30 to 50 MB of memory. `JOIN_CODE` keeps strangers from doing that, and `max_idempotency_keys_per_caller` could lower it.

## Rules that must always hold
1. I never get a correction for a line that was removed before my reply was sent.
2. If I was sent a faulty line, I get its correction once, or the agent who wrote to me is asked to.
3. A line that my agent edited is corrected only by an agent.
4. My details appear in a correction exactly as they were filled in, and nobody else's do.
5. A message never changes once it's sent.
6. Several corrections to one line that I haven't read appear as one, with the latest wording.
7. Only I and the help desk can see my conversations.
8. If I was sent a faulty command with my own detail beside one of its words, I get the correction or my agent is asked to send it. README.md has the exact rule.
9. I never get an automatic correction for a line that was removed or edited.
10. If a line near a repeated one was changed or removed, only an agent corrects that repeated line. README.md has the exact rule.
11. Every open review is in the own list of the admin or of a current agent.
12. However much I've written, I still get my corrections.

## Other rules
- The faulty part is a whole line. Any edit to it sends its correction back to the agent, even if the edit is to other words of it.
- Every change to a passage is a correction. To reword one without telling anybody, save a new passage.
- The agent names a reply's passages, and the details that they filled in.
- A reply from an outdated version of a passage is refused with 409, and so is a correction to one.
- Changing a line's indentation or case is an edit.
- If a line was drafted several times and fewer copies were sent, its correction goes to the agent, since it's unclear which was removed.
- Copies of a line pair up in order. A copy goes to the agent if neither of the lines next to it is as drafted, or if the lines between it and the nearest ones that were drafted once were reordered.
- A copy that can't be told apart isn't kept, so it can count as an edit of other lines too.
- A detail is "whole" in either case, and ends at punctuation. So for the user `ann`, `-u ann.lee` goes to the agent too, and so does `-uann`.
- A line of the agent's own that resembles a corrected one goes to the agent too, as it may be a copy.
- A detail is used automatically only if it went out in a line that was kept.
- "The same line" is one line of one reply. A customer who was sent it in two replies gets a correction for each.
- Unread corrections that appear as one have the latest one's reason and place in the conversation, so message numbers can skip. One that goes back to the first wording is still shown.
- Fetching a conversation doesn't mark it as read.
- Any agent may settle any review. A later correction to the line replaces an open review, or closes it if the customer's wording is right again.
- A list of reviews is grouped by who wrote the reply, and has each one's oldest first. If a second admin is added, both get the reviews of those who were dismissed.
- The join code is checked before the name and password, so a stranger gets 403 and can't use joining to learn which names are taken.
- Nothing is deleted: there's no route to remove an account, a conversation or a passage.
