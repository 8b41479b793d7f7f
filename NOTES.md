# Notes

## Open questions
- **Is "the faulty part" a line or a word?** Taken as a line. Any edit to a faulty line sends its correction back to the agent, even if the edit is to other words of it.
- **Can a passage change without a correction?** Taken as no. To reword one without telling anybody, save a new passage.
- **Who says which passage a reply came from?** The agent does, along with the details that they filled in. Text from a passage that the reply doesn't name isn't tracked.

## Rules that must always hold
1. I never get a correction for a line that was removed before my reply was sent.
2. If I was sent a faulty line, I get its correction once, or the agent who wrote to me is asked to.
3. A line that my agent edited is corrected only by an agent.
4. My details appear in a correction exactly as they were filled in, and nobody else's do.
5. A message never changes once it's sent.
6. Several corrections to one line that I haven't read appear as one, with the latest wording.
7. Only I and the help desk can see my conversations.

## Other rules
- A reply from an outdated version of a passage is refused with 409, and so is a correction to one.
- Changing a line's indentation or case is an edit.
- If a line was drafted several times and fewer copies were sent, its correction goes to the agent, since it's unclear which was removed.
- A line of the agent's own that resembles a corrected one goes to the agent too, as it may be a copy.
- A detail is used automatically only if it went out in a line that was kept.
- "The same line" is one line of one reply. A customer who was sent it in two replies gets a correction for each.
- Unread corrections that appear as one have the latest one's reason and place in the conversation, so message numbers can skip. One that goes back to the first wording is still shown.
- Fetching a conversation doesn't mark it as read.
- Any agent may settle any review. A later correction to the line replaces an open review, or closes it if the customer's wording is right again.
- Nothing is deleted: there's no route to remove an account, a conversation or a passage.
