# Notes

## Open questions
- **When is a detail "whole"?** Taken as all of its characters, in either case, and not as part of a longer word. Punctuation ends a word, so for the user `ann`, `-u ann.lee` goes to the agent too. So does `-uann`.
- **Is a line "kept exactly from another passage line" if it's unclear which copy is which?** Taken as no. It's reported as edited, and so it can count as an edit of other lines too.
- **Should a repeated line go to the agent whenever a line near it was changed?** Taken as no, if the nearest line that was drafted once is intact on its other side. So if an agent both swaps two passages and edits every line that tells them apart, a correction can land on the other one's identical line. Asking every time would end that, at the cost of more reviews.
- **Should a line count for every passage line that it's like?** Taken as no, unless it's an exact copy or has a detail beside its word. Counting them all would catch the last miss in README.md's list, at the cost of reviews about lines that only look alike.
- **Who is asked once an agent has been dismissed?** Their reviews stay under their name, and others see them only with `?all=true`. They could go to the admin instead.
- **May anyone join?** Taken as yes. Each account can store 100 MB, all of it in memory, so a few can fill the server, and then no customer can write. Invitations, a smaller quota or keeping messages on disk would help.

## Rules that must always hold
1. I never get a correction for a line that was removed before my reply was sent.
2. If I was sent a faulty line, I get its correction once, or the agent who wrote to me is asked to.
3. A line that my agent edited is corrected only by an agent.
4. My details appear in a correction exactly as they were filled in, and nobody else's do.
5. A message never changes once it's sent.
6. Several corrections to one line that I haven't read appear as one, with the latest wording.
7. Only I and the help desk can see my conversations.
8. If I was sent a faulty command with my own detail beside one of its words, I get the correction or my agent is asked to send it. README.md has the exact rule.
9. I never get an automatic correction for a line that was removed or edited.

## Other rules
- The faulty part is a whole line. Any edit to it sends its correction back to the agent, even if the edit is to other words of it.
- Every change to a passage is a correction. To reword one without telling anybody, save a new passage.
- The agent names a reply's passages, and the details that they filled in.
- A reply from an outdated version of a passage is refused with 409, and so is a correction to one.
- Changing a line's indentation or case is an edit.
- If a line was drafted several times and fewer copies were sent, its correction goes to the agent, since it's unclear which was removed.
- Copies of a line are told apart by the nearest lines above and below that were drafted only once. If a copy was moved from between those, or neither of them was sent unchanged, its correction goes to the agent, who is asked about each copy that it may be.
- A line of the agent's own that resembles a corrected one goes to the agent too, as it may be a copy.
- A detail is used automatically only if it went out in a line that was kept.
- "The same line" is one line of one reply. A customer who was sent it in two replies gets a correction for each.
- Unread corrections that appear as one have the latest one's reason and place in the conversation, so message numbers can skip. One that goes back to the first wording is still shown.
- Fetching a conversation doesn't mark it as read.
- Any agent may settle any review. A later correction to the line replaces an open review, or closes it if the customer's wording is right again.
- Nothing is deleted: there's no route to remove an account, a conversation or a passage.
