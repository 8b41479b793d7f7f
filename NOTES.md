# Notes

## Rules that must always hold
1. I never get an automatic correction for a line or a sentence that was removed before my reply was sent, or for a sentence that my agent changed. My agent is asked about a removed line only if I have one of its faulty sentences word for word.
2. If I was sent a faulty sentence, or a faulty command with my own detail beside one of its words, I get its correction once, or the agent who wrote to me is asked to send it. That holds however much I've written. If a line of my reply has the sentence word for word, that very line is corrected or shown to my agent, unless it's already right, or was kept from another passage line that still says it.
3. An automatic correction to an edited line, or to one that was reworded since I got it, replaces only whole sentences that I have word for word, and every other character stays as I had it. No automatic correction runs two of my sentences together.
4. My details appear in a correction exactly as they were filled in, and nobody else's do.
5. A message never changes once it's sent.
6. Several corrections to one line that I haven't read appear as one, with the latest wording.
7. Only I and the help desk can see my conversations.
8. If a line near a repeated one was changed or removed, only an agent corrects that repeated line.
9. Every open review is in the own list of the admin or of a current agent.
10. A rewording never sends me a message, or gives my agent a review.

## Other rules

### Kept, edited or removed
- A reply is aligned once, when it's sent. After that, a line only comes to count for another if it has a stray.
- A passage's line is kept if the reply has it exactly as it was filled in, so changing its indentation or case is an edit. That line of the reply counts as no other. Any other may be an edit of several, and gets a review for each that's corrected.
- A line that was drafted more than once is kept only if its copies can be told apart. Copies pair up in order, and one goes to the agent, and can count as an edit of other lines too, unless all of these hold:
  - As many copies were sent as were drafted, and one of the lines next to it is as drafted.
  - The nearest nonblank lines above and below it that were drafted only once, across all of the reply's passages, were sent unchanged and are on the same sides of it. One that was sent twice counts if either is where it belongs.
  - The lines between it and those weren't reordered.
- A line of the reply that wasn't kept is an edit of a passage's line in any of these cases, even if the agent wrote it themselves. A passage's line that's neither kept nor edited was removed.
  - It's an exact copy that can't be told apart. The agent is asked about each copy that it may be.
  - It has one of the line's filled-in details, whole, next to the same word of the passage's own, on the same side. Case doesn't matter, nor do spaces and punctuation between the two, and a detail ends at punctuation. So for `scancel -u {{user}} --full`, each of `-u ann`, `ann --full`, `-u ann.lee` and `-uann` is enough, but `Hi ann` and `-u annabel` aren't.
  - Leaving out details, it has half of the line's words, is mostly made of them, or has three in a row. Spaces, punctuation and case don't matter, and in a script without spaces each character is a word. If it's like several lines, it may count for only the one that it shares the most words with.

### Correcting an edited line
- A sentence ends at a line's end, or at a `.`, `!` or `?` that has a non-space before it, and spaces and a capital letter after it. Spaces around it aren't part of it. Only a space or a tab counts as a space, and capitals, letters and digits are those of any script.
- The corrected line's old and new wording are filled in, and the sentences that they share at their start and then at their end are set aside. What's left of the old is the faulty part, and of the new its replacement. The first of these steps then applies. "Contains" means exactly, even inside other text, and occurrences that overlap count as two.
  1. The customer has the whole new wording, and is `already_right`.
  2. It goes to the agent if the faulty part is empty, if it can't be told what was drafted for the reply, or if an earlier correction gave that line of the reply a review, even one since closed. Another passage's correction that reached the line first is an earlier one, but the same correction isn't.
  3. Nothing happens, and the line isn't among the recipients, if it was sent with only whole sentences that were drafted for the reply, and the customer's wording contains no sentence of the faulty part.
  4. The customer gets their whole wording with just the faulty part replaced, if all of these hold:
     - Their wording has the faulty part as whole sentences, and the replacement would be whole sentences there too. So it needs its full stop if their wording goes on, and its capital if a sentence comes before it.
     - That wording and the old each contain it just once. No other line of the reply as sent contains it. Nor does another line drafted for the reply, then or in any wording that a correction has given it since, including this one.
     - The old and new wording are one line each, equally indented, and the replacement isn't empty.
     - Each detail in the replacement went out in a kept line, or the faulty part has that blank, filled in. If only this fails, the agent is asked with `needs_detail`.
  5. Otherwise it goes to the agent as `edited`.
- A kept line's automatic correction uses only details that went out in a kept line. For any line, the same text from another blank, or in the passage's own words, doesn't count.
- A sentence is no longer one that "my agent changed" once the passage has caught up with it, so a later correction to it can be automatic.
- What was drafted for a reply from before sentences were corrected is told from when it and its passages' versions were saved. It can't be told if one was saved in the same millisecond as the reply, or if the stored data shows that the clock was set back.

### Strays
- When a passage's line is corrected, each line of its replies that doesn't count for it is searched too, even if it was removed from them. A sentence of the faulty part is a stray there if the customer's wording contains it, with no letter or digit touching it.
- The exception is a line that was kept from another passage line, which still had the sentence in that way just before the correction. For another passage, that's its version when the correction was saved, or a later one that has already reached the reply.
- What's searched is the wording that the customer had before the correction reached their reply, so what it sends them isn't a stray. A reply that an older release had begun to correct isn't searched.
- A line with a stray is `returned_to_agent`, even if it already has the whole new wording, and never gets an automatic correction for that passage line. From then on it counts as an edit of that line too, or of just that part of one that was split. If it was kept, its later reviews are `other_wording` as well.
- If a reply names a passage twice, a faulty sentence that's the same in both gives a line one review, and none more if the line counts for the corrected one in either.

### Rewordings
- A rewording saves the next version, so drafts have it. It leaves open reviews, and corrections that are still going out, as they are.
- It gets `not_one_line` only if a correction wouldn't have been refused. One line break at the end of its text is ignored, as in a correction.
- A later correction takes the reworded line as its old wording. In the replies from before the rewording, it follows the steps for an edited line, so the customer's typo stays. A kept line then goes to the agent as `other_wording` in place of `edited`, and its details still count as having gone out in a kept line.
- That's so for good, even if the line is reworded back, or only a blank was changed. If a correction split the line, rewording any of its parts does it for that whole line of the reply.
- Step 3 doesn't apply if the faulty part has a sentence that a rewording put in, and the customer has one that a rewording took out of that line. Nor does it if they may have those old words in another line, because the agent put them there, or because that line was sent and has lost one of this line's new sentences, or more than it gained. That doesn't go for a sentence that moved word for word, or once a stray of this line has been found in the reply.
- Step 4 doesn't apply if the line had the faulty part more than once before it was reworded. Nor does it if the faulty part has a sentence that a rewording put in, and another line has been reworded to contain that part.

### Reviews
- For `merged`, the words that `faulty` and `suggested` share at their start and then at their end are set aside. If either has none left, both take back the word before, or else the word after. What remains of `faulty` is then replaced, if `was` has it just once with no letter or digit touching it. Occurrences that one touches don't count, and those that overlap count as two. Otherwise `merged` is null, as it is if nothing would change, or if either wording is empty or has several lines.
- Any agent may settle any review. A later correction to the line replaces an open review, or closes it if the customer's wording is right again.
- A list of reviews is grouped by who wrote the reply, and has each one's oldest first. If a second admin is added, both get the reviews of those who were dismissed.

### Conversations and accounts
- A reply, a correction or a rewording that names an outdated version of a passage is refused with 409.
- "The same line" is one line of one reply. A customer who was sent it in two replies gets a correction for each.
- Unread corrections that appear as one have the latest one's reason and place in the conversation, so message numbers can skip. One that goes back to the first wording is still shown.
- Fetching a conversation doesn't mark it as read.
- The join code is checked before the name and password, so a stranger gets 403 and can't use joining to learn which names are taken.
- A customer's idempotency keys don't count toward their limit. The server library keeps up to 100,000 for each account for a day.
- Nothing is deleted: there's no route to remove an account, a conversation or a passage.
