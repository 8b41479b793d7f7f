# Corrections Follow the Saved Reply

An HTTP help desk. Agents answer customers with saved passages, which they trim, combine, edit and fill with account details. When a line of a passage turns out to be wrong, the service corrects it in the conversations of just the people who received that line, using their own details. If the agent had edited the line, just the faulty sentence is corrected and their edits stay. A correction that may overlap an edit goes back to that agent, or to the admin if they've been dismissed. So does a faulty sentence that turns up in another line of the reply. Agents can also reword a line without telling anyone.

## Running it

    stet build
    ADMIN_NAME=boss ADMIN_PASSWORD='a long password' tmp/main

It listens on 127.0.0.1:8080 and saves its data in data/. `HOST`, `PORT` and `DATA` change those. The admin is an agent, and appoints the others. An admin can't be dismissed, and a new `ADMIN_PASSWORD` doesn't change their password.

**Set `JOIN_CODE` wherever strangers can reach the server.** Joining as a customer then needs a `join-code` header with exactly that value. If it's unset, anyone can make any number of accounts, and fill the server's memory. A code under 16 bytes, even an empty one, stops the server at its start. One that ends in a space or a line break lets nobody join.

In another shell, with curl and Python:

```sh
api() { curl -s "127.0.0.1:8080$2" -H "Authorization: Bearer $1" ${3:+--json} ${3:+"$3"}; echo; }
field() { python3 -c "import json, sys; print(json.load(sys.stdin)['$1'])"; }
enter() { curl -s "127.0.0.1:8080$1" -d "name=$2&password=a+long+password" | field token; }

agent=$(enter /login boss)
ann=$(enter /join ann)
chat=$(api $ann /conversations '{"subject": "Out of memory", "text": "My job dies."}' | field id)
passage=$(api $agent /passages '{"title": "Submitting",
  "text": "module load gcc\nsbatch -A {{project}} --mem=4 job.sh"}' | field id)

# The agent drops the first line, and greets Ann.
api $agent /conversations/$chat/replies '{"text": "Hi Ann,\nsbatch -A astro42 --mem=4 job.sh",
  "sources": [{"passage": "'$passage'", "version": 1, "details": {"project": "astro42"}}]}'

# Both lines turn out to be wrong.
api $agent /passages/$passage/corrections '{"version": 1, "reason": "Our advice had a mistake.",
  "lines": [{"line": 1, "text": "module load gcc/13"},
            {"line": 2, "text": "sbatch -A {{project}} --mem=4G job.sh"}]}'

# Ann gets one correction: sbatch -A astro42 --mem=4G job.sh
sleep 1
api $ann /conversations/$chat/messages
```

## Routes

Bodies are JSON, and lines and messages are numbered from 1. A list takes `?limit=` and `?from=`, and returns `items` and `next`, which is the following page's `from`. A write that repeats an `idempotency-key` header isn't done twice.

| Route | Who | Body, and what it does |
|-|-|-|
| `POST /join`, `POST /login` | anyone | `name`, `password`. Returns a bearer `token`, which `POST /logout` ends. If `JOIN_CODE` is set, joining without it in a `join-code` header gets 403 |
| `PUT`, `DELETE /agents/:name` | admin | Appoints or dismisses an agent |
| `POST /conversations` | customer | `subject`, `text` |
| `GET /conversations` | both | Your own, or all of them for an agent, with `has_unread` |
| `GET /conversations/:id/messages` | both | Each has a `type` of `question`, `reply` or `correction`. A correction has the `reply` and `line` that it's about, `was`, `now` and `reason` |
| `POST /conversations/:id/messages` | customer | `text` |
| `POST /conversations/:id/read` | customer | `through`, the last message that was read |
| `POST /conversations/:id/replies` | agent | `text`, and `sources`, each with a `passage`, its `version` and the `details` filled in. Returns which of their lines were `kept`, `edited` and `removed` |
| `POST /passages` | agent | `title`, `text`. A blank is written `{{name}}`, in a-z, 0-9 and _ |
| `GET /passages`, `GET /passages/:id` | agent | `is_correcting` is true while corrections are going out, and for a while after a rewording |
| `POST /passages/:id/draft` | agent | `details`. Returns the filled-in `text`, and the details still `missing` |
| `POST /passages/:id/corrections` | agent | `version`, `reason`, and `lines`, each with a `line` and its new `text`. That may be several lines, or empty to withdraw it |
| `POST /passages/:id/rewordings` | agent | `version` and `lines`, as for a correction, but each `text` must be one nonblank line, or it gets 400 `not_one_line`. Nobody is told |
| `GET /passages/:id/recipients` | agent | Who received each mistake, with an `outcome` of `sent`, `returned_to_agent` or `already_right` |
| `GET /reviews` | agent | The corrections that came back to you, or with `?all=true` to anyone. The admin's own list also has those of anyone who isn't an agent now. Each has the `agent` who wrote the reply, `why`, the passage's `faulty` and `suggested` wording, the customer's `was`, and `merged` |
| `POST /reviews/:id/send` | agent | `was` as in the review, `now`, and optionally `reason` |
| `DELETE /reviews/:id` | agent | Dismisses it, and sends nothing |

A correction goes back to the agent if it may overlap what they `edited`, if it `needs_detail` that the customer wasn't sent, or if they have `other_wording` because an earlier correction was held back or rewritten, or their kept line has been reworded or has another line's faulty sentence.

A review's `merged` is the customer's wording with the correction made in it, for the agent to send as `now` if they agree. The words that `faulty` and `suggested` share at their start and then at their end are set aside. If either has none left, both take back the word before, or else the word after. What remains of `faulty` is then replaced, if `was` has it just once with no letter or digit touching it. Otherwise `merged` is null, as it is if nothing would change, or if either wording is empty or has several lines.

| Limit | Size |
|-|-|
| A message | 20,000 bytes. A reply has at most 1,000 lines and 10 sources |
| A passage | 10,000 bytes, 200 lines and 100 blanks |
| A detail | One line of 500 bytes |
| A customer | 5,000 messages, and 5,000,000 bytes of subjects and texts across their conversations. A write that would pass either gets 409. Replies and corrections don't count, and still reach them |
| An agent's answer to a review | 60,000 bytes of `now`, in a body that also has `was`. With the largest passages and details, `merged` can be longer than that, and `was` than a body. The agent then has to shorten it, or dismiss the review and write a reply |
| A request's body | 256 KiB |

## Kept, edited or removed

A passage's line is **kept** if the reply has it exactly as it was filled in. If it was drafted more than once, take the nearest nonblank line above it and the nearest below it that were drafted only once, across all of the reply's passages. It's kept only if each of those that exists was sent unchanged, and the copy is still on the same side of each.

A line of the reply is an **edit** of a passage's line in any of these cases. If it wasn't kept and has no edit, the line was **removed**.

- **It's an exact copy, among several.** The line was repeated, and it's unclear which copy is which. The agent is asked about each copy that it may be.
- **It has a detail beside the same word.** That's one of the line's filled-in details, whole, next to the same word of the passage's own as in the passage, on the same side. Spaces and punctuation between the two don't matter, and nor does case. So for `scancel -u {{user}} --full`, either `-u ann` or `ann --full` is enough, however long the sentences around them are. `Hi ann` and `-u annabel` aren't.
- **It's alike in its words,** leaving out details. It has half of the line's words, is mostly made of them, or has three in a row. Spaces, punctuation and case don't matter here either, and in a script without spaces each character is a word. If it's like several lines, it may count for only the one that it shares the most words with.

A reply's line that was kept from one passage line counts only as that one. Any other may be an edit of several, and gets a review for each that's corrected.

**What can still be missed.** These may count as removed, and then get no correction or review, unless a whole faulty sentence is left word for word:
- A line that was rewritten until under half of its words are left, with no detail beside its word.
- A piece of a long line that has no detail and under three words, such as `sbatch --mem` in the agent's own sentence.
- A command whose detail was changed, or parted from both of its neighbors, as in `scancel --user ann`. Another detail isn't a neighbor, so `{{project}}/{{user}}` isn't found without a word from either side.
- A command that was kept as a line of its own, when only a sentence that repeats it is corrected. Correct both lines.
- Text with details other than those that the reply names.
- A reworded copy with no detail beside its word, if it shares as many words with another passage line, which isn't corrected.

Text from a passage that the reply doesn't name is always missed.

**The wrong copy.** If two passages are each named twice, their headings are repeated too, and so don't tell their copies apart. If the agent then swaps those passages and rewords every heading, a correction can land on the other's identical line.

A reply is aligned once, when it's sent. After that, a line only comes to count for another if it has a stray, as described below.

## Correcting an edited line

A **sentence** ends at a line's end, or at a `.`, `!` or `?` that has a non-space before it, and spaces and a capital letter after it. Spaces around it aren't part of it, and tabs count as spaces.

The corrected line's old and new wording are filled in, and the sentences that they share at their start and then at their end are set aside. What's left of the old is the **faulty part**, and of the new its **replacement**. The first of these then applies. "Contains" means exactly, even inside other text.

1. The customer has the whole new wording, and is `already_right`.
2. It goes to the agent if the faulty part is empty, or if an earlier correction gave that line of the reply a review, even one since closed. So it does if the reply is from an older release, and it can't be told which versions it was drafted from.
3. Nothing happens, and the line isn't among the recipients, if it was sent with only whole sentences that were drafted for the reply, and the customer's wording contains no sentence of the faulty part.
4. The customer gets their whole wording with just the faulty part replaced, if all of these hold:
   - Their wording has the faulty part as whole sentences, and the replacement would be whole sentences there too. So it needs its full stop if their wording goes on, and its capital if a sentence comes before it.
   - That wording and the old each contain it just once. No other line of the reply as sent contains it, and nor does another line drafted for the reply, then or as since corrected.
   - The old and new wording are one line each, equally indented, and the replacement isn't empty.
   - Each detail in the replacement went out in a kept line or is in the faulty part. If only this fails, the agent is asked with `needs_detail`.
5. Otherwise it goes to the agent as `edited`.

**Add a warning in a correction of its own,** which goes to the agent by step 2. If the same correction changes a sentence of that line, the warning can miss replies that were trimmed.

## A faulty sentence in another line

When a passage's line is corrected, each line of its replies that doesn't count for it is searched too, even if it was removed from them. A sentence of the faulty part is a **stray** there if the customer's present wording contains it, with no letter or digit touching it. The exception is a line that was kept from another passage line, which still had the sentence just before the correction.

A line with a stray gets a review, and never an automatic correction. Its `why` is `other_wording` if the line was kept, and otherwise `edited`. It's among the recipients as `returned_to_agent`, and from then on counts as an edit of the corrected line too.

## Rewording a line

A rewording saves the next version, so drafts have it, and a reply from an earlier version gets 409. It sends no message, and leaves open reviews and corrections that are still going out as they are.

A later correction takes the reworded line as its old wording. In the replies from before the rewording, it follows the steps above even if the line was kept, so just the faulty sentence is replaced and the customer's typo stays. Such a kept line goes to the agent as `other_wording` in place of `edited`. Three more cases go to the agent:

- **The faulty sentence was itself reworded.** Step 3 doesn't apply if the faulty part has a sentence that a rewording put in, and the customer has one that a rewording took out of that line. Nor does it if they may have those old words in another line, because the agent put them there, or because that line was sent and has lost one of this line's new sentences, or more than it gained. That doesn't go for a sentence that moved word for word, or once a stray of this line has been found in the reply.
- **It was there twice.** Step 4 doesn't apply if the line had the faulty part more than once before it was reworded.
- **Another line was reworded alike.** Nor does it if the faulty part has a sentence that a rewording put in, and another line has been reworded to contain that part.

**Move a sentence to another line by a rewording that changes none of its words.** A later correction then finds it as a stray in its old line. Moving it by a correction sends it to people who never had it.

Rewordings have these limits:
- A sentence that's both moved and reworded can be missed.
- To announce a mistake that a rewording mended, reword it back and then correct it.
- Many rewordings of a much-used passage delay its next correction.

## How sure it is

The proofs take the store's and the server library's word for what they do, and for who has signed in. The **sweep** is the background job that takes each new version of a passage to the replies that used it.

**It isn't proved that everyone who was sent a faulty sentence is found.** When a reply is sent, the service records which of its lines came from which of a passage's, and for an edited line that's partly a guess. A correction adds the lines that have its strays, and finding those is only tested. The proofs and checks of corrections cover only the lines in that record.

**Proved of every route and job**
- A stored message or a passage's version is never changed or removed, and a conversation never moves to another customer.
- Nobody sends a message from another's account. That the name shown with it is that account's is only tested, and nothing checks a version's `author`.
- Only its customer asks in a conversation or marks it as read, and only an agent replies or adds a version.
- A correction under an agent's name closes a review of that line.
- A customer lists only their own conversations, is shown only the messages in those, and is refused a write to anyone else's. The only other ways to the stored data are agents' routes, the sweep, the routes for accounts, and opening a conversation.
  - Only tested: what the response to a write says, that a list leaves nothing out, that customers don't count as agents, and that only the admin appoints one.
- Signing up comes only after the request has passed the check of the join code. That the check lets in just the exact value of `JOIN_CODE` is only tested.

**Proved of finding who was sent a line**
- Filling in a line puts each detail in its blank byte for byte, and leaves the rest as it was. Finding the blanks in a passage's text is only tested.
- A line counts as kept only if the reply has it exactly, with the details given for its own passage, however many passages the reply combines. That line of the reply then counts as no other. A line with text that the reply has exactly never counts as removed, though that it's kept and not edited is only tested.
- A repeated line counts as kept only if the nearest lines above and below it that were drafted once were sent unchanged, on the same sides of it. That doesn't always make it the right copy: see "The wrong copy" above.
- Unless it was kept, a reply's line is recorded as an edit of every passage line that it copies exactly. The same goes if it has one of that line's details beside the same word, with only spaces and punctuation between. Picking those details and words out of the passage, recognizing each in the reply, and telling punctuation from letters are only tested.
- The record has every line that was found kept or edited, and no other. It lists a detail as sent only if that went out in a kept line. That the route saves the whole record with the reply is only tested.

**Proved of rewording it**
- Saving a rewording changes no conversation, message, review or recipient, and nor does the sweep's taking it to a reply. It's never saved as a correction. What's refused, and what the new version says, are only tested.

**Proved of correcting it**

Here and under the next heading, a line that was reworded since the reply counts as edited, and not as kept. So does one with a stray, for the line that this is from.
- Revising a passage records exactly which lines each old line became. Following a line into the next version gives just those, so correcting other lines leaves it alone. That the route saves this with the version is only tested.
- A kept line is judged fit to correct automatically just when the customer has exactly the faulty wording, and every detail in the new wording was sent. Any line is judged already right just when they have the new wording, unless this correction found a stray in it. Looking up those facts isn't proved, but what's then done is checked on every write.
- Given the faulty part and its replacement, an edited line's automatic correction replaces just that part, which the customer has word for word, from the start of a sentence to the end of one. Every other byte stays, and the replacement starts and ends a sentence in the new wording. It isn't judged fit to send if the line had an earlier review, the part is in another line or was there twice before a rewording, or a detail is missing. Finding those four out is only tested, and so is that it's sent whenever it may be.
- A line that isn't already right is judged to need nothing only if it's edited, and has no sentence of the faulty part word for word. It's only tested that the split into sentences leaves none out. Whether the customer has that sentence in its words from before a rewording is found by code that's only tested.
- When a correction comes to a reply's use of its passage, it first searches for strays. A line that's recorded as having one is judged to need the agent, then and at each later correction that leaves it with other wording. That what's found is recorded is only tested.
- If the sweep pauses partway through a reply, it saves its place and goes on from there. Given which of the reply's lines the correction changes, it repeats none and skips none.
- Given a line's previous correction, a new one replaces it just when it's unread. Finding that correction isn't proved, but the outcome is checked on every write.

**Checked on every write**

A write that breaks one of these saves nothing. Apart from the last, they don't look again at older data.
- A reply is from its passages' latest versions, and records which those were. It has each line that's recorded as kept, with the details that are recorded, and that record never changes except to follow the lines into the next version, to mark just those that a rewording changed, and to add lines that a correction found for one that it changes.
- A rewording has as many lines as the version before. No correction or review comes of it, and the sweep closes no review for it.
- An automatic correction is to a line that was kept or edited from the very passage line that was corrected, and is sent once. For a kept line it's exactly the new wording with that reply's own details, all of which the customer was sent, and they had the faulty wording until then.
- For an edited line it's the wording that they had, with the faulty part's whole sentences replaced and nothing else, and their sentences before and after it are still apart from it. Each detail that's wholly in the replacement went out in a kept line, or its text is in the faulty part.
- A line that's recorded as having a stray gets a review, and never an automatic correction for the line that this is from.
- A review is of a line that's in the record and was corrected, and goes to the agent who sent it. Only an agent or a later correction closes it.
- The sweep passes a corrected line only if the customer is sent its correction or has the new wording, their agent is asked, or it was edited and they have no sentence of the faulty part. It never goes back over a line, and stays due until every reply has caught up.
- Only the latest of a line's unread corrections is shown. Its `was` is that of the one it replaces, or else the wording that the customer had.
- A customer writes at most 5,000 messages, and adds no subject or text that would take them past 5,000,000 bytes. Both count what's already stored.

**Only tested**
- Telling an edited line from a removed one by the words that they share, which is a guess. In doubt it asks the agent. The checks above believe the answer.
- Finding strays, and letting off a kept line. Generated replies check that the very line with a faulty sentence is corrected or shown to the agent.
- Recalling what was drafted for a reply, and so telling a sentence that was left out from one that was reworded, or one line's sentence from another's.
- That the agent is asked when the customer has the faulty sentence as it was before a rewording.
- A review's `merged` line.
- That the sweep runs to its end, through crashes, disk faults and races, and the list of recipients that it leaves.
- That every open review is in the own list of the admin or of a current agent, once.
- That a customer at or over a limit can still read, mark as read, and get replies and corrections.
- That no response tells a customer what's in another's conversation, or that a message was added to it.
- The server is compared with a plain model, in which agents combine passages, join, wrap, indent and trim lines, add, drop and copy sentences and leave out details, corrections split, withdraw and restore lines, lines are reworded, customers read partway, and agents are dismissed and appointed again. That's also done while a slow sweep is overtaken by replies, corrections, rewordings and crashes. No two of the model's lines are alike, so repeated and similar lines, and those that share a sentence, have their own generated tests.
- The built server is run on its largest inputs.
