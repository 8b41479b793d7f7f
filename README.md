# Corrections Follow the Saved Reply

This is an HTTP help desk. Its agents answer customers with saved passages, which they trim, combine, edit and fill with account details. When a line of a passage turns out to be wrong, an agent corrects it once. The service then posts a correction in the conversations of just the people who received that line, with their own details filled in.

What a customer gets depends on what the agent did with the line:

- If it was **kept** as drafted, the customer gets the whole new line.
- If it was **edited**, just the faulty sentence is replaced, and the agent's own words stay. When that may overlap the edit, the correction goes back to the agent as a **review**.
- If it was **removed**, the customer gets nothing.
- If a faulty sentence turns up in another line of the reply, it's a **stray**, and that line gets a review.

An agent can also **reword** a line, as to mend a typo, without telling anyone. NOTES.md has the exact rules for all of this.

## Sending a correction

Build and start the server:

```sh
stet build
ADMIN_NAME=boss ADMIN_PASSWORD='a long password' tmp/main
```

Then run this in another shell, with curl and Python installed:

```sh
api() { curl -s "127.0.0.1:8080$2" -H "Authorization: Bearer $1" ${3:+--json} ${3:+"$3"}; }
field() { python3 -c "import json, sys; print(json.load(sys.stdin)['$1'])"; }
enter() { curl -s "127.0.0.1:8080$1" -d "name=$2&password=a+long+password" | field token; }

# Ann asks for help, and an agent saves a passage of two lines.
agent=$(enter /login boss)
ann=$(enter /join ann)
chat=$(api $ann /conversations '{"subject": "Out of memory", "text": "My job dies."}' | field id)
passage=$(api $agent /passages '{"title": "Submitting",
  "text": "module load gcc\nsbatch -A {{project}} --mem=4 job.sh"}' | field id)

# The agent greets Ann, and sends her only the second line.
api $agent /conversations/$chat/replies '{"text": "Hi Ann,\nsbatch -A astro42 --mem=4 job.sh",
  "sources": [{"passage": "'$passage'", "version": 1, "details": {"project": "astro42"}}]}' >/dev/null

# Both lines turn out to be wrong.
api $agent /passages/$passage/corrections '{"version": 1, "reason": "Our advice had a mistake.",
  "lines": [{"line": 1, "text": "module load gcc/13"},
            {"line": 2, "text": "sbatch -A {{project}} --mem=4G job.sh"}]}' >/dev/null

# Print the corrections that Ann sees.
sleep 1
api $ann /conversations/$chat/messages | python3 -c "
import json, sys
for message in json.load(sys.stdin)['items']:
    if message['type'] == 'correction':
        for name in 'was', 'now', 'reason': print(name + ':', message[name])"
```

Ann gets one correction, for the line that she was sent, with her own project in it:

```text
was: sbatch -A astro42 --mem=4 job.sh
now: sbatch -A astro42 --mem=4G job.sh
reason: Our advice had a mistake.
```

## How sure it is

**It isn't proved that everyone who was sent a faulty sentence is found.** When a reply is sent, the service records which of its lines came from which of a passage's, and for an edited line that's partly a guess. A correction adds the lines that have its strays, and finding those is only tested. The proofs and checks of corrections cover only the lines in that record. See also [Known misses](#known-misses).

Below, the **sweep** is the background job that takes each new version of a passage to its replies. A line counts as edited, and not as kept, once it has been reworded or has had a stray of the corrected line.

### Proved

The proofs take the store's and the server library's word for what they do, and for who has signed in. `stet prove --list-claims` lists them in full.

- A stored message or a passage's version is never changed or removed, and a conversation never moves to another customer.
- Nobody sends a message from another's account. Only its customer asks in a conversation or marks it as read. Only an agent replies or adds a version, and an agent's own correction closes a review of that line.
- A customer is shown only their own conversations and the messages in those, and is refused a write to anyone else's. Nobody signs up before the join code has been checked.
- Filling in a line puts each detail in its blank byte for byte. Finding the blanks is only tested.
- A line counts as kept only if the reply has it exactly, with its own passage's details. A repeated line also needs the nearest lines that were drafted once to be unchanged around it, which doesn't always make it the right copy.
- A reply's line that wasn't kept counts as an edit of every passage line that it copies exactly, or that has the same detail beside the same word. Picking out those details and words is only tested.
- A passage's line is followed to just the lines that it became, so correcting other lines leaves it alone.
- A kept line is judged fit to correct automatically just when the customer has exactly the faulty wording, and was sent every detail in the new one.
- Given the faulty sentences, an edited line's automatic correction replaces just those, where the customer has them whole. Every other byte stays, and the replacement doesn't run into its neighbors.
- A line is judged to need nothing only if it has the new wording, or it's edited and has no faulty sentence word for word. One that's recorded as having a stray is never judged fit to correct automatically.
- Given a line's previous correction, a new one replaces it just when it's unread.
- If the sweep pauses partway through a reply, it goes on from there, and repeats or skips none of the lines that it finds corrected.
- A rewording changes no conversation, message, review or recipient.

The claims about judging a line take the customer's wording, the split into sentences and what was drafted as given. Looking those up is only tested, but what's then saved is checked.

### Checked on every write

A write that breaks one of these rules saves nothing. Apart from the last, they don't look again at older data.

- A reply is from its passages' latest versions, and has each line that's recorded as kept. That record changes only to follow the lines into the next version, to mark reworded ones, and to add strays.
- An automatic correction is sent once, to a line that came from the corrected one. It replaces just what was faulty, filled in with that reply's own details, and has no whole detail that the customer wasn't sent.
- The sweep passes a corrected line only if the customer is sent its correction or has the new wording, their agent is asked, or it was edited and they have no faulty sentence. A new stray always gets a review. The sweep stays due until every reply has caught up.
- A review is of a recorded line that was corrected, and goes to the agent who sent it. Only an agent or a later correction closes it.
- Only the latest of a line's unread corrections is shown, and it quotes the wording that the customer knows.
- A rewording has as many lines as the version before, and no correction or review comes of it.
- A customer can't write past their limits on messages and bytes.

### Only tested

- Only tests cover the guesses: telling an edited line from a removed one, recalling what was drafted, recognizing a sentence from before a rewording, and a review's `merged`.
- Only tests show that strays are found, that a reply's record and where a correction moved each line are saved whole, and that an edited line is corrected automatically whenever it may be.
- Tests with crashes, disk faults and races show that the sweep runs to its end, and lists the right recipients.
- Tests show that customers don't count as agents, that only the admin appoints one, that only the exact join code lets someone in, and that a message has its sender's name. They also show that no response tells a customer about another's conversation, that lists leave nothing out, and that a customer at a limit still gets corrections. Nothing checks a version's `author`.
- The server is compared with a plain model through generated days of replies, corrections, rewordings and crashes. Repeated and similar lines have their own generated tests, and the built server is run on its largest inputs.

## Routes

Bodies are JSON, and lines and messages are numbered from 1. A list takes `?limit=` and `?from=`, and returns `items` and `next`, which is the following page's `from`. A write that repeats an `idempotency-key` header isn't done twice.

| Route | Who | Body, and what it does |
|-|-|-|
| `POST /join`, `POST /login` | anyone | `name`, `password`. Returns a bearer `token`, which `POST /logout` ends. If `JOIN_CODE` is set, joining without it in a `join-code` header gets 403 |
| `PUT`, `DELETE /agents/:name` | admin | Appoints or dismisses an agent |
| `POST /conversations` | customer | `subject`, `text` |
| `GET /conversations` | both | Your own, or all of them for an agent, with `has_unread` |
| `GET /conversations/:id/messages` | both | Each has a `type` of `question`, `reply` or `correction`. A correction has the `reply` and `line` that it's about, `was`, `now` and `reason` |
| `POST /conversations/:id/messages` | customer | `text` |
| `POST /conversations/:id/read` | customer | `through`, the last message that was read |
| `POST /conversations/:id/replies` | agent | `text`, and `sources`, each with a `passage`, its `version` and the `details` filled in. Returns which of their lines were `kept`, `edited` and `removed` |
| `POST /passages` | agent | `title`, `text`. A blank is written `{{name}}`, in a-z, 0-9 and _ |
| `GET /passages`, `GET /passages/:id` | agent | `is_correcting` is true while corrections are going out, and for a while after a rewording |
| `POST /passages/:id/draft` | agent | `details`. Returns the filled-in `text`, and the details still `missing` |
| `POST /passages/:id/corrections` | agent | `version`, `reason`, and `lines`, each with a `line` and its new `text`. That may be several lines, or empty to withdraw it |
| `POST /passages/:id/rewordings` | agent | `version` and `lines`, as for a correction, but each `text` must be one nonblank line, or it gets 400 `not_one_line`. Nobody is told |
| `GET /passages/:id/recipients` | agent | Who received each mistake, with an `outcome` of `sent`, `returned_to_agent` or `already_right` |
| `GET /reviews` | agent | The corrections that came back to you, or with `?all=true` to anyone. The admin's own list also has those of anyone who isn't an agent now. Each has the `agent` who wrote the reply, `why`, the passage's `faulty` and `suggested` wording, the customer's `was`, and `merged` |
| `POST /reviews/:id/send` | agent | `was` as in the review, `now`, and optionally `reason` |
| `DELETE /reviews/:id` | agent | Dismisses it, and sends nothing |

A review's `why` is one of these:

- `edited` means that the correction may overlap the agent's edit, or that a line which wasn't kept has a stray.
- `needs_detail` means that the new wording needs a detail which the customer wasn't sent.
- `other_wording` means that an earlier correction was held back or rewritten, or that a kept line has been reworded or has a stray.

A review's `merged` is the customer's wording with the correction made in it, or null if it's unclear where that goes. **It's a guess for the agent to read** before they send it as `now`. When `gcc` is corrected to `gcc/13`, a line that already has `gcc/13` can be offered `gcc/13/13`.

## Limits

| Limit | Size |
|-|-|
| A message | 20,000 bytes. A reply has at most 1,000 lines and 10 sources |
| A passage | 10,000 bytes, 200 lines and 100 blanks |
| A detail | One line of 500 bytes |
| A customer | 5,000 messages, and 5,000,000 bytes of subjects and texts across their conversations. A write that would pass either gets 409. Replies and corrections don't count, and still reach them |
| An agent's answer to a review | 60,000 bytes of `now`, in a body that also has `was`. With the largest passages and details, `merged` can be longer than that, and `was` than a body. The agent then has to shorten it, or dismiss the review and write a reply |
| A request's body | 256 KiB |

## Known misses

These may count as removed, and then get no correction or review, unless a whole faulty sentence is left word for word:

- A line that was rewritten until under half of its words are left, with no detail beside its word.
- A piece of a long line that has no detail and under three words, such as `sbatch --mem` in the agent's own sentence.
- A command whose detail was changed, or parted from both of its neighbors, as in `scancel --user ann`. Another detail isn't a neighbor, so `{{project}}/{{user}}` isn't found without a word from either side.
- A command that was kept as a line of its own, when only a sentence that repeats it is corrected. Correct both lines.
- Text with details other than those that the reply names.
- A reworded copy with no detail beside its word, if it shares as many words with another passage line, which isn't corrected.

There are three other gaps:

- Text from a passage that the reply doesn't name is always missed.
- A sentence that's both moved and reworded can be missed.
- A correction can land on the wrong copy of a line. That takes two passages that are each named twice, which the agent swaps while rewording every heading.

## Advice for agents

- **Add a warning in a correction of its own,** so that edited lines go to their agents. If the same correction changes a sentence of that line, the warning can miss replies that were trimmed.
- **Move a sentence to another line by a rewording that changes none of its words.** A later correction then finds it as a stray in its old line. Moving it by a correction sends it to people who never had it.
- To announce a mistake that a rewording mended, reword it back and then correct it.
- Many rewordings of a much-used passage delay its next correction.

## Settings

The server listens on 127.0.0.1:8080 and saves its data in data/. `HOST`, `PORT` and `DATA` change those. The admin is an agent, and appoints the others. An admin can't be dismissed, and a new `ADMIN_PASSWORD` doesn't change their password.

**Set `JOIN_CODE` wherever strangers can reach the server.** Joining as a customer then needs a `join-code` header with exactly that value. If it's unset, anyone can make any number of accounts, and fill the server's memory. A code under 16 bytes, even an empty one, stops the server at its start. One that ends in a space or a line break lets nobody join.
