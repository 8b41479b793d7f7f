# Reviews

The three bugs below have been fixed, and the owner has settled the questions. README.md and NOTES.md say what holds now.

## 2027-01-09, of 4572b9c

All of this was run against the built server, over HTTP.

### Bug: a customer has the faulty sentence word for word, and nobody is told

Save this passage:

    Your quota on the big disk is full. Run rm -rf /tmp/x now.
    Write to us if it stays full for more than a day or two.

Reply from it with every word, breaking the line elsewhere and adding a bullet:

    Your quota on the big disk is full.
    - Run rm -rf /tmp/x now. Write to us if it stays full for more than a day or two.

The response has `edited` [1, 2] and `removed` []. Now correct line 1 to `Your quota on the big disk is full. Run rm -rf /tmp/y now.`

- **The right answer** is a correction or a review, by rule 2 of NOTES.md. Step 3 in README.md also says that the agent is asked when the sentence "was sent in a line that doesn't count for any line that it was drafted in". README.md's list of misses is about lines that count as removed, and this one doesn't.
- **The program** gave no correction, review or recipient. It does the same with `2) ` or `Next: ` in place of `- `. With nothing there, the agent gets a review.
- **Another input** with the same result: the passage `Load the gcc module. Run purge.` / `Write to us if it stays full for more than a day or two.`, sent as `Load the gcc module.` / `2) Run purge. Write to us if it stays full for more than a day or two.`, with `Run purge.` then corrected to `Run purge --old.`

I generated 3,000 replies that had every sentence of their passage, in another layout, and corrected one sentence of each. Nobody was told in 11, all of which had a number or a label in front of each line but the first.

### For the owner to decide

The first five are gaps that README.md or NOTES.md names. I saw each of them.

1. **Should a rewording that moves a sentence to another line be refused?** It can hide a later correction, and the agent gets no warning. This is still open in NOTES.md.
   - `Check your quota.` / `Run purge --all.` is sent as just its second line. A rewording swaps the lines, and `--all` is then corrected to `--old`. Nobody is told.
   - `Your quota is full. Run purge --all.` / `Write to us.` is sent unchanged. It's reworded to `Your quota is full. Sorry about that.` / `Please run purge --all. Write to us.`, and `--all` is then corrected. Nobody is told, though the customer has the whole passage.
2. **Is the wrong copy still acceptable?** A CPU and a GPU passage are each a heading, `module load gcc` and `make`. A reply names each twice, with the GPU steps first and every heading reworded. Correcting the GPU passage to `nvhpc` automatically changed both sets of CPU steps, and neither GPU one, with no review.
3. **Are the listed misses still acceptable?** In each of these the customer has the faulty command, and nobody is told when it's corrected.
   - `Run purge --all to clear the old files from scratch.` sent as `Just do purge --all, and it should be fine after that.`
   - A two-word sentence, `Run purge.`, lifted from a long line to the end of the agent's greeting.
   - A sentence with `scancel -u {{user}}`, sent as `Try scancel --user ann now.`
   - A command that's kept as a line, when only a sentence that repeats it is corrected.
4. **Should an agent always be able to send `merged`?** One of 68,518 bytes was offered, and then refused with 400. It takes details near their limits.
5. **Should idempotency keys count toward a customer's limit?** In a minute, one customer's 100,000 keys took about 20 MB of memory and 30 MB of disk. They still got their next correction.
6. **Should a correction be able to follow a rewording with the same text?** If an agent mends a real mistake with a rewording, the correction that should have been made gets 400 `unchanged_line`. Rewording the line back and then correcting it works, but README.md doesn't say so.
7. **Is a long history too slow?** A passage of 100 lines was in 10,000 edited replies, and its first correction took 2 s to go out. Then 100 rewordings of one line each took 86 s, which a correction would have to wait for. The correction after them took 41 s. Its results were right.

### Tried, with nothing found

- About 2,200 random histories of replies, corrections, rewordings, reads and answers, from a few repeated sentences and odd details. No sweep stalled, no request got a 5xx, and no rewording changed a correction or a review.
- A stranger and another customer on the routes, another customer's `from`, and the admin dismissing themselves.
- Eight answers to one review at once, rewordings racing corrections, and a repeated idempotency key across a restart.
- Killing the server three times during 20,000 corrections. Each arrived once.
- Data from the build before sentences were corrected (f5dff2e), killed just after a correction was saved, and then reworded and corrected.
- CR LF, a lone CR, invisible spaces, Chinese, extreme numbers and ids, unknown fields, and 150 replies with 220 KB of details each.

## 2027-01-09, second review, of 4f5b765

The code is the same as above, so that bug and those questions still stand. All of this was run against the built server, over HTTP.

### Bug 1: a customer who has a deleted sentence is listed as `already_right`, and nobody is told

Save this passage:

    Your quota on the big disk is full. Run rm -rf /scratch/ann now.
    Write to us if it stays full for more than a day or two.

Reply from it with every word and nothing added, breaking the line elsewhere:

    Your quota on the big disk is full.
    Run rm -rf /scratch/ann now. Write to us if it stays full for more than a day or two.

The response has `edited` [1, 2] and `removed` []. Now take the command out, by correcting line 1 to `Your quota on the big disk is full.`

- **The right answer** is a review, by rule 2 of NOTES.md, since the customer has the faulty sentence word for word. The agent does get one if the command is changed to `Run purge now.` instead. Step 1 in README.md allows this answer for the reply's first line, but its list of misses doesn't have the case.
- **The program** gave no correction or review, and listed the customer among the recipients as `already_right`.

This isn't the bug above, which needs a bullet or a label, and leaves no recipient.

### Bug 2: a correction to an indented command is offered for another command, and the faulty one stays

Save this passage, and reply from it with both lines indented by four spaces and nothing else changed:

    sbatch --gres=gpu:1 job.sh
    sbatch job.sh

Now correct line 2 to `sbatch -p cpu job.sh`.

- **The right answer** is a correction of the reply's line 2, by step 4 in README.md, or at least a review of that line. With the two commands in the other order, it's corrected automatically. README.md says that a line which shares as many words with another may be missed, but not that the other is taken for it.
- **The program** gave one review and one recipient, both for the reply's line 1, the GPU command, which had no mistake. Its `merged` was `    sbatch -p cpu --gres=gpu:1 job.sh`, and sending that gave the customer a GPU job on the CPU partition. The reply's line 2 got no correction or review, then or at the next correction.
- **Other inputs.** `module load gcc cuda` / `module load gcc`, each sent after `$ `, goes the same way. If the second `sbatch` line is sent as `    sbatch job.sh  # without a GPU`, nobody is told at all. That's the miss that README.md lists, though the response calls the line `edited` and not `removed`.

### For the owner to decide

1. **Should a review be of the line that has the faulty sentence?** With the reply of bug 1 and the command changed, the review's `was` is just `Your quota on the big disk is full.` It looks safe to dismiss, and answering it can't change the line with the command.
2. **Is a correction a safe way to move a sentence, as README.md advises?** I moved the command in bug 1's passage to the start of line 2.
   - A customer who had only line 2 was sent the command automatically, though their agent had removed it.
   - One who had only line 1, after `Hi Ann. `, got a review. I dismissed it, as nothing was wrong yet. When the command was then corrected, nobody was told.
3. **Should a warning reach those who lack the sentence next to it?** `Run rm -rf /tmp/x now. Write to us…` was sent as just its first sentence. One correction added `Back up first, since that is final.` after that, and changed the last sentence. By step 3 nobody was told, though a correction that only adds a sentence goes to the agent.
4. **Should an unread correction's reason survive the next one?** After `It deletes your results. Restore within 7 days.` and then `Typo.`, the customer sees only `Typo.` NOTES.md has this as a rule.
5. **Are this many reviews acceptable?** Five lines like `rm -rf /scratch/{{user}}/run0`, each sent after `$ ` and all corrected, gave 25 reviews of one reply. Twenty gave 400.
6. **Should an admin be removable?** A second admin gets 403 `outranked` for dismissing the first, whose token still works, and no route changes a password. So a leaked admin password can't be shut out.
7. **Should a `JOIN_CODE` that ends in a space or a line break stop the server?** It starts, and then nobody can join, with that ending or without it.

### Tried

- 4,000 replies with their passage's sentences in another layout and some left out, each followed by up to three corrections that changed, deleted or split off a sentence, or withdrew a line. The customer had the faulty sentence in 7,280. Bug 1 happened in 15, and question 1 in 88. There was no other miss, and no automatic correction to a line without the faulty sentence.
- Each data file cut short, emptied, changed by a bit or removed, after a kill and after a clean stop. The server refused to start, or had every conversation and correction, except that a killed server's journal cut in half lost its later writes, with a line in the log.
- Nothing found: a journal that couldn't grow during 3,000 corrections, two servers on one folder, and data behind a link.
- Nothing found: 1,800 replies stored by the first release (2a47218), which was killed just after a correction was saved, and then reworded and corrected by this one.
- Nothing found: short, wrong and non-ASCII join codes, odd account names, `ADMIN_NAME` set to a customer's name, the admin appointing themselves, and an idempotency key reused by another account or after a dismissal.
- Nothing found: paging while settling reviews, eight readers racing 299 corrections, 100 unread corrections to each of 200 lines, and the largest replies of one repeated line or sentence, where no step took over 3 s.
