# Reviews

## 2027-01-09, of 4572b9c

All of this was run against the built server, over HTTP.

### Bug: a customer has the faulty sentence word for word, and nobody is told

Save this passage:

    Your quota on the big disk is full. Run rm -rf /tmp/x now.
    Write to us if it stays full for more than a day or two.

Reply from it with every word, breaking the line elsewhere and adding a bullet:

    Your quota on the big disk is full.
    - Run rm -rf /tmp/x now. Write to us if it stays full for more than a day or two.

The response has `edited` [1, 2] and `removed` []. Now correct line 1 to `Your quota on the big disk is full. Run rm -rf /tmp/y now.`

- **The right answer** is a correction or a review, by rule 2 of NOTES.md. Step 3 in README.md also says that the agent is asked when the sentence "was sent in a line that doesn't count for any line that it was drafted in". README.md's list of misses is about lines that count as removed, and this one doesn't.
- **The program** gave no correction, review or recipient. It does the same with `2) ` or `Next: ` in place of `- `. With nothing there, the agent gets a review.
- **Another input** with the same result: the passage `Load the gcc module. Run purge.` / `Write to us if it stays full for more than a day or two.`, sent as `Load the gcc module.` / `2) Run purge. Write to us if it stays full for more than a day or two.`, with `Run purge.` then corrected to `Run purge --old.`

I generated 3,000 replies that had every sentence of their passage, in another layout, and corrected one sentence of each. Nobody was told in 11, all of which had a number or a label in front of each line but the first.

### For the owner to decide

The first five are gaps that README.md or NOTES.md names. I saw each of them.

1. **Should a rewording that moves a sentence to another line be refused?** It can hide a later correction, and the agent gets no warning. This is still open in NOTES.md.
   - `Check your quota.` / `Run purge --all.` is sent as just its second line. A rewording swaps the lines, and `--all` is then corrected to `--old`. Nobody is told.
   - `Your quota is full. Run purge --all.` / `Write to us.` is sent unchanged. It's reworded to `Your quota is full. Sorry about that.` / `Please run purge --all. Write to us.`, and `--all` is then corrected. Nobody is told, though the customer has the whole passage.
2. **Is the wrong copy still acceptable?** A CPU and a GPU passage are each a heading, `module load gcc` and `make`. A reply names each twice, with the GPU steps first and every heading reworded. Correcting the GPU passage to `nvhpc` automatically changed both sets of CPU steps, and neither GPU one, with no review.
3. **Are the listed misses still acceptable?** In each of these the customer has the faulty command, and nobody is told when it's corrected.
   - `Run purge --all to clear the old files from scratch.` sent as `Just do purge --all, and it should be fine after that.`
   - A two-word sentence, `Run purge.`, lifted from a long line to the end of the agent's greeting.
   - A sentence with `scancel -u {{user}}`, sent as `Try scancel --user ann now.`
   - A command that's kept as a line, when only a sentence that repeats it is corrected.
4. **Should an agent always be able to send `merged`?** One of 68,518 bytes was offered, and then refused with 400. It takes details near their limits.
5. **Should idempotency keys count toward a customer's limit?** In a minute, one customer's 100,000 keys took about 20 MB of memory and 30 MB of disk. They still got their next correction.
6. **Should a correction be able to follow a rewording with the same text?** If an agent mends a real mistake with a rewording, the correction that should have been made gets 400 `unchanged_line`. Rewording the line back and then correcting it works, but README.md doesn't say so.
7. **Is a long history too slow?** A passage of 100 lines was in 10,000 edited replies, and its first correction took 2 s to go out. Then 100 rewordings of one line each took 86 s, which a correction would have to wait for. The correction after them took 41 s. Its results were right.

### Tried, with nothing found

- About 2,200 random histories of replies, corrections, rewordings, reads and answers, from a few repeated sentences and odd details. No sweep stalled, no request got a 5xx, and no rewording changed a correction or a review.
- A stranger and another customer on the routes, another customer's `from`, and the admin dismissing themselves.
- Eight answers to one review at once, rewordings racing corrections, and a repeated idempotency key across a restart.
- Killing the server three times during 20,000 corrections. Each arrived once.
- Data from the build before sentences were corrected (f5dff2e), killed just after a correction was saved, and then reworded and corrected.
- CR LF, a lone CR, invisible spaces, Chinese, extreme numbers and ids, unknown fields, and 150 replies with 220 KB of details each.
