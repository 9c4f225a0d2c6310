# Notes

## Rules that must always hold
1. We're only given a draft when both of us are on the same flue.
2. If either of us changes flue during a measurement, we're both told why there's no result, and only readings that we take after that count.
3. We're never given a draft if our clocks differ by more than the limit, or if the server can't tell. Forgiving a timestamp never gets us one from clocks that may be over the limit, and no run of slow answers keeps a sync in use for drafts past its minute.
4. A late or repeated datagram never brings back an abandoned measurement or a result, or finishes a measurement twice. No reading counts twice.
5. A draft is the difference between one reading from each end, taken recently and close together by two different meters. When there's such a pair and nothing is wrong, we get its draft.
6. Our readings go to our partner and nobody else.
7. A result is the count, mean, lowest and highest of exactly the drafts of one measurement, on one flue, that was never refused. No draft is in two results, and drafts never become a result once a later `synced` or `slow` answer has shown that our clocks differ.
8. A kept result only changes when we finish that flue again or are told that it's withdrawn, and lasts as long as its job.
9. One slow sync soon after a good one doesn't by itself cost us a measurement.
10. Unless the server restarts or forgets the job, no late line takes a meter that follows README.md back to a measurement that has ended. If one does, the `ack` of its next new datagram puts it right.
11. A meter that follows README.md doesn't leave a flue on a finish that was lost or overtaken.

## Other rules

### Readings and flues
- A measurement lasts until it's finished or refused. Moving to another flue without finishing is refused once for each meter.
- The reading that shows a change of flue doesn't count. Its operator needs a fresh one too.
- If that reading arrives late, the measurement is refused then, and drafts that were sent meanwhile aren't taken back.
- A reading is judged against the partner's waiting reading with the nearest timestamp. Different flues and clocks are reported then, even if the two are outside the window.
- An overtaken reading is neither relayed nor paired, so a network that reorders costs drafts.
- A job keeps its newest 128 unpaired readings, so a meter that takes 100 a second can only be paired with readings that arrive within about 3 seconds. Nobody is told when a waiting reading expires or is dropped.
- A meter is trusted not to go back to a finished number. If it does, a move to another flue is only noticed at its next reading with a later number.

### Clocks
- When a reading runs backward, all the time that it seems to have spent on its way counts against `--max-skew`, until a later reading comes sooner. That's because a clock that slips back 1030 ms, between readings a second apart, runs backward by only 30. A `slow` answer's delay never counts.
- What's forgiven counts whichever clock is ahead, and the two meters' amounts add up. It never changes a `clocks-differ`. A waiting reading keeps the amount that it arrived with, even after a sync, and expires that much sooner.
- A sync that's too slow or over a minute old spoils a reading that was already waiting, if that would have made a draft.
- A reading that's marked with a finished measurement, or an earlier one, can still be a sign that its clock was set.
- An answer that's `late` shows nothing about its clock, and one that comes after the finish doesn't withdraw the result.
- A meter whose clock is unknown gets `slow` like any other, and its clock stays unknown. So if all its answers are slow, it may take 30 seconds to get `synced`.
- A meter is trusted to sync at once when its clock is set. If it doesn't, a clock that slips back looks like a slow network, and gets drafts until a clock answer shows the slip.

### Positions
- The SEQs that the server has had from a meter that would move are all that it acknowledged for the position that the meter holds, and those of its answers that got `taken` meanwhile. One that got `unsynced` doesn't count, since the server can't tell who sent it.
- An answer that would move a meter gets `taken` before it can be `late`, and neither counts as hearing from that meter.
- Another meter can take a position once its holder has been silent for 30 seconds, which abandons the measurement. So two meters can't swap ends sooner.
- A meter is known only by its name. One that restarts under a new name is another meter, even at the same address.
- A meter that has never synced has no position, so its readings aren't relayed. Only that meter is told, by `unsynced`, and the partner just sees `waiting`.
- A probe has to be answered from the address that it was sent to. A meter whose address changes syncs again under the same name, and keeps its position.
- Anyone who can reach the server and knows a job's name may take a free position in it, or a held one if they know its meter's name too, and can then finish measurements and read the results. Its holder is shut out, and the partner isn't told if the name is the same. Ten addresses can use up all 10,000 jobs.

### Finishes and results
- A finish that isn't `late` uses up its SEQ, whatever its status.
- A result can be withdrawn however many measurements have followed it, but only by a meter that took part in it, while that meter has the position. If the result has already been replaced, the reading just gets `late`, and no `withdrawn` is sent.
- A withdrawal frees one of the job's 32 places, and doesn't restore the flue's earlier result.
- A lost draft isn't sent again, though it's in the result. Nor is a lost `withdrawn`, which only shows as a result that's missing from a `report`.
- A job counts toward the quotas until it's forgotten.
