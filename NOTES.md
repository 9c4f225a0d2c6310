# Notes

## Rules that must always hold
1. We're only given a draft when both of us are on the same flue.
2. If either of us changes flue during a measurement, we're both told why there's no result, and only readings that we take after that count.
3. We're never given a draft if our clocks differ by more than the limit, or if the server can't tell. Forgiving a timestamp never gets us one from clocks that may be over the limit, and no run of slow answers keeps a sync in use for drafts past its minute.
4. A late or repeated datagram never brings back an abandoned measurement or a result, or finishes a measurement twice. No reading counts twice.
5. A draft is the difference between one reading from each end, taken recently and close together by two different meters. When there's such a pair and nothing is wrong, we get its draft.
6. Our readings go to our partner and nobody else.
7. A result is the count, mean, lowest and highest of exactly the drafts of one measurement, on one flue, that was never refused. No draft is in two results, and drafts never become a result once a later `synced` or `slow` answer has shown that our clocks differ.
8. A kept result only changes when we finish that flue again or are told that it's withdrawn, and lasts as long as its job.
9. One slow sync soon after a good one doesn't by itself cost us a measurement.
10. Unless the server restarts or forgets the job, no late line takes a meter that follows README.md back to a measurement that has ended. If one does, the `ack` of its next new datagram puts it right.
11. A meter that follows README.md doesn't leave a flue on a finish that was lost or overtaken.

## Other rules

### Readings and flues
- The reading that shows a change of flue doesn't count. Its operator needs a fresh one too.
- If that reading arrives late, the measurement is refused then, and drafts that were sent meanwhile aren't taken back.
- A reading is judged against the partner's waiting reading with the nearest timestamp. Different flues and clocks are reported then, even if the two are outside the window.
- If a meter goes back to a finished number, a move to another flue is only noticed at its next reading with a later number.

### Clocks
- When a reading runs backward, all the time that it seems to have spent on its way counts against `--max-skew`, until a later reading comes sooner. That's because a clock that slips back 1030 ms, between readings a second apart, runs backward by only 30. A `slow` answer's delay never counts.
- What's forgiven counts whichever clock is ahead, and the two meters' amounts add up. It never changes a `clocks-differ`. A waiting reading keeps the amount that it arrived with, even after a sync, and expires that much sooner.
- A sync that's too slow or over a minute old spoils a reading that was already waiting, if that would have made a draft.
- A reading that's marked with a finished measurement, or an earlier one, can still be a sign that its clock was set.
- An answer that's `late` shows nothing about its clock, and one that comes after the finish doesn't withdraw the result.
- A meter whose clock is unknown gets `slow` like any other, and its clock stays unknown. So if all its answers are slow, it may take 30 seconds to get `synced`.

### Positions
- The SEQs that the server has had from a meter that would move are all that it acknowledged for the position that the meter holds, and those of its answers that got `taken` meanwhile. One that got `unsynced` doesn't count, since the server can't tell who sent it.
- An answer that would move a meter gets `taken` before it can be `late`, and neither counts as hearing from that meter.
- A meter is known only by its name. One that restarts under a new name is another meter, even at the same address.

### Finishes and results
- A finish that isn't `late` uses up its SEQ, whatever its status.
- A result can be withdrawn however many measurements have followed it, but only by a meter that took part in it, while that meter has the position. If the result has already been replaced, the reading just gets `late`, and no `withdrawn` is sent.
- A withdrawal frees one of the job's 32 places, and doesn't restore the flue's earlier result.
- A job counts toward the quotas until it's forgotten.
