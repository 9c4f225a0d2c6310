# Notes

## Open questions
- **How much counts against `--max-skew` when a reading runs backward?** A clock that slips back 1030 ms, between readings a second apart, runs backward by only 30. Counting just the 30 would break rule 13, so all the time that the reading seems to have spent on its way counts, until a later one comes sooner. So a right clock can still lose a measurement, if one reading both runs backward and is delayed by about `--max-skew`. A `slow` answer's delay never counts, by rule 10, so it can still hide a slip. A reading's delay can hide part of a step forward too, and nothing can show how much.
- **Which SEQs has the server "had from" a meter that would move?** Here, all that it acknowledged for the position that the meter holds, and those of its answers that got `taken` meanwhile. One that got `unsynced` doesn't count, since the server can't tell who sent it.

## Rules that must always hold
1. We're only given a draft when both of us are on the same flue.
2. If either of us changes flue during a measurement, we're both told why there's no result, and only readings that we take after that count.
3. We're never given a draft if our clocks differ by more than the limit, or if the server can't tell.
4. A late or repeated datagram never brings back an abandoned measurement, and no reading counts twice.
5. A draft is the difference between one reading from each end, taken recently and close together. When there's such a pair and nothing is wrong, we get its draft.
6. Our readings go to our partner and nobody else.
7. A result is the count, mean, lowest and highest of exactly the drafts of one measurement, on one flue, that was never refused. No draft is in two results.
8. A kept result only changes when we finish that flue again or are told that it's withdrawn, and lasts as long as its job.
9. No late or repeated datagram finishes a measurement twice, or brings back a result.
10. One slow sync soon after a good one doesn't by itself cost us a measurement.
11. No run of slow answers keeps a sync in use for drafts past its minute.
12. Drafts never become a result once a later `synced` or `slow` answer has shown that our clocks differ.
13. Forgiving a timestamp never gets us a draft from clocks that may be over the limit.
14. A draft's readings come from two different meters.
15. Unless the server restarts or forgets the job, no late line takes a meter that follows README.md back to a measurement that has ended. If one does, the `ack` of its next new datagram puts it right.
16. A meter that follows README.md doesn't leave a flue on a finish that was lost or overtaken.

## Other rules
- A measurement lasts until it's finished or refused. Moving to another flue without finishing is refused once for each meter.
- After a finish, each meter's first reading with a later number may name any flue. One that's marked with the finished measurement, or an earlier one, never counts and is no change of flue in the new one. But if its timestamp runs backward or into the future by more than 50 ms, its meter has to sync before the next draft.
- A meter is trusted not to go back to a finished number. If it does, a move to another flue is only noticed at its next reading with a later number.
- An answer is only compared with the partner's latest accepted sync, and never with an answer that was set aside. One that's `late` shows nothing, and one that comes after the finish doesn't withdraw the result.
- A finish needs `--min-drafts` drafts. A finish that isn't `late` uses up its SEQ and counts as hearing from its meter, whatever its status. A `report` doesn't count as that.
- A job keeps the latest result for each of at most 32 flues. A withdrawal frees that flue's place, and doesn't restore the result before it.
- A result is withdrawn by a reading of another flue that's marked with its measurement, and has a SEQ below the highest that the server had from that meter at the finish. That holds however many measurements have followed, but only while that meter has the position. If the result has already been replaced, the reading just gets `late`, and no `withdrawn` is sent.
- The draft is the roof's pressure less the hearth's, so a flue that draws has a positive draft.
- The server learns of a change of flue only from readings. If every reading from a short visit to another flue is lost, nothing is refused. If one arrives late, the measurement is refused then, and drafts that were sent meanwhile aren't taken back.
- An overtaken reading is neither relayed nor paired, so a network that reorders costs drafts. It still shows which flue its meter was on. Readings from before a meter took its position, or from before its last refused change of flue, show nothing.
- The reading that shows a change of flue doesn't count. Its operator needs a fresh one too.
- A reading is judged against the partner's waiting reading with the nearest timestamp. Different flues and clocks are reported then, even if the two are outside the window. If they'd make a draft, the meters' latest accepted syncs are judged too, so one that's too slow or over a minute old spoils a reading that was already waiting.
- A clock answer is slow if its round trip is more than half of `--max-skew`. It's set aside, as `slow`, if its meter has the position, and that meter's last accepted sync wasn't slow and had its probe sent at most 30 seconds before this answer arrived. It still uses up its SEQ, counts as hearing from its meter, and moves the meter to its address.
- A meter whose clock is unknown gets `slow` like any other, and its clock stays unknown. So if all its answers are slow, it may take 30 seconds to get `synced`.
- A meter that has never synced has no position, so its readings aren't relayed. Only that meter is told, by `unsynced`, and the partner just sees `waiting`.
- If a meter's sync is over a minute old, or its timestamps run backward or into the future by more than 50 ms, its readings are refused as `clocks-unknown` until it gets `synced` again.
- What's forgiven counts whichever clock is ahead, and the two meters' amounts add up. It never changes a `clocks-differ`. A waiting reading keeps the amount that it arrived with, even after a sync, and expires that much sooner.
- A meter is trusted to sync at once when its clock is set. If it doesn't, a clock that slips back looks like a slow network, and gets drafts until a clock answer shows the slip, which refuses them if it's over the limit.
- A lost draft isn't sent again, though it's in the result. Nor is a lost `withdrawn`, which only shows as a result that's missing from a `report`.
- Anyone who can reach the server and knows a job's name may take a free position in it, or a held one if they know its meter's name too, and can then finish measurements and read the results. Its holder is shut out, and the partner isn't told if the name is the same. Ten addresses can use up all 10,000 jobs.
- A probe has to be answered within 5 seconds, from the address that it was sent to. A meter whose address changes syncs again under the same name, and keeps its position. A reading from any address but the one where it last got `synced` or `slow` is as good as lost.
- An address that hasn't answered a probe is never sent more bytes than it sent, so a `sync` without its padding may get no reply.
- Another meter can take a position once its holder has been silent for 30 seconds, which abandons the measurement. So two meters can't swap ends sooner: an answer gets `taken` before it can be `late`, and that doesn't count as hearing from its meter.
- A meter is known only by its name. One that restarts under a new name is another meter, even at the same address.
- A job keeps its newest 128 unpaired readings, so a meter that takes 100 a second can only be paired with readings that arrive within about 3 seconds. Nobody is told when a waiting reading expires or is dropped.
- A job is forgotten about ten minutes after both meters fall silent, or 12 hours if it has a result. It counts toward the quotas until then.
