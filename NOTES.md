# Notes

## Open questions
- **When does a measurement end?** The spec doesn't say. Here it lasts until something is refused, and may give many drafts. So moving to the next flue is always refused once for each meter, even just after a draft, since the partner's next reading may already be on its way.
- **Which way round is the draft?** Here it's the roof's pressure less the hearth's, so a flue that draws has a positive draft.
- **Who may join a job?** The spec has no accounts, so anyone who can reach the server and knows a job's name may take a free position in it, or a held one if they know its meter's name too. Its holder is then shut out, and the partner isn't told. Nothing is encrypted, and ten addresses can use up all 10,000 jobs.
- **Can a meter's clock be set without the meter knowing?** Here it's trusted to sync at once. If it doesn't, a clock that slips back looks like a slow network. One that slipped 1.8 s still gets drafts until its next sync is accepted, and an answer that a reading overtakes isn't. To close that, each reading would need its own probe.
- **Should an overtaken reading be relayed and paired?** The spec says that each reading is relayed, and only bars late ones from reviving a measurement or counting twice. Here it's dropped, so a network that reorders costs drafts. Keeping it would mean remembering each SEQ, and the clock that stamped it.
- **Should a lost draft be sent again?** Here it isn't, so one operator may have a draft that the other never saw. Repeating the reading only gets `late`. The `ack` could repeat the last draft.
- **Should the partner hear of a meter that has never synced?** Here only that meter is told, by `unsynced`, and the partner just sees `waiting`. Telling both would let a forged datagram abandon a measurement.

## Rules that must always hold
1. We're only given a draft when both of us are on the same flue.
2. If either of us changes flue, we're both told why there's no result, and only readings that we take after that count.
3. We're never given a draft if our clocks differ by more than the limit, or if the server can't tell.
4. A late or repeated datagram never brings back an abandoned measurement, and no reading counts twice.
5. A draft is the difference between one reading from each end, taken recently and close together. When there's such a pair and nothing is wrong, we get its draft.
6. Our readings go to our partner and nobody else.

## Other rules
- The server learns of a change of flue only from readings. If every reading from a short visit to another flue is lost, nothing is refused. If one arrives late, the measurement is refused then, and drafts that were sent meanwhile aren't taken back.
- An overtaken reading never counts, but still shows which flue its meter was on. Readings from before a meter took its position, or from before its last refused change of flue, show nothing.
- The reading that shows a change of flue doesn't count. Its operator needs a fresh one too.
- A reading is judged against the partner's waiting reading with the nearest timestamp. Different flues and clocks are reported then, even if the two are outside the window. If they'd make a draft, the meters' latest syncs are judged too, so a sync that's slow or over a minute old spoils a reading that was already waiting.
- A meter that has never synced has no position, so its readings aren't relayed.
- If a meter's sync is over a minute old, or its timestamps run backward or into the future, its readings are refused as `clocks-unknown` until it syncs again.
- A probe has to be answered within 5 seconds, from the address that it was sent to. A meter whose address changes syncs again under the same name, and keeps its position. A reading from any address but the one that it last synced from is as good as lost.
- An address that hasn't answered a probe is never sent more bytes than it sent, so a `sync` without its padding may get no reply.
- Another meter can take a position once its holder has been silent for 30 seconds, which abandons the measurement.
- A job keeps its newest 128 unpaired readings, so a meter that takes 100 a second can only be paired with readings that arrive within about 3 seconds. Nobody is told when a waiting reading expires or is dropped.
- A job is forgotten about ten minutes after both meters fall silent.
