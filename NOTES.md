# Notes

## Open questions
- **When does a measurement end?** The spec doesn't say. Here it lasts until something is refused, and may give many drafts. So moving to the next flue is always refused once for each meter, even just after a draft, since the partner's next reading may already be on its way.
- **Which way round is the draft?** Here it's the roof's pressure less the hearth's, so a flue that draws has a positive draft.
- **Who may join a job?** The spec has no accounts, so anyone who can reach the server and knows a job's name may take a free position in it. Nothing is encrypted.

## Rules that must always hold
1. We're only given a draft when both of us are on the same flue.
2. If either of us changes flue, we're both told why there's no result, and only readings that we take after that count.
3. We're never given a draft if our clocks differ by more than the limit, or if the server can't tell.
4. A late or repeated datagram never brings back an abandoned measurement, and no reading counts twice.
5. A draft is the difference between one reading from each end, taken recently and close together. When there's such a pair and nothing is wrong, we get its draft.
6. Our readings go to our partner and nobody else.
