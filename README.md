# Flue Inspection Relay

A UDP server for two inspectors who test a chimney together, one on the roof and one at the hearth. It relays each pressure reading to the partner, pairs readings that were taken close together, and sends both the draft. If they're on different flues, or either changes flue, or their meters' clocks may be too far apart, it tells both why there's no result.

## Running it

    stet build
    tmp/main --listen 127.0.0.1:7400

In another terminal, `./demo.sh 7400` plays both meters and prints every datagram. It needs bash 5.

| Option | Default | Meaning |
|-|-|-|
| `--listen HOST:PORT` | | Where meters send their datagrams |
| `--max-skew` | `500ms` | The most that the two clocks may differ by. It has to be more than about the sum of the two meters' round trips, or the server can never tell |
| `--window` | `2s` | The most that a pair's timestamps may differ by |
| `--expiry` | `10s` | How long after it's taken a reading can be paired |
| `--max-jobs` | 10000 | How many jobs can be in progress |
| `--max-jobs-per-address` | 1000 | How many of them one IPv4 address or IPv6 /48 can have opened |

Nothing is saved. There are no accounts and no encryption, so run it on a network that you trust.

## The protocol

A datagram is one line of words, of at most 512 bytes. One that can't be read gets no reply.

| A meter sends | The server replies |
|-|-|
| `sync JOB POSITION METER`, padded with spaces to 160 bytes | `probe JOB TOKEN` |
| `clock JOB POSITION METER SEQ TIME TOKEN`, as soon as it has the probe | `ack` or `error` |
| `reading JOB POSITION METER SEQ MEASUREMENT FLUE TIME PRESSURE` | `ack` or `error` |

- JOB and METER are 1 to 32 letters, digits, `-`, `_` or `.`. A meter picks a new random name whenever it starts.
- POSITION is `roof` or `hearth`, and FLUE is a whole number.
- SEQ rises with each `clock` or `reading`. A datagram that's sent again has to be unchanged.
- MEASUREMENT is the number in the last `ack` or `refused` that the meter had **when it took the reading**.
- TIME is the meter's clock in milliseconds since 1970, and PRESSURE is in millipascals, as a signed 32-bit integer.

A meter syncs before its first reading, about every 20 seconds after that, and after `unsynced` or `clocks-unknown`. If its clock is set, it has to get `synced` again before it takes another reading.

| The server sends | To | Meaning |
|-|-|-|
| `ack JOB SEQ STATUS MEASUREMENT [REASON]` | the sender | The current measurement, and why the one before it was abandoned |
| `error JOB SEQ unsynced\|taken\|full` | the sender | It has to sync, another meter has the position, or there are too many jobs |
| `relay JOB POSITION SEQ MEASUREMENT FLUE TIME PRESSURE` | the partner | Any reading that isn't `late` or an `error` |
| `draft JOB MEASUREMENT FLUE DRAFT ROOF_SEQ HEARTH_SEQ` | both | The roof's pressure less the hearth's |
| `refused JOB MEASUREMENT REASON` | both | All readings so far are void, and fresh ones need this new number |

STATUS is `synced`, `waiting`, `paired`, `refused`, `expired`, `abandoned` (it isn't from the current measurement) or `late` (the server already has this SEQ or a higher one). But a meter's newest reading is `refused` if it shows a change of flue, even when a `clock` has overtaken it.

REASON is `flue-changed POSITION FROM TO`, `different-flues ROOF HEARTH`, `clocks-differ AT_LEAST_MS`, `clocks-unknown` or `meter-changed POSITION`.

The network can delay or repeat the server's datagrams too. So a meter should show a draft only if it's from the current measurement, and only once for its two SEQs.

**Clock skew.** A meter read its clock at some moment between the probe and its answer, which gives a range for how far that clock is from the server's. The range widens by 200 parts per million for drift, and is dropped after a minute. Two clocks agree if they're within the limit wherever in their ranges they are, and differ if they can't be. Otherwise the server can't tell.

## What's proved

These hold for a job as long as the server remembers it, whatever order its datagrams arrive in.

- A draft's two readings are one from each end, from the flue that both meters last reported, within the window and unexpired. The draft is the difference of their pressures.
- Their clocks' ranges are within the limit in the worst case. A range holds the true offset for any network delay, if the clock wasn't set and drifts by at most 200 parts per million.
- A meter's newest reading, if it's from another flue than its last, is refused with that reason. Every refusal voids the waiting readings, and after it no reading that's marked with an earlier measurement is in a draft.
- A reading that's repeated, or overtaken by a later one, changes nothing, and no reading is in two drafts.
- The replies to a reading include its draft or refusal for both meters' addresses, and go to nobody but the sender and those addresses.
- Parsing a datagram never panics.

## What's only tested

The wording and parsing of messages, the probes' tokens and timing, which address a meter has, the relaying of readings, and that good readings do get a draft. So are noticing a clock that has jumped, the quotas, forgetting idle jobs, and that old datagrams stay dead after a restart. One test plays two meters through a network that loses, repeats and reorders, and judges each draft by what really happened. Another fills the built server with 10,000 jobs and 1.3 million readings.

## The code

In src/, the rules are in clocks, pairing, measurement and job, each built on those before it. wire has the format, probes has the tokens, relay has the table of jobs, and server has the socket.
