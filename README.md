# Flue Inspection Relay

A UDP server for two inspectors who test a chimney together, one on the roof and one at the hearth. It relays each pressure reading to the partner, pairs readings that were taken close together, and sends both the draft. If they're on different flues, or either changes flue, or their meters' clocks may be too far apart, it tells both why there's no result.

## Running it

    stet build
    tmp/main --listen 127.0.0.1:7400

In another terminal, `./demo.sh 7400` plays both meters and prints every datagram. It needs bash 5.

| Option | Default | Meaning |
|-|-|-|
| `--listen HOST:PORT` | | Where meters send their datagrams |
| `--max-skew` | `500ms` | The most that the two clocks may differ by. It has to be more than the sum of the two meters' round trips, and up to 28 ms for rounding and drift, or the server can never tell |
| `--window` | `2s` | The most that a pair's timestamps may differ by |
| `--expiry` | `10s` | How long after it's taken a reading can be paired |
| `--max-jobs` | 10000 | How many jobs can be in progress |
| `--max-jobs-per-address` | 1000 | How many of them one IPv4 address or IPv6 /48 can have opened |

Nothing is saved. There are no accounts and no encryption, so run it on a network that you trust.

## The protocol

A datagram is one line of words, of at most 512 bytes. One that can't be read gets no reply.

| A meter sends | The server replies |
|-|-|
| `sync JOB POSITION METER`, padded with spaces to 160 bytes | `probe JOB TOKEN` |
| `clock JOB POSITION METER SEQ TIME TOKEN`, as soon as it has the probe | `ack` or `error` |
| `reading JOB POSITION METER SEQ MEASUREMENT FLUE TIME PRESSURE` | `ack` or `error` |

- JOB and METER are 1 to 32 letters, digits, `-`, `_` or `.`. A meter picks a new random name whenever it starts.
- POSITION is `roof` or `hearth`, and FLUE is a whole number.
- SEQ rises with each `clock` or `reading`. A datagram that's sent again has to be unchanged.
- MEASUREMENT is the meter's current measurement (see below) **when it took the reading**.
- TIME is the meter's clock in milliseconds since 1970, and PRESSURE is in millipascals, as a signed 32-bit integer.

A meter syncs before its first reading, about every 20 seconds after that, and after `unsynced` or `clocks-unknown`. If its clock is set, it has to get `synced` again before it takes another reading.

| The server sends | To | Meaning |
|-|-|-|
| `ack JOB SEQ STATUS MEASUREMENT [REASON]` | the sender | The current measurement, and why the one before it was abandoned |
| `error JOB SEQ unsynced\|taken\|full` | the sender | It has to sync, another meter has the position, or there are too many jobs |
| `relay JOB POSITION SEQ MEASUREMENT FLUE TIME PRESSURE` | the partner | Any reading that isn't `late` or an `error` |
| `draft JOB MEASUREMENT FLUE DRAFT ROOF_SEQ HEARTH_SEQ` | both | The roof's pressure less the hearth's |
| `refused JOB MEASUREMENT REASON` | both | All readings so far are void, and fresh ones need this new number |

STATUS is `synced`, `waiting`, `paired`, `refused`, `expired`, `abandoned` (it isn't from the current measurement) or `late` (the server already has this SEQ or a higher one). But a reading that shows a change of flue is `refused`, once, even when a later datagram has overtaken it.

REASON is `flue-changed POSITION FROM TO`, `different-flues ROOF HEARTH`, `clocks-differ AT_LEAST_MS`, `clocks-unknown` or `meter-changed POSITION`.

The network can delay or repeat the server's datagrams too. So a meter should show a draft only if it's from its current measurement, and only once for its two SEQs. That measurement is the highest number that it has had in an `ack` or `refused`.

A job's numbers start afresh if the server restarts or forgets it. So a meter does take a lower number from the `ack` of a datagram that it first sent after it got its current one. It never goes back to a number that it has left.

**Clock skew.** A meter read its clock at some moment between the probe and its answer, which gives a range for how far that clock is from the server's. The range widens by 200 parts per million for drift, and is dropped after a minute. Two clocks agree if they're within the limit wherever in their ranges they are, and differ if they can't be. Otherwise the server can't tell. A draft needs them to agree both as they were at its readings and by their latest syncs.

## What's proved

These hold for a job as long as the server remembers it, whatever order its datagrams arrive in. They cover the way from a parsed datagram to the lines that are handed to the socket, and nothing else in the program sends.

**Drafts**
- A draft is only sent for one reading from each end, from the flue of both meters' newest readings, within the window and unexpired. It's sent to both. The draft is the difference of their pressures.
- The ranges that their clocks had when the readings arrived are within the limit in the worst case, and so are the ranges from both meters' latest syncs, which are at most a minute old. A range holds the true offset for any network delay, if the clock wasn't set and drifts by at most 200 parts per million. A reading never counts if, when it arrives, its meter's sync is over a minute old, or its timestamp runs backward or lies in the future.
- A draft is sent if a reading has a match waiting and nothing is wrong. That means it's its meter's latest datagram, is unexpired, is from the current measurement and its meter's flue, and has a known clock, that the latest syncs agree, and that no unexpired reading of the partner's is waiting with another flue or a clock that may be too far off. With no match it waits, until it's paired, expires, is voided or is the oldest of 128.

**Changes of flue, and late datagrams**
- If two of a meter's readings name different flues, that's refused as a change of flue, whichever arrives first, and even if a clock answer has overtaken them. Readings from before its last refused change, or from before it took its position, are left out.
- Both are told of every refusal. It voids the waiting readings, and after it no reading that's marked with an earlier measurement is in a draft.
- A reading that's repeated or overtaken never counts, and no reading is in two drafts. If a later reading overtook it, it changes nothing unless it shows a change of flue.
- A job's first measurement is drawn at random from at least a billion numbers.

**Who hears what**
- A reading is only relayed to the partner's address, and always is if it's its meter's latest datagram and there's a partner. Drafts and refusals go only to the job's meters or the sender, and no datagram changes another job.
- A position's address only changes when a meter syncs from there with a token that passes the check. That meter has to be the position's holder with a higher SEQ, unless the position is free or its holder has been silent for 30 seconds.
- A meter that's turned away is only told `taken`. A reading from anyone but a position's holder, at its address, only gets `unsynced`, whatever the job holds. Neither changes the job.

The sweep for idle jobs only forgets one whose meters have both been silent for ten minutes, and changes no other. Parsing a datagram never panics.

**Where the proofs stop.** They take a datagram's words as the parser gives them, and know a reply by its first word and the function that wrote it. They believe the server's clock, its random numbers and the check of a token. They don't say that a reply arrives, or how long it takes, and other than the parser's, they don't rule out a panic. A panic while the relay handles a datagram drops that datagram and changes no job.

## What's only tested

- The wording and parsing of messages, including the numbers in a `draft` line.
- That the options and their defaults reach the server.
- The probes: that a token is only good for its own meter and address, for five seconds, and that a stranger is sent no more than it sent.
- That different flues, or clocks that are or may be too far apart, get a refusal with the right reason. It's proved that they get no draft.
- The quotas, that idle jobs do get forgotten, and that old measurements stay dead after a restart or once their job is forgotten. That rests on the random first number, so it's very likely and not certain.

Two tests play meters through a network that loses, repeats and reorders, and judge each draft and change of flue by what really happened. One runs the rules alone. The other runs the whole server with two crews and a stranger, and also checks who hears each line. A script fills the built server with 10,000 jobs and 1.3 million readings, and checks that a request for a new job is still quick among 30,000.

## The code

In src/, the rules are in clocks, pairing, measurement and job, each built on those before it. wire has the format, probes has the tokens, relay has the table of jobs, and server has the socket.
