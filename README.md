# Flue Inspection Relay

This is a UDP server for two inspectors who test a chimney together, one on the roof and one at the hearth. Each has a handheld meter that sends it pressure readings. The server passes each reading on to the partner, pairs readings that were taken close together, and sends both people the *draft*. That's the roof's pressure less the hearth's, so a flue that draws has a positive draft.

A chimney can have several smoke passages, called *flues*. A draft means nothing unless both people were on the same flue at about the same time. So if they're on different flues, or either changes flue, or their meters' clocks may be too far apart, the server tells both why there's no result.

If you inspect chimneys, read [Measuring a flue](#measuring-a-flue) and [Limits that a crew can meet](#limits-that-a-crew-can-meet). If you build a meter, read [The protocol](#the-protocol) and [Rules for a meter](#rules-for-a-meter).

## Measuring a flue

1. Agree on a name for the *job* that no other crew has used in the last 12 hours. Set both meters to that name, one as `roof` and the other as `hearth`.
2. Each meter *syncs*, which takes its position in the job and shows the server its clock. It goes on doing that by itself.
3. Go to the same flue, set its number on both meters, and take readings together. Each pair gives you both a draft. The drafts so far make up the current *measurement*, which lasts until it's finished or refused.
4. Once you have enough drafts, which is three by default, either of you *finishes* the measurement. You both get the flue's *result*, which is the count, mean, lowest and highest of its drafts. Stay on the flue until your meter shows it.
5. Go on to the next flue. The job keeps each flue's latest result, so you can measure one again to replace it.
6. Ask for a *report* before you write the figures down. It lists the results that still stand.

If the server *refuses* a measurement, it tells you both why, and its drafts are void. Put the cause right, and both take fresh readings. Moving to another flue without finishing is refused once for each of you. If a late reading shows that one of you was on another flue during a measurement that you've finished, its result is *withdrawn*, and you have to measure that flue again.

## Running it

Build the server and start it. It prints `listening on 127.0.0.1:7400`, and runs until you stop it.

    stet build
    tmp/main --listen 127.0.0.1:7400

In another terminal, run the demo, which needs bash 5. It plays both meters.

    ./demo.sh 7400

It prints each line that a meter sends after `>`, and each that it hears after `<`. The job's name, the tokens, the times and the measurement's numbers differ on each run.

      roof > sync elm-st-5767 roof m-roof
      roof < probe elm-st-5767 BfTni44LXBeS0LMLb0yplkMDqPwCkxQ-zB8lko3q7mmiZkdV6KJJRvM3uGyYlg326Q
      roof > clock elm-st-5767 roof m-roof 1 1799294529130 BfTni44LXBeS0LMLb0yplkMDqPwCkxQ-zB8lko3q7mmiZkdV6KJJRvM3uGyYlg326Q
      roof < ack elm-st-5767 1 synced 306372640
    hearth > sync elm-st-5767 hearth m-hearth
    hearth < probe elm-st-5767 BU9qV7Kfuv5i8pSxgDxW8pOAjutovLGcj3EL_V-ofuDSQa9donFP1j0d9P8KsJItgw
    hearth > clock elm-st-5767 hearth m-hearth 2 1799294529135 BU9qV7Kfuv5i8pSxgDxW8pOAjutovLGcj3EL_V-ofuDSQa9donFP1j0d9P8KsJItgw
    hearth < ack elm-st-5767 2 synced 306372640

      roof > reading elm-st-5767 roof m-roof 3 306372640 1 1799294529138 -500
      roof < ack elm-st-5767 3 waiting 306372640
    hearth < relay elm-st-5767 roof 3 306372640 1 1799294529138 -500

      roof > reading elm-st-5767 roof m-roof 4 306372640 2 1799294529143 -400
      roof < ack elm-st-5767 4 refused 306372641 flue-changed roof 1 2
    hearth < relay elm-st-5767 roof 4 306372640 2 1799294529143 -400
      roof < refused elm-st-5767 306372641 flue-changed roof 1 2
    hearth < refused elm-st-5767 306372641 flue-changed roof 1 2

      roof > reading elm-st-5767 roof m-roof 5 306372641 2 1799294529153 -400
      roof < ack elm-st-5767 5 waiting 306372641 flue-changed roof 1 2
    hearth < relay elm-st-5767 roof 5 306372641 2 1799294529153 -400

    hearth > reading elm-st-5767 hearth m-hearth 6 306372641 2 1799294529160 -12900
    hearth < ack elm-st-5767 6 paired 306372641 flue-changed roof 1 2
      roof < relay elm-st-5767 hearth 6 306372641 2 1799294529160 -12900
      roof < draft elm-st-5767 306372641 2 12500 5 6
    hearth < draft elm-st-5767 306372641 2 12500 5 6

      roof > reading elm-st-5767 roof m-roof 7 306372641 2 1799294529170 -450
      roof < ack elm-st-5767 7 waiting 306372641 flue-changed roof 1 2
    hearth < relay elm-st-5767 roof 7 306372641 2 1799294529170 -450

    hearth > reading elm-st-5767 hearth m-hearth 8 306372641 2 1799294529176 -12450
    hearth < ack elm-st-5767 8 paired 306372641 flue-changed roof 1 2
      roof < relay elm-st-5767 hearth 8 306372641 2 1799294529176 -12450
      roof < draft elm-st-5767 306372641 2 12000 7 8
    hearth < draft elm-st-5767 306372641 2 12000 7 8

      roof > reading elm-st-5767 roof m-roof 9 306372641 2 1799294529187 -500
      roof < ack elm-st-5767 9 waiting 306372641 flue-changed roof 1 2
    hearth < relay elm-st-5767 roof 9 306372641 2 1799294529187 -500

    hearth > reading elm-st-5767 hearth m-hearth 10 306372641 2 1799294529192 -11501
    hearth < ack elm-st-5767 10 paired 306372641 flue-changed roof 1 2
      roof < relay elm-st-5767 hearth 10 306372641 2 1799294529192 -11501
      roof < draft elm-st-5767 306372641 2 11001 9 10
    hearth < draft elm-st-5767 306372641 2 11001 9 10

    hearth > finish elm-st-5767 hearth m-hearth 11 306372641
    hearth < ack elm-st-5767 11 finished 306372642 finished 2
      roof < result elm-st-5767 306372641 2 3 11834 11001 12500
    hearth < result elm-st-5767 306372641 2 3 11834 11001 12500

The roof starts on flue 1 and moves to flue 2, so the first measurement is refused. Both then take three pairs of readings on flue 2, and the hearth finishes. The result is three drafts with a mean of 11834 millipascals, a lowest of 11001 and a highest of 12500.

| Option | Default | Meaning |
|-|-|-|
| `--listen HOST:PORT` | | Where meters send their datagrams |
| `--max-skew` | `500ms` | The most that the two clocks may differ by. It has to be more than the sum of the two meters' round trips, up to 28 ms for rounding and drift, and up to 50 ms that's forgiven for each meter, or the server can never tell. A clock answer that takes more than half of it is slow |
| `--window` | `2s` | The most that a pair's timestamps may differ by |
| `--expiry` | `10s` | How long after it's taken a reading can be paired |
| `--min-drafts` | 3 | How many drafts a measurement needs before it can be finished. At least 1 |
| `--max-jobs` | 10000 | How many jobs can be in progress |
| `--max-jobs-per-address` | 1000 | How many of them one IPv4 address or IPv6 /48 can have opened |

If an option is out of range, the server names it on standard error and exits with 2.

## Limits that a crew can meet

The times here are for the default options.

**These can leave you a wrong figure.**
- The two meters' pressures aren't zeroed against each other. If one reads high, every draft is out by that much.
- `--window` should be under half the time between a meter's readings, or one lost reading can put the later pairs out of step. With readings a second apart, gusts then turned a steady draft of 12000 into drafts of 2000 and 22000, which `--window 400ms` prevents.
- The window compares the meters' own timestamps, and makes no allowance for a known skew between their clocks. Readings that were taken together may not pair, and ones that were further apart than the window may.
- A second crew that uses a job's name inherits its results, until the job is forgotten.
- The server only learns of a change of flue from readings. It misses one if the readings that show it are lost, arrive after their meter has changed address or been replaced, or are marked with a measurement that's already finished.
- A meter is trusted to sync at once when its clock is set. If it doesn't, a clock that slips back looks like a slow network, and gets drafts until a clock answer shows the slip. A slow answer can hide a slip, and network delay can hide part of a step forward.

**These can cost you a measurement,** though you did nothing wrong.
- About ten seconds of poor signal at a routine sync can cost one, as can a slow sync after a lost one. A slow answer is only set aside for 30 seconds after a quick one. Once it's accepted, the server can't tell whether the clocks agree, and a quick sync doesn't repair a reading that was taken meanwhile.
- Two syncs that are each just short of slow can do the same, if they were delayed in opposite directions.
- A timestamp that's out by more than 50 ms can cost one, even if the clocks are well within the limit. So can a reading that runs backward by less, if it's also about half a second late.
- After a minute without a sync, a reading from that meter voids the measurement, even one that's too old to count.
- A late reading from a measurement that was already refused can void the next one, if it shows that its meter has changed flue.
- A meter that restarts has a new name, so it's shut out for 30 seconds, and then the drafts so far are lost. Inspectors who swap ends with their meters wait as long.

**Some things are lost without a word.**
- A reading that's overtaken by its meter's next datagram is neither relayed nor paired, so a network that reorders costs drafts.
- A job keeps its newest 128 unpaired readings, so a meter that takes 100 a second can only be paired with readings that arrive within about 3 seconds. Nobody is told when a waiting reading expires or is dropped.
- A meter that has never synced has no position, so its readings aren't relayed. Only that meter is told, and its partner just sees `waiting`.
- A lost draft isn't sent again, though it's in the result. Nor is a lost `withdrawn`, which only shows as a result that's missing from a report.
- Nothing is saved, so a restart of the server loses every result, and a report is then just empty.
- A job is forgotten once both meters have been silent for ten minutes, or 12 hours if it has a result. Until then it keeps the results of up to 32 flues.

**There are no accounts and no encryption,** so run the server on a network that you trust.
- Anyone who can reach it and knows a job's name may take a free position, or a held one if they know its meter's name too. They can then finish measurements and read the results. The holder is shut out, and the partner isn't told if the name is the same.
- A departed meter's address still hears its job, until another meter takes the position or the job is forgotten. Whoever gets that address next is sent the partner's readings and the results.
- Ten addresses can use up all 10,000 jobs.

## The protocol

This section says what the server does. The next one says what a meter has to do.

### Datagrams

A datagram is one line of words, of at most 512 bytes. One that can't be read gets no reply.

| A meter sends | The server replies |
|-|-|
| `sync JOB POSITION METER`, padded with spaces to 160 bytes | `probe JOB TOKEN` |
| `clock JOB POSITION METER SEQ TIME TOKEN`, as soon as it has the probe | `ack` or `error` |
| `reading JOB POSITION METER SEQ MEASUREMENT FLUE TIME PRESSURE` | `ack` or `error` |
| `finish JOB POSITION METER SEQ MEASUREMENT` | `ack` or `error` |
| `report JOB POSITION METER` | Each `result`, in rising order of flue, and then `reported JOB COUNT`. Anyone but the position's holder, at its address, gets no reply |

- JOB and METER are 1 to 32 letters, digits, `-`, `_` or `.`.
- POSITION is `roof` or `hearth`, and FLUE is a whole number.
- SEQ numbers a meter's clock answers, readings and finishes in one rising series.
- MEASUREMENT is a measurement's number. A job's first one is random, and each refusal or finish adds one.
- TIME is the meter's clock in milliseconds since 1970.
- PRESSURE is in millipascals, as a signed 32-bit integer.
- TOKEN is good for five seconds, from the meter and the address that it was sent to.

An address that hasn't answered a probe is never sent more bytes than it sent, so a `sync` without its padding may get no reply.

| The server sends | To | Meaning |
|-|-|-|
| `ack JOB SEQ STATUS MEASUREMENT [REASON]` | the sender | The current measurement, and how the one before it ended |
| `error JOB SEQ unsynced\|taken\|full` | the sender | It has to sync, another meter has the position, or there are too many jobs |
| `relay JOB POSITION SEQ MEASUREMENT FLUE TIME PRESSURE` | the partner | Any reading that isn't `late` or an `error` |
| `draft JOB MEASUREMENT FLUE DRAFT ROOF_SEQ HEARTH_SEQ` | both | The roof's pressure less the hearth's |
| `refused JOB MEASUREMENT REASON` | both | All readings so far are void, and fresh ones need this new number |
| `result JOB MEASUREMENT FLUE COUNT MEAN LOWEST HIGHEST` | both, or the asker | The figures for all of a finished measurement's drafts, even any that were lost. MEAN is rounded to the nearest millipascal, halves away from zero |
| `withdrawn JOB MEASUREMENT flue-changed POSITION FROM TO` | both | That measurement's result, for flue TO, is void, since a reading from flue FROM has come to light |

For a clock answer or a reading, STATUS is `synced`, `slow` (the answer was set aside, see below), `waiting`, `paired`, `refused`, `expired`, `abandoned` (it isn't from the current measurement) or `late` (the server already has this SEQ or a higher one). But a reading that shows a change of flue is `refused`, once, even when a later datagram has overtaken it.

For a finish, it's the first of these that applies. Only `finished` ends the measurement.
1. `late` or `abandoned`, as above.
2. `too-few`, if the measurement has fewer drafts than `--min-drafts`.
3. `full`, if the job would have results for more than 32 flues.
4. `finished`.

REASON is `flue-changed POSITION FROM TO`, `different-flues ROOF HEARTH`, `clocks-differ AT_LEAST_MS`, `clocks-unknown` or `meter-changed POSITION`. After a finish, an `ack` has `finished FLUE`, and no `refused` is sent.

### Positions

A meter takes a position by answering a probe, and the server then reaches it at that address. If its address changes, it syncs again under the same name, and keeps the position. A reading or a finish from any other name or address gets `unsynced`. Another meter gets `taken` until the holder has been silent for 30 seconds. After that it takes over, and the measurement is refused as `meter-changed`.

A meter that syncs as one position gives up the job's other one, if its name holds that, and another meter can take it at once. The measurement is refused once, as `meter-changed` with the position that it took, and the results stay. An answer that gets `taken` gives up nothing. One that would move a meter gets `late` instead, unless its SEQ is above all that the server has had from that meter. NOTES.md says which those are.

### The next flue

A finish voids the waiting readings, and each meter's first reading with a later number may name any flue. A reading that's marked with the finished measurement, or an earlier one, never counts. But if it's marked with the finished one, names another flue, and has a SEQ below the highest that the server had from its meter at the finish, then it gets `late`, and that result is withdrawn if the job still has it.

### Clock skew

A meter read its clock at some moment between the probe and its answer, which gives a range for how far that clock is from the server's. The range widens by 200 parts per million for drift, and is dropped after a minute, when the meter's readings are refused as `clocks-unknown` until it gets `synced`. Two clocks agree if they're within the limit wherever in their ranges they are, and differ if they can't be. Otherwise the server can't tell. A draft needs them to agree both as they were at its readings and by their latest syncs.

Once a measurement has a draft, each answer that gets `synced` or `slow` is compared with the partner's latest sync, however old that is, allowing for its drift. If the clocks differ, the measurement is refused at once as `clocks-differ`, and both are told. The `ack` keeps its status, and has the new number and reason. A finish doesn't look at the clocks.

### Slow answers

A clock answer is slow if its round trip, from the probe's sending to the answer's arrival, is more than half of `--max-skew`. It's set aside, with the status `slow`, if its meter's last accepted sync wasn't slow, and that sync's probe was sent at most 30 seconds before this answer arrived. `unsynced`, `full`, `taken` and `late` come first, and any other answer is `synced`, however slow it is.

An answer that's set aside isn't an accepted sync, so it's never a meter's "latest sync" on this page. The server goes on using the earlier one, whose minute isn't extended. Unless the answer is one that refuses it, the measurement keeps its number, drafts and waiting readings, and the partner hears nothing. The answer still uses up its SEQ, counts as hearing from its meter, and moves the meter to the address that it came from.

### A clock that was set

There are three signs that a meter's clock was set:
- A reading's timestamp lies in the future, wherever in its sync's range the clock is.
- A reading's or a `slow` answer's timestamp runs backward, which means that it's behind its meter's highest, from its last `synced` answer onward.
- A `slow` answer's range misses the earlier sync's.

After a sign of more than 50 ms, that meter's readings and any pair are refused as `clocks-unknown` until it gets `synced`. An answer that gives such a sign still gets `slow`.

Up to 50 ms is forgiven in each sign. Until the meter's next `synced`, its largest sign counts against `--max-skew` for drafts, so a pair that might then be over the limit is `clocks-unknown`. A reading that runs backward can count for more, as NOTES.md explains.

## Rules for a meter

The server can't make a meter follow these rules. One that doesn't may lose measurements, or show a figure that's void.

### What to send

- A meter picks a new random name whenever it starts.
- Its SEQ rises with each `clock`, `reading` or `finish`. A datagram that's sent again has to be unchanged.
- It marks a reading with its current measurement **when it took the reading**, and a finish with the one when its operator asked to finish.
- Its clock has to tick at least every 50 ms.

### When to sync

A meter syncs before its first reading, about every 20 seconds after that, and after `unsynced` or `clocks-unknown`. After `slow`, it syncs again at once. If its clock is set, it has to get `synced` again, and not just `slow`, before it takes another reading.

### Which measurement is current

The network can delay or repeat the server's datagrams too. So a meter should show a draft only if it's from its current measurement, and only once for its two SEQs. That measurement is the highest number that it has had in an `ack` or `refused`, except that a `result` for its current measurement moves it on by one. A meter that misses the `result` learns the new number from its next `ack`, and can get the line by `report`.

A job's numbers start afresh if the server restarts or forgets it. So whenever its number changes, a meter notes the last SEQ that it has used. It always takes the number in an `ack` for a higher SEQ, even a lower number, and even one that it has left. No other line lowers its number. A late line from before a restart can give it an old number, but the `ack` of its next new datagram puts that right. Otherwise the job's numbers only rise, so such an `ack` never takes it back.

### Making sure of a finish

A finish can be lost, or overtaken by its meter's next datagram, such as a routine sync. Going on to another flue would then void the drafts. The finish didn't take effect if its `ack`, or one for a later SEQ, still has the MEASUREMENT that it named, as in `ack j 22 late N`. A copy would only get `late` too, so the meter has to finish again **with a new SEQ**, and the same MEASUREMENT. It does the same if no `ack` comes, or once it has synced after `unsynced`. That never finishes a measurement twice.

It doesn't leave the flue until it has one of these:
- That measurement's `result`.
- An `ack` with another number, for its first finish or a later SEQ. That measurement has ended, and it was finished if the `ack` has the next number and `finished FLUE`. Otherwise a `report` shows whether it has a result, or the flue has to be measured again.
- `too-few` or `full`, which its operator has to deal with. Just finishing again won't help.

### Which result to show

For each flue, a meter remembers the highest MEASUREMENT that it has had in a `result` or a `withdrawn`, whose flue is TO. It only shows a `result` whose number is higher than that, in place of the one before. A `withdrawn` clears the flue, unless the result that's shown has a higher number. So a line that arrives late never brings back a replaced or withdrawn result. It sets aside a line whose number is above its current measurement until that catches up. If its current measurement goes down, it forgets those of these numbers and lines that are above the new one, and asks for a `report`.

A `result` or a `withdrawn` can also be lost. So before its figures are written down, a meter should ask for a `report`, and keep just the results in the answer. It asks again unless it gets `reported` and that many flues. A report's lines look like any others, so to be sure that no old one is among them, it can sync from a new port and ask from there.

## What's proved

These hold for a job as long as the server remembers it, whatever order its datagrams arrive in. They cover the way from a parsed datagram to the lines that are handed to the socket, and nothing else in the program sends.

They share these limits:
- A reading is turned away unless it arrives from its position's holder, at its current address. So a change of flue is missed if the only reading that shows it is lost, or arrives after its meter has moved or been replaced.
- A reading that's marked with a finished measurement, or an earlier one, says nothing about which flue its meter is on now.
- They only cover a clock answer once it has passed the check of its token and the five-second limit. That a good answer passes, and that the replies to it are sent, is only tested. Those replies include its `meter-changed` or `clocks-differ` refusal.
- A meter is "silent" unless it sends a clock answer, a reading or a finish with a new, higher SEQ. Asking for a probe or a `report` doesn't count.

**Drafts**
- A draft is only sent for one reading from each end, from the flue of both meters' newest readings, within the window and unexpired. It's sent to both. The draft is the difference of their pressures.
- A draft's readings come from meters with different names. No name ever holds both positions, and a meter's waiting readings are void once it leaves or loses its own.
- A draft is only sent if the clocks agree, both as they were when its readings arrived and by the meters' latest syncs, which are at most a minute old. Clocks that agree really are within the limit, for any network delay, if neither has been set since its sync, and each ticks every millisecond and drifts by at most 200 parts per million. A clock that slips unnoticed can still get drafts, and they're in the result unless an answer shows the difference before the finish.
- A reading never counts if, when it arrives, its meter's sync is over a minute old, or its timestamp runs backward or lies in the future by more than 50 ms.
- A sign of up to 50 ms leaves a clock known, and widens its range by the largest such sign until its meter gets `synced`. There's only a draft if the clocks are within the limit wherever in those wider ranges they are. A clock that stamps a reading backward is never behind that reading's range, however far it was set. But network delay can hide part of a step forward, and a slow answer part of a step either way.
- A draft is sent if a reading has a match waiting and nothing is wrong. That means it's its meter's latest datagram, is unexpired, is from the current measurement and its meter's flue, and has a known clock, that the latest syncs agree even with what's forgiven, and that no unexpired reading of the partner's is waiting with another flue or a clock that may be too far off. With no match it waits, until it's paired, expires, is voided or is the oldest of 128.

**Slow answers**
- An answer is set aside just when the conditions above hold. That leaves the results and the meter's latest sync as they are, so no run of slow answers keeps a sync in use for drafts past its minute. Unless there's a draft and it shows that the clocks differ, it leaves the measurement alone too, and only the sender gets a reply. The answer uses up its SEQ, counts as hearing from its meter and moves it.
- Such an answer costs no draft if its range overlaps the earlier sync's, and its meter's timestamps never run backward, taking its readings and clock answers together in order of SEQ. Neither network delay nor drift of up to 200 parts per million can stop the ranges from overlapping.
- If they miss, or the answer's timestamp runs backward, by more than 50 ms, that clock is unknown until its meter gets `synced`, whether or not it was really set. A reading before then can cost the measurement.
- If an answer that's set aside shows the two clocks to differ, they no longer agree, even if it's forgiven.

**Changes of flue, and late datagrams**
- If two of a meter's readings name different flues, that's refused as a change of flue, whichever arrives first, and even if a clock answer has overtaken them. Readings from before its last refused change, the last finish or the time that it took its position are left out.
- Both are told of every refusal. It voids the waiting readings, and after it no reading that's marked with an earlier measurement is in a draft.
- A reading that's repeated or overtaken never counts, and no reading is in two drafts. If a later reading overtook it, it changes nothing unless it shows a change of flue.
- A job's first measurement is drawn at random from at least a billion numbers.

**Results**
- A result is the count, rounded mean, lowest and highest of exactly the drafts that were sent in one measurement, which are all from its flue. A refusal or a finish moves on to a higher number with no drafts, so a refused measurement has no result, and no draft is in two.
- A finish has the first outcome in the list above that applies, and only a result ends the measurement. One that's repeated or overtaken changes nothing.
- Drafts never become a result once a later `synced` or `slow` answer has shown that its clock differs from the partner's latest sync. If there's no draft yet, or the answer doesn't show a difference over the limit, it never refuses the measurement as `clocks-differ`.
- After a finish neither meter has a flue, so its next one is no change. A reading that's marked with that measurement, or an earlier one, leaves the new one's number, drafts and waiting readings as they are.
- A kept result only changes when its flue is finished again or it's withdrawn, and both are sent the line that says so. It's withdrawn just when a late reading from the position's holder meets the conditions above. Only a finish of the current measurement adds a result, and a job has at most 32.
- A `report` gives the holder each kept result in order of flue, and their count. It changes nothing, and nobody else hears of it.

**Who hears what**
- A reading is only relayed to the partner's address, and always is if it's its meter's latest datagram and there's a partner. Drafts, refusals, results and withdrawals go only to the job's meters or the sender, and no datagram changes another job.
- A position's address only changes when a meter syncs from there with a token that passes the check. It has to give the holder's name and a higher SEQ, unless the position is free or its holder has been silent for 30 seconds. Anyone who knows that name can do so. A position is freed, and loses its address, just when its holder's name takes the other one.
- A meter that's turned away is only told `taken`. A reading or a finish from anyone but a position's holder, at its address, only gets `unsynced`, whatever the job holds, and a `report` gets nothing. None of those changes the job, except that the SEQ of a `taken` answer from the other position's holder is noted, so that its copy can't move that meter.

The sweep for idle jobs only forgets one whose meters have both been silent for ten minutes, or 12 hours if it has a result, and changes no other. Parsing a datagram never panics.

**Where the proofs stop.** They take a datagram's words as the parser gives them, and know a reply by its first word and the function that wrote it. They believe the server's clock, its random numbers and the check of a token. They don't say that a reply arrives, or how long it takes, and other than the parser's, they don't rule out a panic. A panic while the relay handles a datagram drops that datagram and changes no job.

## What's only tested

These are checked by tests, on some inputs, and aren't proved:
- Messages are parsed and worded as this page says, including the numbers in a `draft` or `result` line, and the status in an `ack`.
- The options and their defaults reach the server, and one that's out of range stops it from starting.
- A good answer to a probe is taken, and its replies are sent. A token is only good for its own meter and address, for five seconds, and a stranger is sent no more than it sent.
- Right clocks whose timestamps are up to 50 ms stale, as from a coarse tick, lose no drafts with the default options, when readings take up to 200 ms to arrive.
- When a slow answer's timestamp runs backward, that step is added to how far behind its clock may already be.
- Different flues, or clocks that are or may be too far apart, get a refusal with the right reason. It's proved that they get no draft.
- The quotas hold, and idle jobs do get forgotten.
- Old measurements stay dead after a restart, or once their job is forgotten. That rests on the random first number, so it's very likely and not certain.

Two tests play meters through a network that loses, repeats and reorders, and judge each draft and change of flue by what really happened. One runs the rules alone, and also works out which clock answers should be set aside. The other runs the whole server with two crews and a stranger, and also checks who hears each line. It's run again with crews that finish flues, and works out every result, withdrawal and report for itself.

A script fills the built server with 10,000 jobs and 1.3 million readings, and checks that a request for a new job is still quick among 30,000. Another gives 32 results to each job in a full server, and finishes a measurement of 50,000 drafts.

Meters aren't part of this program, but one that follows this page's rules for its current measurement and its finishes is tested against the server, with late lines, restarts and overtaken finishes.

## The code

The rules are in src/, where each of these is built on those before it: clocks, meter_clock, pairing, tally, measurement, results and job. The job has a part in src/job/ for each of its subjects. Then wire has the format, probes has the tokens, relay has the table of jobs and who is told what, server has the socket, and main has the options.

| Tests | What they run |
|-|-|
| The .tests file beside a module or a part | Its rules, with no network |
| src/bad_network.tests and src/rough_clocks.tests | A job's rules, on random datagrams and clocks |
| src/main.tests and src/scenes/ | The real server on a simulated network, with a file for each subject. Their helpers are in datagrams.tests and meters.tests |
| test/ | The built server on real sockets, with the demo and the largest loads |

To check a change, run `stet prove --thorough` and then `stet test --thorough --scripts`.
