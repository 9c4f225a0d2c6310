# Reviews

## 2027-01-06, of 454fc96

### Bugs

**1. One slow sync can still cost a measurement, though both clocks are right.** It takes a reading that goes out between a meter's reading its clock for a probe and its sending the answer, so it will be rare. The protocol allows that order: SEQ rises, and the clock is read "at some moment between the probe and its answer".

The options are the defaults, both meters have just synced quickly, and measurement N has 20 drafts of 12000 on flue 1. The roof's next probe takes 1200 ms to reach it, at time T. Then:

| Sent | Reply |
|-|-|
| `reading j roof r 22 N 1 T+1 12000` | `ack j 22 waiting N` |
| `clock j roof r 23 T TOKEN`, and then a new `sync` | `ack j 23 slow N` |
| `reading j hearth h 22 N 1 T+42 0` | `refused j N+1 clocks-unknown`, to both |
| `clock j roof r 24 T+82 TOKEN`, a quick answer | `ack j 24 synced N+1 clocks-unknown` |
| `finish j hearth h 23 N+1` | `ack j 23 too-few N+1 clocks-unknown` |

The right answer is `draft j N 1 12000 22 22`, and then a result of 21 drafts, by rule 10 in NOTES.md and the ticket's "goes on using that earlier sync". That's what the program gives if the probe takes 10 ms and all else is the same. README.md and NOTES.md do say that a backward timestamp shows a clock that was set, but here none was.

### For the owner to decide

README.md, NOTES.md or the ticket allows each of these. Each was seen on the built program, with the default options.

These can leave a wrong figure:
- **A result is given just after a slow answer has shown a wrong clock.** The roof's clock slipped back 1.8 s and got three drafts. Its next answer took 300 ms, showed the slip and got `slow`, and the hearth's finish then made a result of those drafts. After a quick answer, the same finish is refused as `clocks-differ 1796`. This is the second open question in NOTES.md.
- **Drafts from a wrong clock stay in the measurement.** After the same slip and drafts, a quick sync showed the difference, and nobody was told. The clock was put right and synced, and the finish gave a result of those drafts.
- **A slow answer can hide a slip.** With the roof 1 s behind, a probe that took 1.2 s to arrive got `slow`, and the next pair got a draft.
- **A change of flue is missed if its meter moves or is replaced.** A reading of flue 2 was held back while the roof synced from a new port. It got `unsynced`, and flue 1's result was given and never withdrawn. A result also stood when such a reading came after another meter had taken the roof.
- **A meter that goes back to a finished number can visit another flue unnoticed.** The reading got `abandoned`, and the current measurement gave its result.

These lose work, or shut a crew out:
- **Anyone who knows a job's and a meter's names can take its position** and read the results, and the partner isn't told. After one such answer with the highest SEQ, the real meter got only `late` and `unsynced`, until it came back under a new name 30 seconds later. Ten addresses took all 10,000 jobs.
- **About ten seconds of poor signal still costs a measurement.** A routine sync comes 20 seconds into the 30. With 1.2 s answers from then on, each retried at once, the ninth got `synced`, and the next pair lost 20 drafts. The quick sync had half its minute left.
- **A slip that's well within the limit can cost one too.** The roof slipped back 100 ms, and its answers took 300 ms on the way to the server. Its next reading was refused as `clocks-unknown`, and it took 30 seconds to get `synced`.
- **So can two syncs that aren't slow.** Both took 246 ms, delayed in opposite directions. A pair gave a draft, and one 16 seconds later was refused as `clocks-unknown`.
- **A restart loses every result,** and a `report` then says only `reported j 0`.
- **Some readings get no draft, and the partner isn't told why:** one that's overtaken, one that 128 newer ones have pushed out, and one from a meter that has never synced.

### Tried, with no fault found

All over UDP, on the built program:
- The ticket's seven cases in real time, on both sides of each limit but not to the millisecond. Slow answers that were repeated, overtaken, from a new port or over five seconds old.
- 150 bursts of 20 pairs with random copies, each ended by both meters' finishes at once. Each meter got one result, which matched a separate calculation.
- About 80,000 random, reordered and repeated datagrams in 600 jobs, with extreme values in the numeric fields. Each got its reply.
- Datagrams of 0, 512, 513 and 65,000 bytes, tabs, CRLF, a NUL, other scripts' digits, two lines in one, the server's own `ack`, and bad options.
- 33 flues with the longest job name and the largest flue numbers and drafts. Withdrawing a result that had replaced another.
- A restart with an old token and reading, a job forgotten after ten minutes beside one with a result, and 10,000 jobs with 128 readings each (14 s). The 12-hour limit wasn't waited for.

### What's called proved

In a scratch copy, `stet prove` still passed with two slips: every clock answer over 100 ms got `unsynced`, and nothing was sent for a `meter-changed` refusal. The real program does both jobs properly, but they're only tested. The proved rules also leave out readings from a meter's old address, and count a meter that only asks for reports as silent. README.md is corrected in the next commit.

## 2027-01-06, a second review, of 34a1514

The code is as it was for the review above, so this one looked elsewhere: mostly at meters and crews that are less tidy than those in the tests. The options are the defaults unless others are given.

### Bugs

**1. A meter whose clock ticks in steps, such as 10 ms, keeps losing measurements on a fast network.** Its clock is never set, doesn't drift, and is never ahead of the true time.

Measurement N has 20 drafts of 12000 on flue 1. The roof's clock shows the true time, rounded down to 10 ms, and T is a multiple of 10. Each datagram takes under a millisecond.

| True time | Sent | Reply |
|-|-|-|
| T+8 | a `sync`, and `clock j roof r 22 T TOKEN` | `ack j 22 synced N` |
| T+1010 | `reading j roof r 23 N 1 T+1010 12000` | `ack j 23 refused N+1 clocks-unknown` |
| just after | `finish j hearth h 22 N+1` | `ack j 22 too-few N+1 clocks-unknown` |

The right answer is `waiting`, and a result when the hearth finishes N. The clocks are within 10 ms of each other, the limit is 500 ms, and both have just synced quickly, so SPEC.md gives no reason to refuse. NOTES.md refuses a timestamp in the future, but this one is the true time. README.md asks for TIME in milliseconds, and doesn't say that the clock has to tick that often.

Crews also took a pair each second for two minutes, and synced every 20 seconds and after each refusal. Each row had three crews:

| Tick | Delay each way | Measurements lost by each crew |
|-|-|-|
| 1 ms | 2 ms | 0, 0, 0 |
| 10 ms | 2 ms | 2, 5, 3 |
| 16 ms | 2 ms | 4, 12, 30 |
| 10 ms | 20 ms | 0, 0, 0 |
| 100 ms | 20 ms | 19, 16, 33 |
| 1 s, with `--max-skew 5s` | 20 ms | 9, 11, 10 |

**2. After a restart, one late line can leave a meter stuck on a dead measurement.** This is in README.md's rules for meters, and was seen with a meter written to follow them, against the built server. It takes a line that's delayed past both the restart and the next sync, so it will be rare.

1. The hearth changes flue during N, and the roof's copy of `refused j N+1 flue-changed hearth 1 2` is held up.
2. The server restarts, and both sync. The job's new number M is below N, as it is half the time, and the roof takes it.
3. The held line arrives. The roof takes N+1, as the highest number that it has had.
4. Each roof reading now gets `ack j SEQ abandoned M`, and each sync gets `synced M`. But the roof "never goes back to a number that it has left". The hearth's readings just get `waiting`.

The roof should get back to M, and both should get drafts, by rules 4 and 5. Instead there were none, and the roof only recovered when the hearth changed flue, which ended M.

### For the owner to decide

README.md, NOTES.md or a ticket allows each of these, or says nothing. Each was seen on the built program.

These can leave a wrong figure:
- **One meter can hold both positions, and be paired with itself.** A meter that was set to `hearth` by mistake took three readings, was switched to `roof`, synced and took three more, with the same name and port. Its finish gave `result j N 1 3 0 0 0`, while the real hearth got `taken`.
- **One lost reading can put all the later pairs out of step.** Both meters read at the same instants, once a second, and the hearth's arrived first. Its first was lost, and each later one was paired with the roof's from a second before. In gusts that moved both ends alike, a steady draft of 12000 had a lowest of 2000 and a highest of 22000.
- **The window makes no allowance for a known difference between the clocks.** With `--max-skew 5s` and the roof 3 s ahead, readings taken together both got `waiting`, with no reason given. Readings taken 4.9 s apart got a draft, though the window is 2 s.
- **A second crew that uses a job's name inherits its results.** After 30 seconds' silence, two new meters measured only flue 2, and their `report` also gave the first crew's flue 1.

These lose work:
- **A late reading from a measurement that's already refused can void the next one.** The roof's only reading of flue 1, marked N, was held up, and the hearth's move to flue 2 ended N. Both stayed on flue 2 for 20 drafts of N+1. The held reading then voided them, as `flue-changed roof 1 2`.
- **A routine sync can overtake a finish, which then does nothing.** The finish and its copy both got `late`, and going on to the next flue lost 20 drafts. README.md doesn't tell a meter to finish again with a new SEQ.
- **A reading that's taken just before a clock answer, and numbered just after it, voids the measurement.** With 20 ms between them, 20 drafts were lost as `clocks-unknown`, whether the answer got `synced` or `slow`. This is the first review's bug in the other order, and it needs no slow sync.
- **A clock that's nudged forward by 10 ms does too,** if its meter reads before it syncs.
- **A quick sync doesn't repair a slow one that was accepted.** The roof took one reading between the two. A hearth reading 5 s later, well outside the window, was refused as `clocks-unknown`, and 20 drafts were lost.
- **One lost routine sync removes the protection against a slow one.** With none at 20 seconds, a 1.2 s answer at 40 got `synced`, and the next pair lost 20 drafts. README.md doesn't tell a meter to retry a `sync` that gets no reply.
- **After a minute without signal, one late reading voids a measurement that could have been finished,** though that reading is far too old to count.
- **A meter that restarts is shut out for 30 seconds, and then loses the drafts so far.** Inspectors who swap ends with their meters wait as long.

And one concerns rule 6:
- **Whoever gets a departed meter's address hears its job.** Another socket took the roof's port. It was sent the hearth's reading and the result 70 seconds later, having sent nothing itself.

### Tried, with no fault found

All over UDP, on the built program:
- README.md's rules for which result to show, without a restart. In 300 jobs with 3,600 results and 877 withdrawals, the server's lines were shuffled and repeated, and the meter always ended with what a `report` gave.
- 100,000 measurements in one job, each with a clock answer, three readings and a finish sent back to back. Every result was right, and memory stayed at about 3 MB.
- With the quotas raised, 100,000 jobs that were forgotten while one crew took 57,535 drafts. It lost none, its slowest pair took 142 ms, and 100,000 new jobs then fitted. Over this run and the one above, there was one log line, a `shared_state` warning that a copy took 12 microseconds.
- A server paused for 2 and for 11 seconds, with a clock answer, a pair and a finish queued. A second server on the same port, which exits with an error.
- IPv6, with a change of port and the quota. Clocks that start at 0 and near 2^53. The time options at 1 ms and 24 hours, and `--max-jobs 0`.

Not tried: listening on all interfaces, and the 12-hour limit.
