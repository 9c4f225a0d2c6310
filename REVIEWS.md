# Reviews

## 2027-01-06, of 454fc96

### Bugs

**1. One slow sync can still cost a measurement, though both clocks are right.** It takes a reading that goes out between a meter's reading its clock for a probe and its sending the answer, so it will be rare. The protocol allows that order: SEQ rises, and the clock is read "at some moment between the probe and its answer".

The options are the defaults, both meters have just synced quickly, and measurement N has 20 drafts of 12000 on flue 1. The roof's next probe takes 1200 ms to reach it, at time T. Then:

| Sent | Reply |
|-|-|
| `reading j roof r 22 N 1 T+1 12000` | `ack j 22 waiting N` |
| `clock j roof r 23 T TOKEN`, and then a new `sync` | `ack j 23 slow N` |
| `reading j hearth h 22 N 1 T+42 0` | `refused j N+1 clocks-unknown`, to both |
| `clock j roof r 24 T+82 TOKEN`, a quick answer | `ack j 24 synced N+1 clocks-unknown` |
| `finish j hearth h 23 N+1` | `ack j 23 too-few N+1 clocks-unknown` |

The right answer is `draft j N 1 12000 22 22`, and then a result of 21 drafts, by rule 10 in NOTES.md and the ticket's "goes on using that earlier sync". That's what the program gives if the probe takes 10 ms and all else is the same. README.md and NOTES.md do say that a backward timestamp shows a clock that was set, but here none was.

### For the owner to decide

README.md, NOTES.md or the ticket allows each of these. Each was seen on the built program, with the default options.

These can leave a wrong figure:
- **A result is given just after a slow answer has shown a wrong clock.** The roof's clock slipped back 1.8 s and got three drafts. Its next answer took 300 ms, showed the slip and got `slow`, and the hearth's finish then made a result of those drafts. After a quick answer, the same finish is refused as `clocks-differ 1796`. This is the second open question in NOTES.md.
- **Drafts from a wrong clock stay in the measurement.** After the same slip and drafts, a quick sync showed the difference, and nobody was told. The clock was put right and synced, and the finish gave a result of those drafts.
- **A slow answer can hide a slip.** With the roof 1 s behind, a probe that took 1.2 s to arrive got `slow`, and the next pair got a draft.
- **A change of flue is missed if its meter moves or is replaced.** A reading of flue 2 was held back while the roof synced from a new port. It got `unsynced`, and flue 1's result was given and never withdrawn. A result also stood when such a reading came after another meter had taken the roof.
- **A meter that goes back to a finished number can visit another flue unnoticed.** The reading got `abandoned`, and the current measurement gave its result.

These lose work, or shut a crew out:
- **Anyone who knows a job's and a meter's names can take its position** and read the results, and the partner isn't told. After one such answer with the highest SEQ, the real meter got only `late` and `unsynced`, until it came back under a new name 30 seconds later. Ten addresses took all 10,000 jobs.
- **About ten seconds of poor signal still costs a measurement.** A routine sync comes 20 seconds into the 30. With 1.2 s answers from then on, each retried at once, the ninth got `synced`, and the next pair lost 20 drafts. The quick sync had half its minute left.
- **A slip that's well within the limit can cost one too.** The roof slipped back 100 ms, and its answers took 300 ms on the way to the server. Its next reading was refused as `clocks-unknown`, and it took 30 seconds to get `synced`.
- **So can two syncs that aren't slow.** Both took 246 ms, delayed in opposite directions. A pair gave a draft, and one 16 seconds later was refused as `clocks-unknown`.
- **A restart loses every result,** and a `report` then says only `reported j 0`.
- **Some readings get no draft, and the partner isn't told why:** one that's overtaken, one that 128 newer ones have pushed out, and one from a meter that has never synced.

### Tried, with no fault found

All over UDP, on the built program:
- The ticket's seven cases in real time, on both sides of each limit but not to the millisecond. Slow answers that were repeated, overtaken, from a new port or over five seconds old.
- 150 bursts of 20 pairs with random copies, each ended by both meters' finishes at once. Each meter got one result, which matched a separate calculation.
- About 80,000 random, reordered and repeated datagrams in 600 jobs, with extreme values in the numeric fields. Each got its reply.
- Datagrams of 0, 512, 513 and 65,000 bytes, tabs, CRLF, a NUL, other scripts' digits, two lines in one, the server's own `ack`, and bad options.
- 33 flues with the longest job name and the largest flue numbers and drafts. Withdrawing a result that had replaced another.
- A restart with an old token and reading, a job forgotten after ten minutes beside one with a result, and 10,000 jobs with 128 readings each (14 s). The 12-hour limit wasn't waited for.

### What's called proved

In a scratch copy, `stet prove` still passed with two slips: every clock answer over 100 ms got `unsynced`, and nothing was sent for a `meter-changed` refusal. The real program does both jobs properly, but they're only tested. The proved rules also leave out readings from a meter's old address, and count a meter that only asks for reports as silent. README.md is corrected in the next commit.
