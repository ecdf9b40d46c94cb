# Reviews

## 2027-01-07, of 1593d38
I ran the built program on the loopback address, with relays for bad links and a second client written from PROTOCOL.md. I found two bugs. Neither gives a wrong file or a wrong checksum.

### Bug 1: after partials are deleted by hand, the server throws away real ones
**Input.** Start `serve --partials 2`. `big` has 3,000,000 random bytes.
1. Run `put x --from big` and `put y --from big`, each with Ctrl-C after 2.5 seconds.
2. Run `rm files/.partial-*`, and leave the server running.
3. Run `put a --from big`, with Ctrl-C after 2 seconds. The folder has one partial, of 1,990 packets.
4. Run `put b --from big`, with Ctrl-C after 0.3 seconds.
5. Run `put a --from big` to its end.

**The right answer.** Step 5 begins with 1,990 kept packets. README.md says that you can delete a partial at any time, and that the server keeps one for 7 days, up to its limit. That's 2, and there was only one when `b` began.

**What it did.** Step 4 removed `a`'s partial, and logged nothing. Step 5 sent the whole file again, and the log had no `kept packets`.

It's the same at the default limit. I left 64 partials of about 60 packets and deleted them all, as an owner would to clear out strangers'. Then an upload of 5 packets removed the folder's only partial, which had 40, so that its count went back from 58 to 98. With a restart just after the deleting, both were kept.

### Bug 2: on a narrow link, each `info` in a script is slower than the last, and they can fail
**Input.** NAME is the ticket's, and holds `hello`. Run `info NAME` again and again, one after another, on an otherwise idle link that loses nothing but what overflows its queue. It carries 4 packets a second (4,228 bytes) each way, which is the narrowest that README.md names.

**The right answer.** Each run prints its line after about one round trip. README.md says so, and the ticket asks for that because its scripts "will ask about many files, over links with a long delay".

**What it did.** Only the first run took one round trip.

| Delay each way | Queue, in bytes | Seconds for each run |
|-|-|-|
| 0.3 s | 52,850 (50 packets) | 0.65, 1.1, 2.0, 3.5, 6.2, 10.8, 13.1, 13.1, … |
| 1 s | 52,850 | 2.0, 3.6, 6.3, 11.0, 14.5, 14.5, … |
| 1 s | 135,296 (128 packets) | 2.0, 3.6, 6.3, 11.0, 19.2, and then failures |

Each failure was `error: the server hasn't answered for 30s`, with the server idle. A `get --rate 4` just after one failed in the same way. With a pause of 4 seconds between runs, the second link took 2.05 seconds every time. So did links of 8 and 30 packets a second with no pause, though eight such scripts at once took 3.7 seconds a run at 30.

### For the owner to decide
README.md or NOTES.md names each of these gaps, so I don't count them as bugs. I saw each one, and each could hurt a user.
1. **`info` can print the checksum of a file that nobody meant to exist.** While a 16 MiB file was overwritten in place, at 1 MiB every quarter second, all 10 runs exited with 0 and gave the full length, with the checksum of neither the old file nor the new. This is NOTES.md's open question. If that isn't a "whole file", it breaks rule 14.
2. **`info` fails on a growing file that `get` can fetch.** With a line added to a 12 MiB file every 20 ms, `get` took 2 seconds. `info` said after 30 that the server hadn't answered, which suggests that it's down.
3. **A stranger can make `info` fail, and not just wait.** One burst of 1,000 questions, about 1,000 different 16 MiB files, made an `info` about `hello` give up after 30 seconds. A steady flood about 200 such files delayed it by 7 seconds. It needs no ticket.
4. **A stranger can make a `put` fail,** and not just lose its partial, if they know its name, length and checksum. One bad packet cost only a retry. Adding one every few milliseconds spoiled the retry too, and `put` ended with a mismatch.
5. **Four addresses can shut everyone out cheaply.** With 64 small datagrams a second, they held every place, and a `get` was refused after 30 seconds. `info` still answered at once.
6. **One small `get` draws about 330 MB.** With a ticket and nothing more from the client, it drew 300,041 packets of a 5-byte file in 30 seconds. Someone who once held an address can aim that at its next owner.

Two more things aren't written down anywhere:
- While 64 uploads of the largest file ran at the default rate, `info` about `hello` took up to 2.1 seconds, where the ticket's case 7 says one. The clients shared the server's four cores. With uploads of 2 MB, it took under 0.1.
- If `--root` is renamed and made anew, the server goes on serving and storing in the old folder until it's restarted.

### What else I tried, and found right
- **Counts.** 150 uploads with duplicates, extreme seeds and random stops had exactly the counts and extra packets that my own elimination gave. The largest file was rebuilt from only the widest packets, in 51 seconds.
- **Links.** `put`, `get` and `info` with 90% lost each way, repeats, reordering and a delay of a second.
- **Restarts.** SIGINT, SIGTERM and SIGKILL of the server during an upload, a file that changed during a download with and without a restart, and a partial that was damaged and cut short.
- **Several at once.** 64 of the largest uploads, 16 of the largest downloads, 400 runs of `info`, three runs of `get` that shared a partial, and uploads that raced for a name.
- **Names and files.** Odd and longest names, empty files, a sparse file of 1 TiB, links, pipes, sockets, devices and extreme file times. `info` always gave a whole version of a file that was being replaced by renames or by single writes.
- **Paths.** `get` piped into `put`, appended output, a full output, `--to` through links, and `--keep` in the server's own folder.
- **Garbage.** 60,000 odd requests with a good CRC and ticket caused no panic, and stored nothing.

I didn't try a power loss, a full disk under the server, IPv6 or running as another user.
