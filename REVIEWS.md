# Reviews

## 2027-01-07, of 1593d38
I ran the built program on the loopback address, with relays for bad links and a second client written from PROTOCOL.md. I found two bugs. Neither gives a wrong file or a wrong checksum.

### Bug 1: after partials are deleted by hand, the server throws away real ones
**Input.** Start `serve --partials 2`. `big` has 3,000,000 random bytes.
1. Run `put x --from big` and `put y --from big`, each with Ctrl-C after 2.5 seconds.
2. Run `rm files/.partial-*`, and leave the server running.
3. Run `put a --from big`, with Ctrl-C after 2 seconds. The folder has one partial, of 1,990 packets.
4. Run `put b --from big`, with Ctrl-C after 0.3 seconds.
5. Run `put a --from big` to its end.

**The right answer.** Step 5 begins with 1,990 kept packets. README.md says that you can delete a partial at any time, and that the server keeps one for 7 days, up to its limit. That's 2, and there was only one when `b` began.

**What it did.** Step 4 removed `a`'s partial, and logged nothing. Step 5 sent the whole file again, and the log had no `kept packets`.

It's the same at the default limit. I left 64 partials of about 60 packets and deleted them all, as an owner would to clear out strangers'. Then an upload of 5 packets removed the folder's only partial, which had 40, so that its count went back from 58 to 98. With a restart just after the deleting, both were kept.

### Bug 2: on a narrow link, each `info` in a script is slower than the last, and they can fail
**Input.** NAME is the ticket's, and holds `hello`. Run `info NAME` again and again, one after another, on an otherwise idle link that loses nothing but what overflows its queue. It carries 4 packets a second (4,228 bytes) each way, which is the narrowest that README.md names.

**The right answer.** Each run prints its line after about one round trip. README.md says so, and the ticket asks for that because its scripts "will ask about many files, over links with a long delay".

**What it did.** Only the first run took one round trip.

| Delay each way | Queue, in bytes | Seconds for each run |
|-|-|-|
| 0.3 s | 52,850 (50 packets) | 0.65, 1.1, 2.0, 3.5, 6.2, 10.8, 13.1, 13.1, … |
| 1 s | 52,850 | 2.0, 3.6, 6.3, 11.0, 14.5, 14.5, … |
| 1 s | 135,296 (128 packets) | 2.0, 3.6, 6.3, 11.0, 19.2, and then failures |

Each failure was `error: the server hasn't answered for 30s`, with the server idle. A `get --rate 4` just after one failed in the same way. With a pause of 4 seconds between runs, the second link took 2.05 seconds every time. So did links of 8 and 30 packets a second with no pause, though eight such scripts at once took 3.7 seconds a run at 30.

### For the owner to decide
README.md or NOTES.md names each of these gaps, so I don't count them as bugs. I saw each one, and each could hurt a user.
1. **`info` can print the checksum of a file that nobody meant to exist.** While a 16 MiB file was overwritten in place, at 1 MiB every quarter second, all 10 runs exited with 0 and gave the full length, with the checksum of neither the old file nor the new. This is NOTES.md's open question. If that isn't a "whole file", it breaks rule 14.
2. **`info` fails on a growing file that `get` can fetch.** With a line added to a 12 MiB file every 20 ms, `get` took 2 seconds. `info` said after 30 that the server hadn't answered, which suggests that it's down.
3. **A stranger can make `info` fail, and not just wait.** One burst of 1,000 questions, about 1,000 different 16 MiB files, made an `info` about `hello` give up after 30 seconds. A steady flood about 200 such files delayed it by 7 seconds. It needs no ticket.
4. **A stranger can make a `put` fail,** and not just lose its partial, if they know its name, length and checksum. One bad packet cost only a retry. Adding one every few milliseconds spoiled the retry too, and `put` ended with a mismatch.
5. **Four addresses can shut everyone out cheaply.** With 64 small datagrams a second, they held every place, and a `get` was refused after 30 seconds. `info` still answered at once.
6. **One small `get` draws about 330 MB.** With a ticket and nothing more from the client, it drew 300,041 packets of a 5-byte file in 30 seconds. Someone who once held an address can aim that at its next owner.

Two more things aren't written down anywhere:
- While 64 uploads of the largest file ran at the default rate, `info` about `hello` took up to 2.1 seconds, where the ticket's case 7 says one. The clients shared the server's four cores. With uploads of 2 MB, it took under 0.1.
- If `--root` is renamed and made anew, the server goes on serving and storing in the old folder until it's restarted.

### What else I tried, and found right
- **Counts.** 150 uploads with duplicates, extreme seeds and random stops had exactly the counts and extra packets that my own elimination gave. The largest file was rebuilt from only the widest packets, in 51 seconds.
- **Links.** `put`, `get` and `info` with 90% lost each way, repeats, reordering and a delay of a second.
- **Restarts.** SIGINT, SIGTERM and SIGKILL of the server during an upload, a file that changed during a download with and without a restart, and a partial that was damaged and cut short.
- **Several at once.** 64 of the largest uploads, 16 of the largest downloads, 400 runs of `info`, three runs of `get` that shared a partial, and uploads that raced for a name.
- **Names and files.** Odd and longest names, empty files, a sparse file of 1 TiB, links, pipes, sockets, devices and extreme file times. `info` always gave a whole version of a file that was being replaced by renames or by single writes.
- **Paths.** `get` piped into `put`, appended output, a full output, `--to` through links, and `--keep` in the server's own folder.
- **Garbage.** 60,000 odd requests with a good CRC and ticket caused no panic, and stored nothing.

I didn't try a power loss, a full disk under the server, IPv6 or running as another user.

## 2027-01-07, of 59eaadf
This looks where the review above didn't: transfers that share a link, long names on narrow links, slow or stopped clients, a failing disk and IPv6. I ran the built program on the loopback address, and found three more bugs. Each makes a good transfer fail. None gives a wrong file or a wrong checksum. The code hasn't changed, so bugs 1 and 2 are still open.

A *narrow link* of N a second is that of test/narrow.stet, except that all the clients share it. Each way, it takes 1/N of a second for 1,057 bytes, drops what overflows its queue, and adds 0.3 seconds. `small` has 50,000 random bytes, and `mid` has 200,000.

### Bug 3: at the default rate, a second `put` on a narrow link fails where it succeeds at the link's rate
**Input.** The link carries 30 a second, holds 50 datagrams and loses 90%, like the worst in slow/narrow.stet. Run `put a --from mid`. Three seconds later, while that's running, run `put b --from small`.

**The right answer.** Both are stored, with or without `--rate`. NOTES.md's rule 13 says that if an upload would succeed at the link's rate, a higher one doesn't make it fail, short of rare bad luck. README.md says that too high a rate makes an upload "neither fail nor take much longer, on links of 4 to 120 packets a second that lose up to 90%".

**What it did.** With no `--rate`, `b` failed in 9 runs of 20, with `error: the server hasn't answered for 30s`. The server was up, and stored `a` each time. With `--rate 30` on both, all 20 runs stored both, and so did all 20 with `--rate 15`.

It also happens with one `put` at a time, and no loss by chance. On a link of 4 a second that holds 128 datagrams, put `small` under four names, one after another. With no `--rate`, the second and the fourth failed with that message, in 5 runs of 5. With `--rate 4`, all 20 were stored, in 17 to 29 seconds each.

The first input was fine in 8 runs each with half lost, at 120 a second, and with a queue of 52,850 bytes. With a queue of 50 datagrams, the later uploads of the second input were stored, in 27 seconds where `--rate 4` took 20.

### Bug 4: `get --keep` can't resume on a busy machine, however often it's run
**Input.** The server has `m0` to `m11`, each of 16 MiB of random bytes, on a clean link.
1. For each, run `get mN --to oN --keep kept`, with Ctrl-C after 15.5 seconds. Each partial has about 15,400 of the 16,384 packets.
2. Run those 12 commands again, all at once, under `taskset -c 3`, as on a machine with one core. The server has another core.

**The right answer.** All 12 files are saved. README.md says to run the same command again, and rule 10 says that a transfer finishes once the kept packets and the new ones determine every block. 12 is within an address's 16 places, and the client is to give up only after 30 seconds without an answer.

**What it did.** After 43 seconds, all 12 exited with 1 and said `error: the server hasn't answered for 30s`. The server had answered: each partial had gained exactly one packet. Step 2 failed in the same way when I ran it again, and so did 16 at once.

The same 12 commands without `--keep` all saved their files, on that one core, in 43 to 46 seconds. So did six at once with `--keep`, in 23. One alone takes 4 seconds there.

### Bug 5: with a long name, `put` fails on a narrow link at that link's own rate
**Input.** The link carries 4 a second, holds 52,850 bytes, and loses nothing by chance. NAME is 200 `x`s, which is the longest allowed. Run `put NAME --from mid --rate 4`.

**The right answer.** It's stored in a minute or two. The name is allowed, README.md names this link, and the link passes large datagrams. The same command took 85 seconds with a name of 49 bytes, and `get NAME --rate 4` took 56.

**What it did.** In 5 runs of 5, it exited with 1 after 154 to 178 seconds, and said `error: no packet has reached the server for 2 minutes; the link may drop large datagrams`. About 50 packets had arrived, of the 196 that it needs.

It failed in the same way at `--rate` 1, 2, 3, 8 and 30, and with a name of 160 bytes at 2 and 4. With no `--rate` it was stored in 63 seconds, so here it's a careful user who fails. If the queue holds 50 datagrams instead, `--rate 4` succeeds, but takes 161 seconds where no `--rate` takes 52.

### For the owner to decide
NOTES.md allows each of these, or can be read so. I saw each one, and each could hurt a user. They're numbered on from the list above.

7. **A quota can wipe out every partial, and the upload is still refused.** With strace, I made the server's writes fail with EDQUOT, and then with ENOSPC, while the disk showed 80 GB free. One upload of `small` removed two other names' partials and its own, and ended with `the server's disk is full`. With EIO, all were kept.
8. **`get --to` a named pipe, or `>(command)`, downloads the whole file and only then fails.** Without `--keep`, all of that is lost. `--to /dev/stdout` works.
9. **A backup by hard links freezes a partial.** After `cp -al` of the server's folder, a resumed upload kept none of its next second's packets. Only the server's log said anything, which was `access is denied`.
10. **One `--keep` folder for two servers loses packets.** A `get` of the same name from a second server, whose file was different, removed the first one's partial of 1,994 packets without a word.
11. **A `put` that's suspended for 32 seconds, as by Ctrl-Z, fails as soon as it's continued.** It says that the server hasn't answered, in 10 runs of 10. `get` carried on in all 10.
12. **With a delay of 8 seconds each way, `put` and `get` fail,** though `info` works. They say at 30 seconds that the server hasn't answered for 30, when its welcome came at 16.

### What else I tried, and found right
- **Crashes and signals.** 80 kills of the server around the end of an upload, and one just before its rename, whose hidden file went at the next `put`. A kill under 16 of the largest uploads, which all resumed. 150 of Ctrl-C around the end of a `get`, where the exit code always matched the file.
- **Narrow links.** One upload that was resumed at once, or whose server restarted, at 4, 8 and 30 a second, with and without `--rate`.
- **A failing machine.** Failed writes and syncs never gave a confirmation, and the next `put` worked. A limit on file size cost only the file that was over it and the rest of its partial, at either end. With too little memory, large uploads failed, and a small one went on.
- **Load.** 9,600 short commands left no hidden file behind, and the server's open files didn't grow. Transfers, `info` and SIGTERM all worked under a flood of hellos. 24 uploads of one file at once all succeeded.
- **Files.** 115 downloads of a file that was being overwritten by single writes each gave one whole version. Resuming worked in folders with a name that isn't UTF-8. `--to` worked with a name of 255 bytes, and kept an existing file's mode.
- **Addresses and names.** IPv6, `localhost`, a second server on the same port, datagrams of 0 to 65,507 bytes, and names that look like options or hold Unicode's control characters.

I didn't try a power loss, a disk that's really full, a server that listens on several addresses, or running as another user.
