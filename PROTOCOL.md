# The protocol
Each message is one UDP datagram. Numbers are unsigned and big-endian.

| Bytes | Field |
|-|-|
| 4 | `FTN1` |
| 1 | The kind of message, as a letter. Clients send capitals |
| 16 | The ticket |
| any | The body |
| 4 | The CRC-32 of all of the above, as zlib computes it |

A datagram that's damaged, or isn't exactly one of the messages below, is ignored.

## Messages
| Kind | Name | Body |
|-|-|-|
| `H` | hello | nonce (8), or nothing |
| `G` | get | packets a second (2, not zero), name (the rest, in UTF-8) |
| `P` | put | length (4), SHA-256 (32), name (the rest, in UTF-8) |
| `D` | packet | seed (8), payload (1,024) |
| `S` | stop | |
| `I` | question | zeros (36), name (the rest, in UTF-8) |
| `w` | welcome | the same as the hello's |
| `x` | expired | |
| `d` | packet | length (4), SHA-256 (32), seed (8), payload (1,024) |
| `p` | progress | useful packets still missing (4) |
| `k` | stored | blocks (4), extra packets (8), blocks that needed elimination (4) |
| `a` | already stored | |
| `s` | stopped | |
| `r` | refused | reason (1) |
| `i` | answer | length (4), SHA-256 (32) |

| Reason | Meaning |
|-|-|
| 1 | The name isn't allowed |
| 2 | There's no such file |
| 3 | The file is larger than 16 MiB |
| 4 | A different file has that name |
| 5 | The rebuilt file doesn't match its length and checksum |
| 6 | The server has too many transfers. Ask again |
| 7 | The server's disk is full |
| 8 | The server failed. An upload may or may not have been saved |
| 9 | No packet has reached the server for 2 minutes. The link may drop large datagrams |

## Tickets
A transfer's client begins with a hello whose ticket is all zeros, and the welcome has a new ticket. That's good for one transfer, from the same address and port, if it begins within a minute. Any other ticket is answered with *expired*, and the client should start again from hello. Tickets don't outlast a restart of the server.

Anyone can forge the server's address, so put a *nonce* in the hello: 8 bytes that nobody can predict. Keep it the same in each repeat, and ignore any welcome that doesn't have it, and any other reply that doesn't have your ticket. A hello with no body is still answered, for older clients, which can't tell a forged welcome.

Any datagram may be lost, so a client repeats each request until it's answered. Pace the repeats by their bytes, since a long name can make them fill a narrow link, and shut out packets or hold up the next command. Count toward giving up only the time in which you were asking and listening.

Once a transfer has ended, the server repeats its last reply to whatever else comes with that ticket, or says *expired* if that was long ago. A transfer whose client says nothing for 30 seconds ends with *expired*.

## Downloading
Send *get*, and repeat it several times a second to show that you're still there. The server sends packets at the rate in the first one, or at its own limit if that's lower. Each has a new seed, and the file's length and checksum. When you have enough, send *stop* until you get *stopped*.

## Uploading
Send *put*, keep repeating it, and send packets with any seeds. Those that arrive before the first *put* are ignored. Each *put* is answered with *progress*. So is every 16th packet, and any that comes 50 ms or more after the upload began and after the last one that was. The count goes down only for a packet that isn't an exclusive-or of earlier ones. It's never lower than the number really missing, and never goes up within one upload. At zero the server rebuilds the file and checks it, and you can stop sending packets. It says *stored* once the file is on its disk, or else *refused*.

If you send faster than your link can carry, your packets keep its queue full, and a *put* that's repeated on a timer seldom gets in. So until you hear *progress*, and whenever you've heard none for some seconds, also send *put* just ahead of your packets. A full queue also shuts out other clients on your link, so if the counts show that few of your packets arrive, send fewer, in bursts with gaps between them.

While the count is above zero, an upload that gets no packet for 2 minutes is refused with reason 9. That time runs from its beginning or its last packet, useful or not, and repeating *put* doesn't extend it.

If the server has the same file under that name, it answers *put* with *already stored*. To give up on an upload, send *stop*, which has no effect once the count has reached zero.

## Asking about a file
Send *question*, with no hello before it. In place of the ticket, put 16 bytes that nobody can predict, and ignore any reply that doesn't have them. The server's reply is *answer*, or *refused* with reason 1, 2, 3 or 8, as for a *get*. It's of the file as it was at some time after the question first arrived. A file that holds still for one reading counts as whole.

Repeat the question until you get a reply, slowly at first, since your next question has to wait behind any repeats that are still on their way. Not every repeat gets its own, and there's none while the file keeps changing. A repeat may get the same reply as before, however old that is, so choose new bytes for each new question.

A question isn't a transfer, so it's never refused with reason 6, and needs no *stop*. Its zeros make it longer than any reply, since the server can't tell that the sender's address is real.

## Resuming
No message is needed for this. The server keeps an unfinished upload's useful packets, as a *partial* for that name, length and checksum, even after a stop, silence, reason 9 or a restart. A *put* of the same three, from any address, begins with all that the partial has, and its first *progress* shows that, unless the partial takes over a second to load. Then the counts begin higher, and come down as it loads. If they reach zero, the upload finishes without a packet. Uploads that run together each count only their own new packets, and the partial gains from all of them.

Begin each try at a random seed, or it will repeat what's kept. The extra packets in *stored* are just those of this upload that added nothing. No message says how many were kept.

Don't rely on a partial being there. It goes when any file of its name is stored, 7 days after its last useful packet, or when the server needs the room. It also goes after reason 5, which a kept packet may have caused, so begin again from hello, once.

The server keeps nothing for a download. A client may add new packets to those that it kept, so long as their length and checksum are the same.

## The code
A file is cut into `k` blocks of 1,024 bytes, and the last is filled up with zeros. A packet's payload is the exclusive-or of the blocks that its seed chooses, counted from 0. A file of no bytes has no blocks, so its payloads are all zeros.

    def blocks_of(seed, k):
        state = seed

        def roll(sides):  # SplitMix64
            nonlocal state
            state = (state + 0x9E3779B97F4A7C15) % 2**64
            z = (state ^ (state >> 30)) * 0xBF58476D1CE4E5B9 % 2**64
            z = (z ^ (z >> 27)) * 0x94D049BB133111EB % 2**64
            return (z ^ (z >> 31)) % sides

        kind = roll(32)
        if kind == 0:
            picks = 1
        elif kind <= 2:
            picks = 128
        else:
            picks = min(1 + 65536 // (1 + roll(65536)), 128)
        return {roll(k) for _ in range(min(picks, k))}

About half of all packets mix one or two blocks. Any seeds will do, in any order.
