# Notes

## Rules that must always hold
1. My upload finishes as soon as the packets that arrived determine every block, whatever their order, and never before.
2. A duplicate or redundant packet never counts as progress, in any count that the server sends, whatever a partial holds.
3. A rebuilt file is released only if its length and checksum match.
4. A file that the server has confirmed is on its disk, and no later upload changes it.
5. My download gets fresh packets until I say stop, and once it has stopped it never starts again.
6. Nobody can use the server to flood an address that didn't ask for anything, or to reach a file outside its folder.
7. A sender without a genuine ticket never gets more bytes than it sent.
8. Nobody who can't read my traffic can make my client save a file, or report a success or an answer, that didn't come from the server.
9. My upload is never refused for reason 9 within 2 minutes of one of its packets arriving.
10. However often my transfer is cut off, it finishes as soon as the kept packets and the new ones together determine every block.
11. Whatever a partial holds, no wrong or unfinished file is saved, served or confirmed.
12. Keeping or dropping a partial never changes or removes any other file.
13. Within README.md's limits on the link, neither my rate, nor my file's name, nor my other command makes a good command fail, short of rare bad luck.
14. The length and checksum that `info` prints are those of one whole file that the server had under that name while the command ran. A file that holds still for one reading counts as whole.
15. Asking changes no file and no partial, and ends no transfer.
16. The client says that the server hasn't answered only after 30 seconds of asking and listening.
17. The server drops a partial to keep to its limit only if the folder really holds that many.

## Other rules
- There's no sign-in, so anyone who can reach the port may read every file in the folder and add new ones. An upload never replaces a file.
- A download also ends after 30 seconds without a word from its client, or one lost stop would flood an address for good. It needn't show that its packets arrive.
- One sender's transfers are limited only by its places. Questions have no limit for each sender.
- A duplicate is an extra packet. The extra packets are those of this transfer that added nothing, to its other packets or to the kept ones that it began with. If it began with any, `get` or the server's log says how many.
- A name has 1 to 200 bytes, doesn't begin with a dot, and has no slash, backslash or ASCII control character. Subfolders and symbolic links aren't served.
- The server runs 64 transfers at once, and 16 for one IPv4 address or IPv6 /64. The client waits its turn for up to 30 seconds.
- A transfer can fall 1,024 datagrams behind. Any more are dropped as if the link had lost them, and don't count as having arrived.
- An upload is refused if it would leave less than 64 MiB free on the disk, even without any partial. That's checked when it begins, and again just before it's saved.
- An upload that's still missing packets is refused, and its place freed, once it has had none for 2 minutes. Any packet counts, even a duplicate, and a repeated put doesn't. The server first takes a tenth of a second to read what it may have fallen behind on.
- If the server runs out of memory, some transfers fail, and the others go on.
- A download is of the file as it was when the download began.
- Only the server's own user can read the files that it saves, and the same goes for a new file that the client saves. A crash during a save may leave a hidden file in the folder, which is never served.
- The server logs each stored upload, with its count of extra packets.
- `put` sends packets as soon as it has a ticket. It keeps to its rate while the server's counts show that at least one in 20 gets through, in either of the last two spans of a second or more. Otherwise it sends 20 for each that does, in bursts, and at least 160 a second if its rate allows. It also slows down if its first count is followed by too few to tell for 3 seconds.
- `put` and `get` repeat their request 20 times a second. While the transfer is under way and the server has answered within 5 seconds, the repeats take at most 1,000 bytes a second, which is about 4 times for the longest name.
- `put` also repeats its request just ahead of some packets: each of a ticket's first 32, and then one in 8, until the server answers. After 5 seconds without an answer, it does so every 15 ms, and up to 8 times ahead of every packet.
- The client gives up after 30 seconds without an answer, as it will on a server that's too old to know a hello's nonce. Any stretch of over a tenth of a second in which it's busy or suspended doesn't count, here or while it waits its turn. If the server restarts within that time, the client carries on, and a download keeps its packets unless the file has changed.
- `get` fails before it sends anything if `--to` is a folder or ends in a slash, or if its parent is missing or isn't a folder. Looking creates and changes nothing. Other failures to save may be found only at the end.
- The client replaces the file at `--to`, but only with a whole, checked one. On Ctrl-C it tells the server to stop.

### Questions
- A *question* is what `info` sends. It has no ticket, so rule 7 applies, and it's padded to be longer than any answer.
- The server reads one file at a time for questions, in the order that they came, and one reading answers all those for that name that were waiting when it began.
- 1,024 questions can wait. Any more are dropped as if the link had lost them. A repeat of a waiting question takes no more room.
- A repeat of one of the last 1,024 questions that were answered gets the same answer, without another reading. Each run of `info` is a new question.
- If a file changes while it's being read, there's no answer until a repeat finds it still. So `info` gives up after 30 seconds on a file that never rests.
- `info` repeats its question at 2,000 bytes a second, which is 8 to 32 times by the name's length, and after 5 seconds every 15 ms. A server that's too old to know questions ignores them, so it gives up after 30 seconds.

### Partials
- A *partial* is the useful packets of one name, length and checksum, in a hidden file that only its owner can read. It's made at the first useful packet, is never served, and never makes a name taken.
- Ctrl-C, SIGTERM and giving up lose no packet that was counted. A crash or a power loss loses at most the last 5 seconds' packets.
- A partial that's damaged, cut short or can't be written costs only the packets concerned. One that has a second name, by a hard link, isn't added to.
- If a partial is dropped while a transfer is using it, that transfer's next useful packet begins another, unless the server has stored that name.
- A mismatch drops the partial. `put`, or a `get` that began with kept packets, then begins again, once.
- An upload's partial outlasts a stop, silence, reason 9, a failed save and a restart. Any upload of the same three begins with all that it has. Uploads that run together each count only their own new packets, and the partial gains from all of them.
- The server's partials of a name go when a file of that name is stored. If the file was put there by hand, they go at an *already stored* or a restart. Each also goes 7 days after its last useful packet, even if it's in use.
- A packet that another transfer has made redundant isn't added to a partial, so it doesn't raise its count or renew it. If the server is stopped while it's finding that out, it keeps the packet.
- If a partial takes over a second to load, the upload meanwhile reports how many are missing from what has loaded so far, four times a second.
- The server keeps at most `--partials`, which is 64. To make room for another it drops the idle one with the fewest packets, and on a tie the one longest without a useful packet. If all are in use, the new upload runs without one, to its end. Damaged packets count here. A deleted partial doesn't count toward the limit, even if it was in use. A server that starts with a lower limit drops the rest in the same order, and with 0 drops them all.
- The server's partials hold no places, and never take the disk's last 64 MiB. Rather than refuse an upload for room that they take, it drops them: idle ones in that order, then those in use. Those in use go only when the file is saved, and its own first. None is dropped if the disk's free space shows that the file wouldn't fit anyway.
- `get --keep` keeps one partial for each name, until the file is saved or a packet shows another length or checksum. It fails before it sends anything if it can't use the folder.
- `get` looks at `--to` before it makes the `--keep` folder, so `--to` can be inside that only if it exists. The client's partials may take the last of its disk, and never expire.
- Two runs of `get` may share a partial. If they write at the same instant, it may keep only one of the two packets.
