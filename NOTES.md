# Notes

## Rules that must always hold
1. However often my transfer is cut off, it finishes as soon as the kept packets and the new ones determine every block, whatever their order, and never before.
2. A duplicate or redundant packet never counts as progress, in any count that the server sends, whatever a partial holds.
3. Whatever a partial holds, a rebuilt file is saved, served or confirmed only if it's whole, and its length and checksum match.
4. A file that the server has confirmed is on its disk, and no later upload changes it.
5. My download gets fresh packets until I say stop, and once it has stopped it never starts again.
6. Nobody can use the server to flood an address that didn't ask for anything. A sender without a genuine ticket never gets more bytes than it sent.
7. Nobody can use the server to reach a file outside its folder.
8. Nobody who can't read my traffic can make my client save a file, or report a success or an answer, that didn't come from the server.
9. My upload is never refused for lack of packets within 2 minutes of one arriving.
10. The client says that the server hasn't answered only after 30 seconds of asking and listening.
11. Within README.md's limits on the link, neither my rate, nor my file's name, nor my other command makes a good command fail, short of rare bad luck.
12. Keeping or dropping a partial never changes or removes any other file.
13. The server drops a partial to keep to its limit only if the folder really holds that many.
14. The length and checksum that `info` prints are those of one whole file, in README.md's sense, that the server had under that name while the command ran.
15. Asking changes no file and no partial, and ends no transfer.

## Other rules
SPEC.md and README.md give the rest.

### Transfers
- A download is of the file as it was when the download began. It also ends after 30 seconds without a word from its client, or one lost stop would flood an address for good.
- A duplicate is an extra packet. The extra packets are those of this transfer that added nothing, to its other packets or to the kept ones that it began with. The server logs each stored upload with that count.
- A transfer can fall 1,024 datagrams behind. Any more are dropped as if the link had lost them, and don't count as having arrived.
- The disk's room for an upload is checked when that begins, and again just before it's saved.
- An upload's 2 minutes without a packet run only while some are missing. Any packet begins them again, even a duplicate, and a repeated put doesn't. Before the server refuses it and frees its place, it takes a tenth of a second to read what it may have fallen behind on.
- If the server runs out of memory, some transfers fail, and the others go on.
- Only the server's own user can read the files that it saves, and the same goes for a new file that the client saves. A crash during a save may leave a hidden file in the folder, which is never served.

### The client
- `put` and `get` say hello every 15 ms until they have a ticket, and then repeat their request 20 times a second. While the transfer needs packets and the server has answered within 5 seconds, the repeats take at most 1,000 bytes a second, which is about 4 times for the longest name.
- `put` also repeats its request just ahead of some packets: each of a ticket's first 32, and then one in 8, until the server answers. After 5 seconds without an answer, it repeats it every 15 ms, and up to 8 times ahead of every packet.
- `put` sends packets as soon as it has a ticket. It keeps to its rate while the server's counts show that at least one in 20 gets through, in either of the last two spans of a second or more. Otherwise it sends 20 for each that does, and at least 160 a second if its rate allows. It also slows down if its first count is followed by too few to tell for 3 seconds.
- `info` repeats its question at 2,000 bytes a second, which is 8 to 32 times by the name's length, and after 5 seconds every 15 ms.
- Time in which the client is busy or suspended is left out of its wait for a place too.
- If the server restarts before the client has given up, the client carries on, and a download keeps its packets unless the file has changed.
- A server that's too old to know nonces or questions doesn't answer them, so the client gives up.
- On Ctrl-C, `put` and `get` tell the server to stop, and wait up to 3 seconds to hear that it has. `info` ends at once.
- `get` fails before it sends anything if `--to` is a folder or ends in a slash, or if its parent is missing or isn't a folder. Other failures to save may be found only at the end.

### Questions
- The server reads one file at a time for questions, in the order that they came, and one reading answers all those for that name that were waiting when it began.
- A question that finds no room to wait is dropped as if the link had lost it. A repeat of a waiting question takes no more room.
- A repeat of one of the last 1,024 questions that were answered gets the same answer, without another reading.
- If a file changes while it's being read, there's no answer until a repeat finds it still. So `info` gives up on a file that never rests.

### Partials
- A partial is for one name, length and checksum. It's made at the first useful packet, and never makes a name taken.
- Ctrl-C, SIGTERM and giving up lose no packet that was counted. A crash or a power loss loses at most the last 5 seconds' packets.
- A partial that's damaged, cut short or can't be written costs only the packets concerned. One that has a second name, by a hard link, isn't added to.
- If a partial is dropped while a transfer is using it, that transfer's next useful packet begins another, unless the server has stored that name.
- After a mismatch, `get` drops its partial. It begins again only if it began with kept packets, and only once.
- An upload's partial outlasts silence, a refusal for lack of packets, a failed save and a restart. Any upload of the same name, length and checksum begins with all that it has. Uploads that run together each count only their own new packets, and the partial gains from all of them.
- All of the server's partials of a name go when a file of that name is stored. If the file was put there by hand, they go at an *already stored* or a restart. A partial expires even if it's in use.
- A packet that another transfer has made redundant isn't added to a partial, so it doesn't raise its count or renew it. If the server is stopped while it's finding that out, it keeps the packet.
- If a partial takes over a second to load, the upload meanwhile reports how many are missing from what has loaded so far, four times a second.
- If the server is at its limit and every partial is in use, a new upload runs without one, to its end. When it chooses one to drop, damaged packets count. A deleted partial doesn't count toward the limit, even if it was in use. A server that starts with a lower limit drops the rest in the usual order, and with 0 drops them all.
- The server's partials hold no places. Rather than refuse an upload for room that they take, it drops them. Those in use go only when the file is saved, and its own first. None is dropped if the disk's free space shows that the file wouldn't fit anyway.
- `get --keep` keeps one partial for each name, until the file is saved or a packet shows another length or checksum. It fails before it sends anything if it can't use the folder.
- `get` looks at `--to` before it makes the `--keep` folder, so `--to` can be inside that only if it exists. The client's partials may take the last of its disk, and never expire.
- Two runs of `get` may share a partial. If they write at the same instant, it may keep only one of the two packets.
