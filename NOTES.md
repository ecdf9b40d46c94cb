# Notes

## Open questions about the spec
- **Should a download really run until it's told to stop, even if its client has vanished?** Here it also ends after 30 seconds without a word from the client, or one lost "stop" would flood an address for good.
- **Who may upload and download?** The spec names no users, so anyone who can reach the port may read every file in the folder and add new ones.
- **May an upload replace a file?** Here it may not, since anyone could then destroy anyone's file.
- **Does a duplicate count as an extra packet?** Here it does. The extra packets are all that arrived before the upload finished, less the number of blocks.

## Rules that must always hold
1. My upload finishes as soon as the packets that arrived determine every block, whatever their order, and never before.
2. A duplicate or redundant packet never counts as progress.
3. A rebuilt file is released only if its length and checksum match.
4. A file that the server has confirmed is on its disk, and no later upload changes it.
5. My download gets fresh packets until I say stop, and once it has stopped it never starts again.
6. Nobody can use the server to flood an address that didn't ask for anything, or to reach a file outside its folder.
