# The protocol
Each message is one UDP datagram. Numbers are unsigned and big-endian.

| Bytes | Field |
|-|-|
| 4 | `FTN1` |
| 1 | The kind of message, as a letter. Clients send capitals |
| 16 | The ticket |
| any | The body |
| 4 | The CRC-32 of all of the above, as zlib computes it |

A datagram that's damaged, or isn't exactly one of the messages below, is ignored.

## Messages
| Kind | Name | Body |
|-|-|-|
| `H` | hello | |
| `w` | welcome | |

## Tickets
A client begins with a hello whose ticket is all zeros, and the welcome has a new ticket. That's good for one transfer, from the same address and port.
