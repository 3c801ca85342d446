# Why downloads take longer

A calculator for students who expect a link twice as fast to halve every download. It divides a
download's time among the file itself, headers, relaying, distance, handshakes and waiting for
replies, and names the bottleneck. It's one web page, with no server.

Pick an example, or enter a file size, a chain of links, the packet size and the window. Then:

- Read the ladder of messages and replies. Drag the window's slider to close its gaps, or play it
  in slow motion to watch the window fill.
- See what faster links would really do, and what doubling each input would save. **Try** makes
  that change, and **Undo** takes it back.
- **Copy link** gives an address that opens the same download for someone else.

It's written in Stet, whose pages are experimental. It has only been tried in Chromium.

    stet run --watch                  # serves it at http://127.0.0.1:8080
    stet prove --thorough
    stet test --thorough --scripts
    stet release                      # writes the site to site/dist

## The model

The brief leaves these open, so they're this page's choices.

- The clock runs from the student's first message until the last byte arrives. 1 KB is 1,000 bytes.
- A packet's size includes a 40-byte header. Replies, handshakes and the request are bare headers.
- Routers store and forward. A link has the same speed and delay both ways. Nothing is lost.
- The window is in bytes, so a short last packet may fit where a full one wouldn't. A window that's
  smaller than a packet shrinks the packets. With slow start, it grows by a packet for each reply.
- The server spaces its packets to suit the slowest link, which changes no arrival time. So "idle"
  means that the window held a packet back, and not that a fast server is ahead of a slow link.
- Sending is the file itself, headers and relaying together. The bottleneck is the largest of
  waiting, handshakes, distance and sending, where sending counts only for what instant links would
  save. Waiting is put down to slow start if most of it would be left with an unlimited window, and
  otherwise to the window. Sending is put down to headers if they outweigh the file, and otherwise
  to the slowest link.
- But when all of the sending is more than half of the total, it's named in place of the handshake,
  distance or slow start. The window may still be named. The exact times are compared, and exactly
  half isn't more than half.
- The slowest link's reason ends "More speed would help." if making every link twice as fast saves
  at least a tenth of the total, and otherwise says that faster links alone would save little. This
  compares exact times too, so a saving that's shown as 10% may fall just short.
- The form takes sizes up to 1,000 GB, and up to eight links of 1 kbps to 1,000 Gbps with delays of
  up to an hour. While a field has a mistake, the last good results stay, dimmed.

## Its rules

These are proved for every input on which the calculation returns. That it does return, without
overflowing, is only tested, across the form's whole range.

| Rule | Where |
|-|-|
| **The packets' contents add up to the file's size, to the byte.** None is empty, and only the last can be short. | `packets.stet` |
| **Throughput never exceeds any link's speed,** even with the handshakes and the request left out. | `transfer.stet` |
| **The window, or slow start, is blamed only if the server sits idle.** One of them is always blamed if most of the time is waiting. | `bottleneck.stet` |
| **A download that's mostly sending is never blamed on the handshake, distance or slow start.** When sending is blamed, headers are named if they outweigh the file, and otherwise the slowest link. | `bottleneck.stet` |
| **No reason ends "More speed would help." when links twice as fast save less than a tenth.** The slowest link's reason ends that way whenever they save a tenth or more, and otherwise says that they'd save little. | `verdict.stet` |
| The server is idle only while the window has no room, and the reply that makes room ends the wait. It never sends more than the window allows. | `sender.stet` |
| The quick calculation of when a packet is sent equals following the packets one by one. | `sender.stet` |
| The six shares add up to the total, and none is negative. No more is put down to waiting than the server's idle time. | `shares.stet` |

The rest is only tested:

- **That the times are right.** The proofs about the server take its pace and round trip as given.
  The total, each packet's arrival and the time lost to waiting are compared, to the picosecond,
  with a separate simulation of every packet on every link (`simulation.tests`).
- **What links twice as fast save.** The proof about the advice takes that figure as given. The
  advice is compared with the simulation for windows near the one that fills the route.
- **Which share the rest of the time goes to, and which cause is named** in the other cases.
- **Everything else that's shown:** reading typed numbers, rounding, the ladder, playback, the
  doublings, undo and links. Page tests compare the figures with ones worked out by hand. Times are
  shown to three digits, so the shown shares may not add up exactly.

## The code

In site/src, `setup`, `packets`, `sender`, `route`, `transfer`, `shares` and `bottleneck` are the
rules, and `verdict` puts the bottleneck into words. Their longer proofs are in `proofs/`.
`timeline`, `rounds`, `stretch`, `ladder` and `snapshot` lay out the ladder. `entry` and `draft`
read the form. `state` and `playback` hold the vars, and `views/` draws the page.

It uses Stet's look, data_table, sortable, undo, toasts, tooltips and icons. It leaves out
extra/zoomable, which magnifies one fixed picture, since the ladder may span millions of round
trips and has to be laid out afresh for each stretch. It leaves out tabs, so that one change can be
seen in every panel, and menus, since a plain `<select>` holds the units.
