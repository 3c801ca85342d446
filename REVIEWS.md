# Reviews

## 2027-01-09, of c1f614a

Two small bugs. Neither changes the total or the bottleneck that's named.

### Bugs

**1. A window that exactly fills the route is treated as too small.** Take 3 MB over three links of
3 Mbps and 1.28 ms each, in packets of 1,500 B, with a window of 7.3 KB, no slow start, an open
connection and no loss.

- Right: a packet's turn is 4 ms, and the round trip is 3 × (4 + 0.1066…) + 7.68 = 20 ms exactly, as
  the page shows. So the window's five packets last until the first reply, and the server never
  sits idle. SPEC.md blames the window only when it does. Waiting is 0, doubling the window changes
  nothing, and 7.3 KB is what keeps the route full.
- The page: the ladder says "Widen the window, and watch the orange gaps close.", with no orange to
  be seen. Waiting for replies is 0.41 ns, and doubling the window "saves 0.41 ns". With a window of
  1.46 KB, the reason says that "it would take 8.76 KB to keep the route full", a packet too many.
- The ticket's case 7 does the same with 2,400 B, no loss and a window of 120 B. With a window of
  40 B it advises 160 B, though the ticket says that its round trip is exactly three turns.

**2. "How it's worked out" says something false when packets are lost.** Open "Crowded Wi-Fi".

- The page: "The server spaces its packets to suit the slowest link. Sending sooner would only queue
  them at a router, and none would arrive earlier."
- Right: that holds only with nothing lost. The timeout runs from when the lost copy began to leave,
  so a server that sends sooner goes back sooner. One that sends as fast as its own link allows,
  with every other rule the same, takes 18.902096 s. The page's 19.147604 s is right for a server
  that spaces its packets, so it's only the sentence that's wrong.

### For the owner to decide

- **Rounding adds up over a large file.** Each packet's time is rounded up to a picosecond, so the
  six decimals under the total can differ from homework. 5 GB over one link of 54 Mbps and 10 ms
  (1,500 B packets, a window of 1 MB, no slow start, open) shows 761.055019 s, and is 761.055016 s
  by hand. At the form's edge, 1,000 GB in packets of 41 B at 999 Gbps shows 329 s for 328.3 s. It
  can also cost a turn at a long timeout: 300 MB over that 54 Mbps link, with a window of 300 MB and
  packet 1 lost with a timeout of 40,000.889 ms, shows 85.682999 s and 180,004 extra copies. By hand
  it's 85.683221 s and 180,005.
- **The cap on Once it starts** gives a speed that a student can't get from the figures beside it.
  1,420 B in packets of 1,000 B over 8 and then 16 Mbps shows 8 Mbps for 250 µs, where 460 B in that
  time is 14.7 Mbps. The page says that it's capped. It follows SPEC.md over the ticket's words.

### What was tried

- About 2,800 drawn downloads in the built page, in Chromium, against a new simulation in exact
  fractions. Two in five had speeds chosen to make ties, and four in five had loss on. It compared
  the total, First packet, Once it starts, the idle time, the extra copies, the faster links, Next
  loss and the stretches that Earlier and Later visit. Only rounding differed.
- The ticket's seven cases, and playback in real time over case 6's timeout.
- About 245,000 lossy downloads that are blamed on slow start. In none did an unlimited window save
  more than turning it off.
- The form's limits, with 100,000 lost, which load in a tenth of a second. Odd numbers, odd names in
  a copied link, broken links, Try twice, an example over one's own numbers and back, 300 undos,
  and a reload over a mistake.
- Too slight to count: a reload within 0.3 s of a change misses that change. On a phone, the
  playhead's label can push the page a few pixels sideways late in a very long download.
