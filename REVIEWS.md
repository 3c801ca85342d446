# Reviews

## 2027-01-09, of c1f614a

Two small bugs. Neither changes the total or the bottleneck that's named.

### Bugs

**1. A window that exactly fills the route is treated as too small.** Take 3 MB over three links of
3 Mbps and 1.28 ms each, in packets of 1,500 B, with a window of 7.3 KB, no slow start, an open
connection and no loss.

- Right: a packet's turn is 4 ms, and the round trip is 3 × (4 + 0.1066…) + 7.68 = 20 ms exactly, as
  the page shows. So the window's five packets last until the first reply, and the server never
  sits idle. SPEC.md blames the window only when it does. Waiting is 0, doubling the window changes
  nothing, and 7.3 KB is what keeps the route full.
- The page: the ladder says "Widen the window, and watch the orange gaps close.", with no orange to
  be seen. Waiting for replies is 0.41 ns, and doubling the window "saves 0.41 ns". With a window of
  1.46 KB, the reason says that "it would take 8.76 KB to keep the route full", a packet too many.
- The ticket's case 7 does the same with 2,400 B, no loss and a window of 120 B. With a window of
  40 B it advises 160 B, though the ticket says that its round trip is exactly three turns.

**2. "How it's worked out" says something false when packets are lost.** Open "Crowded Wi-Fi".

- The page: "The server spaces its packets to suit the slowest link. Sending sooner would only queue
  them at a router, and none would arrive earlier."
- Right: that holds only with nothing lost. The timeout runs from when the lost copy began to leave,
  so a server that sends sooner goes back sooner. One that sends as fast as its own link allows,
  with every other rule the same, takes 18.902096 s. The page's 19.147604 s is right for a server
  that spaces its packets, so it's only the sentence that's wrong.

### For the owner to decide

- **Rounding adds up over a large file.** Each packet's time is rounded up to a picosecond, so the
  six decimals under the total can differ from homework. 5 GB over one link of 54 Mbps and 10 ms
  (1,500 B packets, a window of 1 MB, no slow start, open) shows 761.055019 s, and is 761.055016 s
  by hand. At the form's edge, 1,000 GB in packets of 41 B at 999 Gbps shows 329 s for 328.3 s. It
  can also cost a turn at a long timeout: 300 MB over that 54 Mbps link, with a window of 300 MB and
  packet 1 lost with a timeout of 40,000.889 ms, shows 85.682999 s and 180,004 extra copies. By hand
  it's 85.683221 s and 180,005.
- **The cap on Once it starts** gives a speed that a student can't get from the figures beside it.
  1,420 B in packets of 1,000 B over 8 and then 16 Mbps shows 8 Mbps for 250 µs, where 460 B in that
  time is 14.7 Mbps. The page says that it's capped. It follows SPEC.md over the ticket's words.

### What was tried

- About 2,800 drawn downloads in the built page, in Chromium, against a new simulation in exact
  fractions. Two in five had speeds chosen to make ties, and four in five had loss on. It compared
  the total, First packet, Once it starts, the idle time, the extra copies, the faster links, Next
  loss and the stretches that Earlier and Later visit. Only rounding differed.
- The ticket's seven cases, and playback in real time over case 6's timeout.
- About 245,000 lossy downloads that are blamed on slow start. In none did an unlimited window save
  more than turning it off.
- The form's limits, with 100,000 lost, which load in a tenth of a second. Odd numbers, odd names in
  a copied link, broken links, Try twice, an example over one's own numbers and back, 300 undos,
  and a reload over a mistake.
- Too slight to count: a reload within 0.3 s of a change misses that change. On a phone, the
  playhead's label can push the page a few pixels sideways late in a very long download.

## 2027-01-09, a second review, of f1d224e

No wrong figure was found. There are two small bugs in the layout, both of which hide numbers. The
code is as it was for the review above, so its two bugs are still open.

### Bugs

**1. On a narrow phone, a link's speed and delay read as other numbers.** Open the page on a touch
screen 320 pixels wide, and look at the form. Touch has to be emulated too, since with a mouse these
numbers fit.

- Right: "Slides from Singapore" has links of 10 Gbps and 25 Mbps, and a delay of 18 ms. A student
  has to be able to read the numbers that the results are for.
- The page: they read "1.. Gbps", "2. Mbps" and "1. ms". Every example has at least one field that's
  cut. The ladder's "To the end" button also pushes the page 27 pixels sideways. At 360 pixels the
  examples fit, but a delay of 1000 ms reads "1… ms".

**2. At 1,024 pixels wide, playback hides the window's size.** Open "Slides from Singapore" in a
window of 1,024 by 768, as on a projector, and drag Time nine tenths of the way along.

- Right: "In flight: 62.78 KB of 64 KB" and "Arrived: 353.32 KB of 3 MB", as at 1,280. Playback is
  there to watch the window fill, and this is the only place that gives the size it has grown to.
- The page: "In flight: 62.78 KB of …" and "Arrived: 353.32 KB of…", with no tooltip or scrolling to
  show the rest. It's so from 961 to about 1,080 pixels, and from 641 to about 660.

### For the owner to decide

- **The ladder blames slow start alone for a gap that the window causes too.** Take "Slides from
  Singapore" with a file of 20 KB and a window of 15 KB, so that the window starts full. The ladder
  says "The orange gaps come from slow start, so a wider window won't close them." Turning slow start
  off changes nothing: the gap is still 45.7 ms, and the total 0.202365 s. Both have to change. The
  bottleneck's reason warns of that when it names either one, but here it names the handshake.
- **The table of doublings doesn't fit from 961 to about 1,175 pixels.** At 1,024, it ends at
  "saves 45.7" and "saves 1.18", where one is ms and the other s. The units, the percentages and Try
  are there only after scrolling it sideways.
- **Try can move its own row,** so a second click in the same place doubles something else. In
  "Slides from Singapore", three clicks on the window's Try double it twice, and then every link's
  speed. Another row ends up under the pointer after 18 of the examples' 82 Try buttons. A quick
  double click counted once, and Undo takes each change back.

### What was tried

- About 960 drawn downloads in the released page, in Chromium, against a new simulation that follows
  each copy and reply. It rounds as the page does, and left out timeouts within rounding of a turn.
  It compared what the review above didn't: the seven shares, the bottleneck, the advised window,
  10,000 rows of doublings and the chart of faster links. In 2,100 stretches of the ladder it
  compared each line, gap and stripe and the number of crosses, and 21,000 readings of playback.
  Nothing differed.
- About 170,000 lifelike downloads in that simulation alone, following each piece of advice to see
  whether it helps. That found the ladder's sentence above.
- About 1,000 mixes of the form's limits, going through Next loss, Later, Earlier and the end of
  playback. None panicked or took a second.
- Moving links by mouse and by keyboard, and then editing, Try and Undo. Try in a table that's sorted
  another way, Back after opening another link, a link with a tracking parameter added, and Copy
  link over plain HTTP. Widths from 320 to 1,400 pixels, and phones and tablets with touch.
- Too slight to count: a reload turns an unnamed link's "Link 4" into its name, so after removing one
  link and adding another, two can be called "Link 4".
