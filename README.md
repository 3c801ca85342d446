# Why downloads take longer

This is a calculator for students who expect a link twice as fast to halve every download. You enter
a file size, a chain of links, the packet size and the window, which is how much may be sent before
a reply is needed. The page divides the download's time among its causes, names the bottleneck, and
shows what doubling each input would save. It also draws a ladder of the messages and replies, which
you can play in slow motion, with or without lost packets.

It's one web page with no server. It's written in Stet, whose pages are experimental, and it has
only been tried in Chromium.

## Run it, and work out one download

Run `stet run --watch` in this folder, and open http://127.0.0.1:8080. Then enter a small download:

1. Click **Blackboard exercise**, and remove Second link with the × beside its name.
2. Set **File size** to 9.6 KB, and First link's **Speed** to 8 Mbps. Leave its delay at 10 ms.
3. Set **Packet size** to 1000 B and **Window** to 3.84 KB.
4. Turn **Slow start** off, and leave the handshake as TCP.

The page shows a total of **84.2 ms** (0.084200 s), and says that the bottleneck is **the window**:

> The server sits idle for 34.1 ms, waiting for replies. It may send only 3.84 KB ahead of them, and
> it would take 21.2 KB to keep the route full.

You can check that by hand. The file makes ten packets, which each take 1 ms to send, and the window
holds four of them. The handshake and the request take 30.12 ms. The ladder then shows two rounds of
four packets, which each last a round trip of 21.04 ms. The last two packets take 2 ms to send and
10 ms to cross, which makes 84.2 ms.

In the table of doublings, doubling the link's speed "saves 2.1 ms (2%)", while doubling the window
"saves 21 ms (25%)". Click **Try** in the window's row, and the total becomes 0.063160 s. **Undo**
takes that back, and **Copy link** gives an address that opens the same download for someone else.

To check a change, run `stet prove --thorough` and then `stet test --thorough --scripts`. To publish
the page, run `stet release`, which writes it to site/dist.

## What is proved

These hold for every input on which the calculation returns. They're about the page's own clock,
which differs a little from working by hand. [Rounding](#rounding) says how, and gives the limits on
speed that three of them have. Each names the files in site/src that have its claims.

- **The packets' contents add up to the file's size, to the byte.** None is empty, and only the last
  can be short. The sum under "Sent as" is true, and counts every packet. (`packets`, `facts`)
- **Every byte is kept exactly once and in order, however often it's sent.** After a loss the server
  starts again just where the kept packets end, and only the chosen ones are lost. (`losses`)
- **Throughput never exceeds any link's speed,** even with the handshakes and the request left out.
  Nor does the speed once it starts. Both are shown rounded down, by at most 1% of their whole bits
  a second. (`transfer`, `facts`)
- **The window or slow start is blamed only if the server sits idle waiting for a reply that
  comes,** and never for a timeout. The window is never blamed if it holds the whole file or lasts a
  round trip, nor is slow start if it's off or starts with that much. (`bottleneck`)
- **The window is never blamed if an unlimited one would save nothing.** Otherwise, the window or
  slow start is always blamed if the share for waiting is over half of the total. The handshake or
  distance is blamed only if it takes some time, and no less than the other or the waiting does.
  (`bottleneck`)
- **Sending and lost packets are blamed as steps 5 and 6 of [the choice](#the-bottleneck) say.**
  With nothing lost, no cause is named that step 3 or 4 would replace. (`bottleneck`)
- **The [advice](#the-advice) on more speed, on changing both settings and on the ladder's gaps is
  given just when its rules say,** and the words are that advice's. The reason for lost packets
  gives their number and cost. (`advice`, `verdict`)
- **Links twice as fast never make a download longer, and at best they halve it,** losses included.
  A loss never makes a download shorter, and one that loses nothing changes no time. (`transfer`)
- **The seven shares add up to the total,** and none is negative. Each is what
  [the results](#the-results) say it is, and so are the first packet, the speed once it starts and
  the round trip. (`shares`, `transfer`, `facts`)
- **The server never sends more than the window allows.** Apart from timeouts, it's idle only while
  the window has no room, and the reply that makes room ends the wait. After a loss, it sends each
  packet that the window has room for and whose turn starts before the timeout, and no other. A
  short timeout counts as the round trip. (`sender`, `transfer`)
- **The quick calculations equal the slow ones.** Their times and counts are those of going through
  the packets and the losses one by one. A turn, each arrival and each awaited reply take just what
  the links do, if the links are empty when the server goes back. The total is the handshakes, the
  request and the time until the last packet arrives. (`sender`, `losses`, `route`, `journey`)
- **Rounding makes no wait.** If some packets last a round trip by hand, their first reply is back
  in time, and with nothing lost a window that starts with that many never leaves the server idle.
  If they fall short, the reply is late. (`transfer`)
- **The table of doublings has one row for each input.** A row doubles that input and no other, and
  gives that download's total. It says "saves" just when the time is shorter, and gives the
  difference. (`doubling`)
- **Each number comes from its own field of the form,** and no download that loses too many packets
  is accepted. The server's window, starting window and packet size are those that were entered,
  except that packets shrink to fit the window. (`draft`, `transfer`)

## What is only tested

Most of these tests compare the calculator with two simulations, which follow every packet over
every link and share no code with it.

- **The calculation returns, without overflowing.** That's tried across the form's whole range, and
  at mixes of its limits.
- **With nothing lost, taking turns changes no arrival.** The proofs are about a server that takes
  turns. The total, each arrival and the time lost to waiting are compared, to the picosecond, with
  a simulation whose server doesn't. That also checks the constants that the claims share with the
  code, such as the header's size and each handshake's round trips.
- **The student and the links do what the server counts on after a loss.** The proofs assume that
  the student keeps just the packets before the lost one, and that a copy that's sent again never
  queues behind one that's thrown away. The second simulation assumes neither, and each copy's times
  and fate, the ladder and playback are compared with it.
- **Ties are settled as they would be by hand.** That simulation keeps an exact clock too, to check
  each wait and each timeout near a turn's start. `turns.tests` compares downloads with slower twins
  that need no rounding, for the ladder's gaps, the advised window and what a wider one saves.
- **The rest of the bottleneck's choice is right,** and so is the advised window. That includes step
  4 with losses, and, with none, that a window that's blamed would save more than rounding.
- **Text and numbers are converted correctly.** The claims say which field is read and which number
  is shown, but not that its digits and unit are right. Nor do they say that a good form is
  accepted, or how **Try** fills it in.
- **The page shows what was calculated.** No claim covers a view. `figures.tests` compares the
  summary and the whole table of doublings with the simulations, and `layout.tests` measures every
  panel at nine widths. Other page tests check the ladder, playback, the chart of faster links,
  undo, copied links and the example above against figures that were worked out by hand.

The simulations get small downloads, and lifelike ones of up to 7,000 packets of 576 to 65,535
bytes, over up to eight links of 56 kbps to 800 Gbps. They also get the examples, grids of small
files, files of 1 GB and 5 GB, and one that loses 100,000 packets. Larger ones rest on the proofs.

## The rules

The brief in SPEC.md leaves most of these open, so they're this page's choices.

### The download

- The clock runs from the student's first message until the last byte arrives. 1 KB is 1,000 bytes.
- A packet's size includes a 40-byte header. Replies, handshakes and the request are bare headers.
- Routers store and forward. A link has the same speed and delay both ways.
- The window is in bytes, so a short last packet may fit where a full one wouldn't. A window that's
  smaller than a packet shrinks the packets. With slow start, it grows by a packet for each reply.
- The server gives each packet a *turn*, as long as the slowest link needs for it. So "idle" means
  that the window held a packet back, and not that a fast server is ahead of a slow link. Turns can
  change an arrival only with losses, since a timeout runs from when its packet left.

### Lost packets

Loss is none, one packet, or one in every N, which is packets N, 2N and so on. A number past the
last packet loses nothing. The server recovers by Go-Back-N:

- Each chosen packet is lost once, on the first copy that the student would have kept. It crosses
  every link, and is lost as it arrives. Nothing else is lost.
- The student throws away later packets, without replying, until that one comes. The server goes on
  sending as its window allows.
- The timeout runs from when the lost copy began to leave, and one that's shorter than the shown
  round trip counts as that round trip. A turn that's under way at the timeout is finished first,
  and one that would begin just then doesn't.
- The server then goes back to the lost packet, with nothing counted as in flight. With slow start,
  the window starts again from one packet. Without it, the window stays whole.

Real TCP usually recovers sooner. It keeps the packets that arrive after a gap and replies to each,
so the server can send just the missing one about a round trip later, with no timeout. Its timeout
comes from the round trips that it measures, and doubles each time that it runs out. After a loss it
cuts its window and grows it slowly, which is called congestion avoidance. Real losses also come at
random and in bursts, often from a full queue, so sending faster causes more. They can strike
replies, handshakes and packets that are sent again.

### The results

- The total is divided into seven shares. "Lost packets" is the total less the total with nothing
  lost, and the other six are those of the download with nothing lost. Waiting is what a server that
  never waited would save, which is no more than the idle time. The file itself, headers, distance
  and handshakes are what their labels say, and relaying is what's left.
- **First packet**, as in a browser's report, runs from the student's first message until all of the
  first packet has arrived. That's the handshakes, the request and that packet's trip, and if it's
  lost, the time until the server goes back too.
- **Once it starts** lasts for the rest of the total. Its speed is the file, less what the first
  packet held, divided by that time. Only a file of one packet has no such time, and it's "Too short
  to measure". A short last packet crosses the other links sooner than the first did, so the
  division can exceed the slowest link. Just then, the page shows that link's speed, and says that
  it's capped.
- The round trip that's shown is the first packet's, even if the file doesn't fill that packet.
- "Sent as" and throughput count each byte once. Faster links, the doublings and all advice count
  the losses. The timeout is doubled as it was entered, and **Try** makes its change and no other.
- The idle time in a reason, and the ladder's orange, are the waits for replies that come, before
  and after each loss. So with losses they differ from the share for waiting.
- Times are shown to three digits, so the shown ones may not add up exactly.

### The bottleneck

*Sending* is the file itself, headers and relaying together. Steps 1 to 5 look at the download with
nothing lost, and step 6 brings in its losses. Times are compared before they're rounded for
showing, and exactly half isn't more than half.

1. The largest of waiting, handshakes, distance and sending is named. Here sending counts only for
   what instant links would save.
2. Waiting is put down to slow start if an unlimited window would leave most of it, or would save
   nothing. Otherwise it's put down to the window, which limits the rate even if widening it saves
   only a little.
3. If all of the sending is more than half of the total, it's named in place of the handshake,
   distance or slow start, but not in place of the window.
4. If slow start is still named, the window takes its place if an unlimited window would save more
   than turning slow start off.
5. Sending is put down to relaying if that's larger than the file and headers together. Otherwise
   it's put down to headers if they outweigh the file, or else to the slowest link.
6. If any packets are lost, they're named instead if their share is larger than the cost that's been
   named: waiting, handshakes, distance or all of sending. They're also named in place of the window
   if, with the losses, an unlimited one would save nothing.

### The advice

- The slowest link's reason ends "More speed would help." if making every link twice as fast saves
  at least a tenth of the total. Otherwise it says that faster links alone would save little. Exact
  times are compared, so a saving that's shown as 10% may fall just short. No other reason ends that
  way.
- The reason for the window or slow start says that the other has to change too, if changing it
  alone would leave most of the waiting. With losses, that's most of the idle time.
- The ladder says to widen the window if an unlimited one would end at least half of the idle time,
  unless that would save no time, and then it says so. Otherwise it puts the gaps down to slow
  start. But if turning that off alone would leave more than half of the idle time too, it says that
  both have to change. It never names slow start when that's off.

### Rounding

Each link's time for a message is rounded up to a picosecond. So that ties come out as they would by
hand, the page makes these allowances, which `rounding.stet` holds with their reasons:

- **A round trip gets 2 picoseconds for each link.** If some turns last a round trip by hand, the
  first one's reply counts as back when they end, though rounding may make it that much later.
  That's then the round trip, for a timeout too.
- **A timeout that's the round trip, to within that allowance, is counted in turns.** If it's three
  turns by hand, the fourth doesn't begin. Where no link has a delay, the hand count settles it both
  ways, so a turn that by hand begins a fraction of a picosecond before the timeout is finished.
  Otherwise faster links could more than halve a download. This is proved to affect only a turn that
  starts under 4 picoseconds for each link from the timeout. A longer timeout is exact, and rounding
  never makes a turn early.
- **Relaying gets 2 picoseconds for each link.** If it's ahead of the file and headers by no more
  than that, it's a tie.
- **A wait gets 4 picoseconds for each link.** If a short last packet would have queued for all but
  that much of the wait, the share for waiting is 0.
- **A saving gets 4 picoseconds for each link, and as much again for each lost packet.** A real wait
  can cost nothing, if a packet would have queued that long, or a wider window would waste as much
  on copies. So a change of window or starting window saves nothing if the totals are that close.
  The bottleneck, the advice and the doublings all go by this.

The page can still differ from working by hand:

- Rounding adds up, often by about a microsecond for each million packets. So the last digits of a
  large download's total can be off, and a very long timeout can hold one turn too few.
- A real wait can be missed if it's under a picosecond for each packet in the window, plus 2 for
  each link. The advised window can then be a little short.
- Rounding can tip any other comparison that by hand is a tie, such as two equal costs, or exactly
  half of the idle time. Over many turns it can make a wider window seem to add a tiny time.

Three of the proofs have limits on speed, and all that the form takes is within them:

- A wait can't be told from rounding if the slowest link sends a header in under 4 picoseconds for
  each link. That takes over ten times the form's top speed, which only the last bar in the chart of
  faster links can reach.
- Links twice as fast at best halve a download of up to 100 links, whose slowest is at most 1,000
  Gbps. Beyond that they may save half, plus one turn for each loss.
- That an unlimited window would save time whenever the window is blamed is proved for links of up
  to 300 times the form's top speed.

### The form and the ladder

- The form takes sizes up to 1,000 GB, and up to eight links of 1 kbps to 1,000 Gbps with delays of
  up to an hour. The timeout is from 0 to 60,000 ms, and a packet's number or N is at most 10^17.
  Losing more than 100,000 packets is a mistake.
- While a field has a mistake, the last good results stay, dimmed. The address holds that last good
  download, and a reload opens it, so the browser asks before it reloads or leaves.
- The address doesn't hold a field that's switched off. One that names no loss opens with none.
- The ladder's slider resizes the window, and **Next loss** moves the playhead to each loss in
  order. Earlier, Later and playback pass over any stretch that holds nothing but the wait for a
  timeout. One in which a copy or a reply is still on its way is shown.
- The ladder draws a lost copy in red with a cross, those thrown away dashed, those sent again in
  the color of the text, and the wait for a timeout striped. It counts rounds afresh after each
  timeout.
- From 320 pixels up, with a mouse or touch, the examples' figures and their units are whole, and so
  is a link's speed or delay of up to four digits. Neither the page nor the table scrolls sideways
  for them. Names may be shortened.

## The code

These are the files in site/src, in a good order to read them.

| Files | What they do |
|-|-|
| `setup`, `packets`, `route`, `sender`, `transfer`, `shares` | They time a download, and divide up its time. |
| `losses` | It cuts a download into attempts and adds up like ones together, so 100,000 losses take about as long to work out as a few. |
| `rounding`, `turns` | They hold the allowances, and count a round trip's turns as they'd be counted by hand. |
| `remedy`, `bottleneck`, `advice`, `doubling` | They decide what to blame and what would help. |
| `verdict`, `facts`, `units` | They put the results into words. |
| `timeline`, `rounds`, `stretch`, `ladder`, `snapshot` | They lay out the ladder. |
| `entry`, `draft`, `sharing` | They read the form and the address. |
| `state`, `playback`, `views/` | They hold the vars and draw the page. |
| `journey`, `proofs/` | They hold a model that only the prover uses, and the longer proofs. |
| `simulations/`, `generated.tests`, `views/helpers.tests` | They hold the two simulations, the downloads that tests generate, and the page tests' helpers. |

The page uses Stet's look, data_table, sortable, undo, toasts, tooltips and icons. It leaves out
extra/zoomable, which magnifies one fixed picture, since the ladder may span millions of round trips
and has to be laid out afresh for each stretch. It leaves out tabs, so that one change can be seen
in every panel, and menus, since a plain `<select>` holds the units.
