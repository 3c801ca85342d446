# Why downloads take longer

A calculator for students who expect a link twice as fast to halve every download. It divides a
download's time among the file itself, headers, relaying, distance, handshakes, waiting for replies
and lost packets, and names the bottleneck. It's one web page, with no server.

Pick an example, or enter a file size, a chain of links, the packet size and the window. Then:

- Read the ladder of messages and replies. Drag the window's slider to close its gaps, or play it
  in slow motion to watch the window fill.
- Lose a packet, or one in every N, and watch the server time out and go back. **Next loss** moves
  the playhead to each loss in turn.
- Compare it with a browser's report, by the wait for the **First packet** and the speed **Once it
  starts**.
- See what faster links would really do, and what doubling each input would save. **Try** makes
  that change and no other, and **Undo** takes it back.
- **Copy link** gives an address that opens the same download for someone else.

It's written in Stet, whose pages are experimental. It has only been tried in Chromium.

    stet run --watch                  # serves it at http://127.0.0.1:8080
    stet prove --thorough
    stet test --thorough --scripts
    stet release                      # writes the site to site/dist

## The model

The brief leaves these open, so they're this page's choices.

- The clock runs from the student's first message until the last byte arrives. 1 KB is 1,000 bytes.
- A packet's size includes a 40-byte header. Replies, handshakes and the request are bare headers.
- Routers store and forward. A link has the same speed and delay both ways.
- The window is in bytes, so a short last packet may fit where a full one wouldn't. A window that's
  smaller than a packet shrinks the packets. With slow start, it grows by a packet for each reply.
- The server spaces its packets to suit the slowest link. So "idle" means that the window held a
  packet back, and not that a fast server is ahead of a slow link. With nothing lost, the spacing
  changes no arrival time. With losses it can, since a timeout runs from when its packet left.
- A wait that comes only from rounding is no wait. If some packets last a round trip by hand, the
  first one's reply counts as back when they've been sent, though rounding may make it up to 2
  picoseconds late for each link. That's then the round trip, for a timeout too.
- A real wait can cost nothing, if a short last packet would have queued that long, or a wider
  window would waste as much on copies. So a change of window or starting window saves nothing if
  the totals are within 4 picoseconds for each link, and as much again for each lost packet.
  Likewise, the share for waiting is 0 if a short last packet makes up all but 4 picoseconds for
  each link.
- Sending is the file itself, headers and relaying together. The bottleneck is the largest of
  waiting, handshakes, distance and sending, where sending counts only for what instant links would
  save. Waiting is put down to slow start if most of it would be left with an unlimited window, and
  otherwise to the window. Sending is put down to relaying if that's larger than the file and
  headers together. Otherwise it's put down to headers if they outweigh the file, or else to the
  slowest link. Relaying that's ahead by at most 2 picoseconds for each link may be rounding, and is
  a tie.
- But when all of the sending is more than half of the total, it's named in place of the handshake,
  distance or slow start. The window may still be named. The exact times are compared, and exactly
  half isn't more than half.
- Where slow start would still be named, the window is named in its place if an unlimited window
  saves more than turning slow start off. If the one that's named would leave most of the waiting
  when it's changed alone, its reason says that the other has to change too.
- The window stays named when widening it saves only a little, since it's what limits the rate. But
  it's never named if an unlimited one would save nothing. Lost packets are named then if any are
  lost, and otherwise slow start.
- The ladder says to widen the window if an unlimited one would end at least half of the idle time,
  unless that wouldn't shorten the download, and then it says so. Otherwise it puts the gaps down to
  slow start. But if turning that off alone would leave more than half of the idle time too, it says
  that both have to change, whether or not a wider window would narrow them a little.
- The slowest link's reason ends "More speed would help." if making every link twice as fast saves
  at least a tenth of the total, and otherwise says that faster links alone would save little. This
  compares exact times too, so a saving that's shown as 10% may fall just short.
- The form takes sizes up to 1,000 GB, and up to eight links of 1 kbps to 1,000 Gbps with delays of
  up to an hour. While a field has a mistake, the last good results stay, dimmed.
- The address holds the last download that had no mistake, and a reload opens that. So while a field
  has a mistake, the browser asks before it reloads or leaves. It holds only the download, and not
  a field that's switched off.
- From 320 pixels up, with a mouse or touch, the examples' figures and their units are whole, and so
  is a link's speed or delay of up to four digits. Neither the page nor the table scrolls sideways
  for them. Names may be shortened.

### As a browser would report it

- **First packet** runs from the student's first message until all of the first packet has arrived.
  That's the handshakes, the request and that packet's trip. If it's lost, it's until the copy
  that's kept has arrived, so the timeout counts too.
- **Once it starts** lasts for the rest of the total. Its speed is the file, less what the first
  packet held, divided by that time, and it's rounded down as Throughput is. A file of one packet
  has nothing after it, so it's "Too short to measure".
- That speed is a throughput, so it never exceeds the slowest link either. The division alone can,
  in a file of few packets, because a short last packet crosses the other links sooner than the
  first did. Then the page shows the slowest link's speed, and says that it's capped.

### Lost packets

Loss is none, one packet, or one in every N, which is packets N, 2N and so on. A number past the
last packet loses nothing, though the form reads none above 10^17. Losing more than 100,000 packets
is a mistake. The timeout is from 0 to 60,000 ms, and one that's shorter than the shown round trip
counts as that round trip. A link from before there was loss opens with none. The server recovers
by Go-Back-N:

- Each chosen packet is lost once, on the first copy that the student would have kept. It crosses
  every link, and is lost as it arrives. Nothing else is lost.
- The student throws away later packets, without replying, until that one comes. The server goes on
  sending as its window allows.
- The timeout runs from when the lost copy began to leave. Then the server goes back to that packet
  and sends on from there, with nothing counted as in flight. With slow start, the window starts
  again from one packet. Without it, the window stays whole.
- Each packet has a turn, as long as the slowest link needs for it. A turn that's under way at the
  timeout is finished first, and one that would begin just then doesn't.
- A timeout that's within rounding of a turn's start falls on it, as it would by hand. Each link's
  time for a message is rounded up to a picosecond, so a round trip of exactly three turns can come
  out a little longer. The fourth turn still doesn't begin. Only a timeout that's the round trip, to
  within that rounding, needs this. A longer one is exact, and rounding never makes a turn early.
- Where no link has a delay, the hand count settles it both ways, so a turn that by hand begins a
  fraction of a picosecond before the timeout is finished. Otherwise it would begin on slow links
  and not on fast ones, and links twice as fast could more than halve the download.

In the results:

- "Lost packets" is the total less the total with nothing lost. The other six shares are those of
  the download with nothing lost.
- Lost packets are the bottleneck if their share is larger than the cost that would be named with
  nothing lost: waiting, handshakes, distance or all of sending. Otherwise that verdict stands.
- "Sent as" and throughput count each byte once. Faster links, the doublings and all advice count
  the losses. The timeout is doubled as it was entered.
- The idle time in a reason, and the ladder's orange, are the waits for replies that come, before
  and after each loss. So with losses they differ from the share for waiting, and it's them that the
  advice on the window and slow start is about.
- The ladder draws a lost copy in red with a cross, those thrown away dashed, those sent again in
  the color of the text, and the wait for a timeout striped. It counts rounds afresh after each
  timeout.
- Earlier, Later and playback pass over any stretch of the ladder that holds nothing but the wait
  for a timeout. One in which a copy or a reply is still on its way is shown.

### How this differs from real TCP

- Real TCP keeps the packets that arrive after a gap, and replies to each. Those duplicate or
  selective acknowledgments let the server send just the missing packet about a round trip later,
  so most losses cause no timeout. Here every loss costs one, and all that followed is sent again.
- Its timeout is worked out from the round trips that it measures, and doubles each time that it
  runs out. Here it's fixed.
- After a loss it cuts its window, and then grows it slowly, which is called congestion avoidance.
  Here the window doubles all the way back, or never shrinks.
- Real losses come at random and in bursts, often from a full queue, so sending faster causes more.
  Replies, handshakes and a packet that's sent again can be lost too.

## Its rules

These are proved for every input on which the calculation returns. That it does return, without
overflowing, is only tested, across the form's whole range and at mixes of its limits.

The rules are about the page's own clock, which rounds each link's time for a message up to a
picosecond. That can differ from working by hand:

- The rounding adds up, often by about a microsecond for each million packets sent. So the last
  digits of a large download's total can be off, and a very long timeout can hold one turn too few.
- A real wait can be missed if it's under a picosecond for each packet in the window, plus 2 for
  each link. The advised window can then be a little short of the one by hand.
- Rounding can tip a comparison that by hand is a tie, such as two equal costs, or exactly half of
  the idle time. Over many turns it can also make a wider window seem to add a tiny time.
- A wait can't be told from rounding if the slowest link sends a header in under 4 picoseconds for
  each link. That takes over ten times the form's top speed, which only the chart's last bar can
  reach.

| Rule | Where |
|-|-|
| **The packets' contents add up to the file's size, to the byte.** None is empty, and only the last can be short. | `packets.stet` |
| **Every byte is kept exactly once and in order, however often it's sent.** After a loss, the server starts again just where the kept packets end. The lost packets are just the chosen ones. | `losses.stet` |
| **A loss never makes a download shorter.** One that loses nothing changes no time. | `transfer.stet` |
| The quick calculation of the total, the idle time and the extra copies equals going through the losses one by one. A short timeout counts as the shown round trip. | `losses.stet`, `transfer.stet` |
| The sum under "Sent as" is true, comes to the file's size, and counts every packet. | `facts.stet` |
| **Throughput never exceeds any link's speed,** even with the handshakes and the request left out. | `transfer.stet` |
| Nor does the rounded throughput that's shown. It's at most 1% below the true one, in whole bits a second. | `facts.stet` |
| **The time to the first packet and the time after it add up to the total,** before rounding. The first is the handshakes, the request and that packet's trip, plus the time until the server goes back if that packet is lost. A file of one packet has no time after it, and is "Too short to measure". Any other has some. | `transfer.stet`, `facts.stet` |
| **The speed once it starts never exceeds any link's.** It's the bits after the first packet over the time after it, or the slowest link's speed if that's less. Only then is it called capped. It's rounded as Throughput is. | `transfer.stet`, `facts.stet` |
| **The window, or slow start, is blamed only if the server sits idle waiting for a reply that comes,** and never for a timeout. One of them is always blamed if the share for waiting is over half of the total, unless packets are lost and an unlimited window would save nothing but rounding. | `bottleneck.stet` |
| **The window is never blamed if an unlimited one would save nothing.** That's proved for links of up to 300 times the form's top speed. With losses, it has to save more than rounding. With none, that much is only tested. | `bottleneck.stet` |
| When packets are lost, they're blamed if they cost more than what would be named without them. They're also blamed in place of the window, if an unlimited one would save nothing but rounding. Otherwise the bottleneck is the same as with nothing lost. Their reason gives their number and cost. | `bottleneck.stet`, `verdict.stet` |
| **A window that holds the whole file, or lasts a round trip, is never blamed.** Nor is slow start, if it's off or starts with that much. | `bottleneck.stet` |
| **Slow start is never blamed if an unlimited window would save more than turning it off,** unless all that it saves is rounding. That's with nothing lost, and with losses it's only tested. The reason for either warns just when changing it alone would leave most of the waiting. | `bottleneck.stet`, `verdict.stet` |
| **A download that's mostly sending is never blamed on the handshake, distance or slow start.** When sending is blamed, relaying is named just if it outweighs the file and headers by more than rounding. Otherwise headers are named if they outweigh the file, or else the slowest link. | `bottleneck.stet` |
| The handshake or distance is blamed only if it takes some time, and no less than the other or the waiting does. | `bottleneck.stet` |
| **No reason ends "More speed would help." when links twice as fast save less than a tenth.** The slowest link's reason ends that way whenever they save a tenth or more, and otherwise says that they'd save little. | `verdict.stet` |
| **The ladder says to widen the window just when an unlimited one would end at least half of the idle time, and shorten the download by more than rounding.** If it would do only the first, the ladder says that it saves no time. It says that both have to change just when neither the window nor slow start would end half alone. It names slow start alone only if turning that off would, and never when it's off. | `verdict.stet` |
| **Links twice as fast never make a download longer, and at best they halve it, losses included.** The halving is for up to 100 links whose slowest is at most 1,000 Gbps, which covers all that the form takes. Beyond that, they may save half, plus one packet's turn for each loss. | `transfer.stet` |
| **After a loss, the server sends each packet that the window has room for and whose turn starts before the timeout, and no other.** The one exception is a turn that starts within rounding of the timeout, which is under 4 picoseconds for each link. | `transfer.stet` |
| The table of doublings has one row for each input. A row doubles that input and no other, and its total is that download's, except that a window's row leaves out a difference that's only rounding. Its effect says "saves" just when the time is shorter, and gives the difference. | `doubling.stet` |
| Each number comes from its own field of the form, and no download that loses over 100,000 packets is accepted. The server's window, starting window and packet size are those, except that packets shrink to fit the window. | `draft.stet`, `transfer.stet` |
| The server's pace is just what the links take. So is its round trip, less at most 2 picoseconds of rounding for each link. | `route.stet`, `transfer.stet` |
| **If some packets last a round trip by hand, with no rounding at all, their first reply is back in time.** With nothing lost, a window that starts with that many never leaves the server idle. If they fall short, the reply is late. Both hold within the limits above. | `transfer.stet` |
| The round trip that's shown is the first packet's, even if the file doesn't fill it. | `transfer.stet` |
| Each packet arrives, and each awaited reply is back, just when following it over every link says, if the links are empty when the server goes back. The server may count a reply as back sooner, by that rounding. The total is the handshakes, the request and the time until the last packet arrives. | `journey.stet`, `transfer.stet` |
| Apart from timeouts, the server is idle only while the window has no room, and the reply that makes room ends the wait. It never sends more than the window allows. | `sender.stet` |
| The quick calculation of when a packet is sent equals following the packets one by one. | `sender.stet` |
| **The seven shares add up to the total,** and none is negative. Each is what its label says, and relaying is what's left. With nothing lost, waiting is what a server that never waited would save, unless only rounding is left of that, and no more than the idle time. Losses add their own share, and change no other. | `shares.stet` |

The proofs stop at these places, and the rest is only tested:

- **That spacing the packets changes no arrival, with nothing lost.** The proofs are about a server
  that does space them. The total, each packet's arrival and the time lost to waiting are compared,
  to the picosecond, with a separate simulation whose server doesn't (`simulation.tests`). That also
  checks the constants that the claims share with the code, such as the header's size and each
  handshake's round trips.
- **That the student and the links do what the server counts on after a loss.** The proofs take it
  that the student keeps just the packets before the lost one, and that a copy that's sent again
  never queues behind one that's thrown away. A second simulation (`go_back_n.tests`) has a student
  who decides on each copy, and follows it over every link. Each copy's times and fate, the ladder
  and playback are compared with it.
- **That a timeout near a turn's start is settled as it would be by hand.** The claims say that
  nothing else changes, and that the halving holds. That second simulation keeps an exact clock
  beside its rounded one, and is compared with the calculator on and beside such ties.
- **That rounding makes no gap in the ladder, and changes neither the advised window nor whether a
  wider one saves time.** `turns.tests` compares downloads with slower twins whose times need no
  rounding. The second simulation checks each of its waits on its exact clock.
- **Turning text into numbers and back.** The claims say which field is read and which number is
  shown, but not that its digits and unit are right. Tests read back sizes, speeds and times of many
  lengths, and the doublings' labels, values and percentages.
- **That a good form is accepted.** The claims say what a form's download is if it has one, and not
  when it has one. Nor do they cover how **Try** fills in the form.
- **What the views draw.** No claim covers a view. `figures.tests` opens drawn downloads in the
  page, and compares the total, the throughput, the first packet, the speed once it starts, the
  packets' sum, the saving at twice the speed and the whole table of doublings, in its order, with
  the simulation. `layout.tests` measures every panel at nine widths, for anything that's cut off.
- **Which cause is named** in the cases that the rules above leave open, and the window that's
  advised.
- **The ladder, playback, the chart of faster links, undo and links.** Page tests compare their
  figures with ones worked out by hand, and the stretches that are passed over are compared with the
  simulation. Times are shown to three digits, so the shown ones may not add up exactly.

The simulation gets small downloads, and lifelike ones (`lifelike.tests`) of up to 7,000 packets of
576 to 65,535 bytes, over up to eight links of 56 kbps to 800 Gbps. It also gets the examples, and
files of 1 GB and 5 GB. The one with losses gets the same small and lifelike downloads, a grid of
small files, and one that loses 100,000 packets. Larger ones rest on the proofs.

## The code

In site/src, `setup`, `packets`, `sender`, `route`, `turns`, `losses`, `transfer`, `shares`,
`bottleneck` and `doubling` are the rules, and `verdict` and `facts` put them into words. `losses`
cuts a download into attempts and adds up like ones together, so 100,000 losses take about as long
to work out as a few. `turns` counts the turns in a round trip as they'd be counted by hand, and
keeps the round trip within them. `journey` is a model that only the prover uses. Their longer
proofs are in `proofs/`. `timeline`, `rounds`, `stretch`, `ladder` and `snapshot` lay out the
ladder. `entry` and `draft` read the form. `state` and `playback` hold the vars, and `views/` draws
the page.

It uses Stet's look, data_table, sortable, undo, toasts, tooltips and icons. It leaves out
extra/zoomable, which magnifies one fixed picture, since the ladder may span millions of round
trips and has to be laid out afresh for each stretch. It leaves out tabs, so that one change can be
seen in every panel, and menus, since a plain `<select>` holds the units.
